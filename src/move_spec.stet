// What a move or an ending has to do. The mutations' claims are written with these, which are never
// built. All that they share with the code is `Dispute.turn`, and they say what it has to return.
import server/backend { User }
import ../share/turns { Task }
import ./dispute { Dispute, Outcome, Turn }
import ./exchange { Exchange, Step }
import ./history { exchange_count, latest, latest_drafting }
import ./revisions { Version }
import ./roles { Role }
import ./state { State }

// It's this person's turn to do this, and their screen is up to date.
pub spec fn is_due(db: State, seen: Version, person_id: Text, task: Task) -> Bool {
  waits_on(db, seen.dispute_id, person_id, task) and is_current(db, seen)
}

pub spec fn is_current(db: State, seen: Version) -> Bool {
  db.disputes.row(seen.dispute_id)?.revision == seen.revision
}

pub spec fn may_end(db: State, id: Text, user: User, outcome: Outcome) -> Bool {
  dispute = db.disputes.row(id) else return false
  has_side = user.id == dispute.opener_id or user.id == dispute.opponent_id
  is_only_invited = waits_on(db, id, user.id, :take_side)
  dispute.ending is none and match outcome {
    :declined => is_only_invited
    :persuaded | :still_differ => waits_on(db, id, user.id, :rebut)
    :withdrawn => has_side and not is_only_invited
    :closed => not has_side and (user.id == dispute.moderator_id or user.role >= Role.staff.rank())
    :agreed => false
  }
}

// The point starts a new exchange, and the other side has to say it back.
pub spec fn adds_point(before: State, after: State, id: Text, exchange: Exchange) -> Bool {
  dispute = before.disputes.row(id) else return false
  key = (id, exchange_count(before, id) + 1)

  before.exchanges.row(key) is none
    and after.exchanges.differs_only_at(before.exchanges, key)
    and latest(after, id) == exchange
    and waits_on(after, id, other_side(dispute, exchange.speaker_id), :summarize)
}

// The step goes on the end of the latest exchange, and the turn passes on.
pub spec fn adds_step(before: State, after: State, id: Text, step: Step) -> Bool {
  dispute = before.disputes.row(id) else return false
  was = latest(before, id) else return false
  now = latest(after, id) else return false
  listener_id = other_side(dispute, was.speaker_id)
  earlier_returns = was.steps.count(it => it.act is :returned(_))
  passes_turn = match step.act {
    :summarized(_) if earlier_returns < 3 => waits_on(after, id, was.speaker_id, :check)
    :returned(_) if earlier_returns < 2 => waits_on(after, id, listener_id, :summarize)
    :summarized(_) | :returned(_) => waits_on(after, id, dispute.moderator_id, :rule)
    :ruled_unfair(_) => waits_on(after, id, listener_id, :summarize)
    :accepted | :ruled_fair(_) => waits_on(after, id, listener_id, :rebut)
  }

  after.exchanges.differs_only_at(before.exchanges, (id, exchange_count(before, id)))
    and now.steps == was.steps + [step]
    and passes_turn
}

pub spec fn waits_on(db: State, id: Text, person_id: Text, task: Task) -> Bool {
  dispute = db.disputes.row(id) else return false
  dispute.turn(latest(db, id), latest_drafting(db, id)) == Turn { person_id, task }
}

pub spec fn other_side(dispute: Dispute, side_id: Text) -> Text {
  if side_id == dispute.opener_id { dispute.opponent_id } else { dispute.opener_id }
}
