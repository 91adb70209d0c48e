// How well each member has listened, over all of their disputes.
import fields
import server/backend { User }
import ./access
import ./dispute { Dispute }
import ./exchange { Exchange }
import ./state { State }

pub data Figures {
  name: Text,
  disputes: Int = 0,  // in which they've had a side
  accepted: Int = 0,  // of the summaries that they wrote
  first_tries: Int = 0,
  marks: Int = 0,
  rulings: Int = 0,
}

pub Figures is fields.Fields

// An invitation counts for nobody until the other side is taken.
export query all(user: User, db: State) -> List<Figures> {
  var by_member = Map<Text, Figures>()
  for row in db.names.all() { by_member[row.key()] = Figures { name: row.value() } }

  for row in access.disputes_by_activity(db, user) {
    (id, dispute) = (row.key(), row.value())
    if dispute.opponent_position is none { continue }
    figures_of(edit by_member, dispute.opener_id).disputes += 1
    figures_of(edit by_member, dispute.opponent_id).disputes += 1
    for ((_, number), exchange) in access.exchanges(db, user, id) {
      marks = access.mark_count(db, user, id, number)
      count_exchange(edit by_member, dispute, exchange, marks)
    }
  }

  by_member.values().filter(it => it.disputes > 0 or it.rulings > 0)
}

fn count_exchange(
  edit by_member: Map<Text, Figures>,
  dispute: Dispute,
  exchange: Exchange,
  marks: Int,
) {
  for step in exchange.steps {
    if step.act is :ruled_fair(_) | :ruled_unfair(_) {
      figures_of(edit by_member, step.author_id).rulings += 1
    }
  }

  if exchange.stage() is not :accepted { return }
  edit listener = figures_of(edit by_member, dispute.listener_id(exchange))
  listener.accepted += 1
  listener.marks += marks
  if exchange.return_count() == 0 { listener.first_tries += 1 }
}

fn figures_of(edit by_member: Map<Text, Figures>, member_id: Str) -> edit Figures {
  by_member.get(member_id) else panic("everyone who has had a part has a name")
}
