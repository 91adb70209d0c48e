// A dispute at a glance, as the lists and the top of its own screen show it.
import server/backend { User }
import ../share/turns { Task }
import ./account { name_of }
import ./dispute { Dispute, Outcome }
import ./state { State }

pub data Overview {
  key id: Text,
  question: Text,
  opener: Stance,
  opponent: Stance,
  moderator: Text,
  status: Status,
  accepted_count: Int,
  changed_at: Moment,
}

pub data Stance { name: Text, position: Text? }

pub type Status =
  | my_turn(task: Task)
  | waiting(name: Text, task: Task, is_disabled: Bool)
  | ended(name: Text, outcome: Outcome)  // An agreement is in both sides' names.

pub fn overview_of(db: State, user: User, id: Str, dispute: Dispute) -> Overview {
  Overview {
    id,
    question: dispute.question,
    opener: Stance { name: name_of(db, dispute.opener_id), position: dispute.opener_position },
    opponent: Stance {
      name: name_of(db, dispute.opponent_id),
      position: dispute.opponent_position,
    },
    moderator: name_of(db, dispute.moderator_id),
    status: status_of(db, user, id, dispute),
    accepted_count: db.accepted_count(id),
    changed_at: dispute.changed_at,
  }
}

fn status_of(db: State, user: User, id: Str, dispute: Dispute) -> Status {
  if dispute.ending?.outcome == :agreed {
    return :ended(
      "{name_of(db, dispute.opener_id)} and {name_of(db, dispute.opponent_id)}",
      :agreed,
    )
  }

  if dispute.ending is some(ending) { return :ended(name_of(db, ending.author_id), ending.outcome) }

  turn = db.turn_in(id) else panic("a dispute that hasn't ended waits on someone")
  if turn.person_id == user.id { return :my_turn(turn.task) }
  :waiting(name_of(db, turn.person_id), turn.task, db.disabled.has(turn.person_id))
}
