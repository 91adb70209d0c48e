// Starting a dispute.
import calls
import server/backend { Tx, User }
import ../share/words { Position, Question }
import ./access
import ./dispute { Dispute }
import ./move_spec { waits_on }
import ./reminders
import ./state { State }

pub data NewDispute {
  question: Question,
  position: Position,
  opponent_id: Text,
  moderator_id: Text,
}

// Each invitation sends mail and stays for good, so these keep one member from pestering the rest.
const max_unanswered = 5
const max_per_day = 20

// Returns the new dispute's id.
export mutation start(user: User, edit db: State, edit tx: Tx, new_dispute: NewDispute) -> Text {
  claim if succeeds {
    db.disputes.row(result) is some(saved)
      and saved.question == new_dispute.question
      and saved.opener_position == new_dispute.position
      and saved.moderator_id == new_dispute.moderator_id
      and waits_on(db, result, new_dispute.opponent_id, :take_side)
  }

  NewDispute { question, position, opponent_id, moderator_id } = new_dispute
  access.check_available(tx, opponent_id, "opponent_id")
  access.check_available(tx, moderator_id, "moderator_id")
  if opponent_id == user.id {
    fail calls.invalid("Choose someone else for the other side.", field: "opponent_id")
  }

  if moderator_id == user.id or moderator_id == opponent_id {
    fail calls.invalid("The moderator can't be one of the two sides.", field: "moderator_id")
  }

  if access.count_started_since(db, user, tx.now - 24h) >= max_per_day {
    fail calls.invalid("You've started {max_per_day} disputes in the last day. Try again tomorrow.")
  }

  if unanswered_count(db, user) >= max_unanswered {
    fail calls.invalid("You have five invitations out. Wait for an answer, or withdraw one.")
  }

  id = tx.new_id()
  db.disputes.insert(id, Dispute {
    question,
    opener_id: user.id,
    opener_position: position,
    opponent_id,
    moderator_id,
    started_at: tx.now,
    changed_at: tx.now,
  })

  reminders.schedule(edit db, id, tx.now)
  id
}

fn unanswered_count(db: State, user: User) -> Int {
  access.open_dispute_ids(db, user)
    .map(id => access.dispute(db, user, id))
    .count(dispute => dispute.opener_id == user.id and dispute.opponent_position is none)
}
