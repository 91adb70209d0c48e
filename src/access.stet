// Who may see and do what. Queries and mutations get their rows from these functions, and don't
// test the user themselves.
import calls
import server/backend { Tx, User }
import server/members { Member }
import server/store
import ../share/turns { Task }
import ./account
import ./dispute { Dispute, Turn }
import ./exchange { Exchange }
import ./state { State }

// Every member may read every dispute. A visitor has no User to ask with.
pub fn dispute(db: State, _user: User, id: Str) -> Dispute {
  db.disputes.get(id) else fail calls.not_found("There's no such dispute.")
}

pub fn disputes_by_activity(
  db: State,
  _user: User,
) -> store.Iter<Text, Dispute, store.InMemory, store.ByIndex<Moment>> {
  from db
  claim not result.has_started

  db.disputes.all_by(it => it.changed_at).reversed()
}

// The disputes under way in which the user has a part.
pub fn open_dispute_ids(db: State, user: User) -> List<Text> {
  db.disputes.all_with_key(it => it.open_for, user.id).keys()
}

pub fn exchanges(db: State, _user: User, dispute_id: Str) -> List<Exchange> {
  db.exchanges.all().under(dispute_id).values()
}

// Returns the dispute if it's waiting for this user to do this task.
pub fn dispute_to_move(db: State, user: User, id: Str, task: Task) -> Dispute {
  // The rules would all hold if every move were refused, so this says exactly when one isn't.
  claim succeeds == (db.turn_in(id) == Turn { person_id: user.id, task })

  found = dispute(db, user, id)
  turn = db.turn_in(id) else fail calls.invalid("This dispute has ended.")
  if turn == (Turn { person_id: user.id, task }) { return found }

  name: Text = if turn.person_id == user.id { "you" } else { account.name_of(db, turn.person_id) }
  fail calls.forbidden("You can't do that now. We're waiting for {name} to {turn.task.phrase}.")
}

pub fn is_active(member: Member) -> Bool { not member.disabled and not member.invited }

// A dispute would wait forever on someone who can't sign in.
pub fn check_available(tx: Tx, member_id: Str, field: Str) {
  if tx.members.get(member_id) is some(member) and is_active(member) { return }
  fail calls.invalid("That person isn't an active member of the group.", field: field)
}
