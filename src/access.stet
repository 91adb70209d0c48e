// Who may see and do what. Queries and mutations get their rows from these functions, and don't
// test the user themselves.
import calls
import server/backend { Tx }

// A dispute would wait forever on someone who can't sign in.
pub fn check_available(tx: Tx, member_id: Str, field: Str) {
  if tx.members.get(member_id) is some(member) and not member.disabled and not member.invited {
    return
  }

  fail calls.invalid("That person isn't an active member of the group.", field: field)
}
