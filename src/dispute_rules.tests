// These tests break each rule on purpose, and ask the store's rules who could do that.
import ./dispute { Dispute, Ending, bees }
import ./state { passes_rules }

fn state_with(dispute: Dispute?) -> State {
  var made = State {}
  if dispute is some(saved) { made.disputes.insert("bees", saved) }
  made
}

fn who_may_change(was: Dispute?, now: Dispute?, role: Role = :member) -> List<Text> {
  everyone: List<Text> = ["ann", "bo", "mo", "reader"]
  (before, after) = (state_with(was), state_with(now))
  everyone.filter(user_id => passes_rules(before, after, user_id, role.rank()))
}

test "each side states their own position" {
  invitation = Dispute { ..bees(), opponent_position: none }
  expect who_may_change(none, invitation) == ["ann"]
  expect who_may_change(none, bees()).is_empty()
  expect who_may_change(invitation, bees()) == ["bo"]
}

test "not even an admin can reword or remove a dispute, or replace a side" {
  tampered: Dispute? = each(
    none,
    Dispute { ..bees(), question: "Wasps?" },
    Dispute { ..bees(), opener_position: "Maybe" },
    Dispute { ..bees(), opponent_position: "Maybe" },
    Dispute { ..bees(), opener_id: "reader" },
    Dispute { ..bees(), opponent_id: "reader" },
  )
  expect who_may_change(bees(), tampered, :admin).is_empty()
}

test "an ending is in its author's name, and is final" {
  ended = Dispute { ..bees(), ending: Ending { outcome: :withdrawn, author_id: "bo" } }
  expect who_may_change(bees(), ended, :admin) == ["bo"]
  expect who_may_change(ended, bees(), :admin).is_empty()
}

test "neither side can replace the moderator, even if they're staff" {
  replaced = Dispute { ..bees(), moderator_id: "reader" }
  expect who_may_change(bees(), replaced) == ["mo"]
  expect who_may_change(bees(), replaced, each(:staff, :admin)) == ["mo", "reader"]
}
