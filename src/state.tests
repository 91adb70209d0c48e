// These tests break each rule in `State.rules` on purpose. The mutations never do, so nothing else
// would notice if a rule were weakened or removed. The same works for a rule that you add.
import ./rule_trials { passes_rules }

// Returns whether the rules let `user_id` make this edit to an empty State.
fn is_allowed(user_id: Str, role: Int = 0, make_edit: fn(edit State)) -> Bool {
  var after = State {}
  make_edit(edit after)
  passes_rules(State {}, after, user_id, role)
}

test "only staff can set someone else's name" {
  expect is_allowed("ann", current => current.names.put("ann", "Ann"))
  expect not is_allowed("bo", current => current.names.put("ann", "Ann"))
  expect is_allowed("bo", Role.staff.rank(), current => current.names.put("ann", "Ann"))
}

test "not even an admin can turn off someone else's mail" {
  expect is_allowed("ann", current => current.wants_mail.put("ann", false))
  expect not is_allowed("bo", Role.admin.rank(), current => current.wants_mail.put("ann", false))
}

test "not even an admin can show someone as disabled who isn't" {
  expect not is_allowed("ann", Role.admin.rank(), current => current.disabled.put("bo", ()))
}

test "only its owner can write a note" {
  (anns, bos) = (Private("ann", Note { text: "Hm" }), Private("bo", Note { text: "Hm" }))
  expect is_allowed("ann", current => current.notes.put(("ann", "bees"), anns))
  expect not is_allowed("ann", current => current.notes.put(("ann", "bees"), bos))

  forged = each(anns, bos)
  expect not is_allowed(
    "bo",
    Role.admin.rank(),
    current => current.notes.put(("ann", "bees"), forged),
  )
}

test "only its owner can remove a note" {
  var before = State {}
  before.notes.put(("ann", "bees"), Private("ann", Note { text: "Hm" }))
  var after = copy before
  after.notes.remove(("ann", "bees"))
  expect passes_rules(before, after, "ann")
  expect not passes_rules(before, after, "bo", Role.admin.rank())
}

test "two saved names that read alike can stay or be changed, but no third can join them" {
  var before = State {}
  before.names.put("ann", "Ann Lee")
  before.names.put("bo", each("Ann\u{a0}Lee", "Ann-Lee"))
  expect passes_rules(before, before, "ann")

  var renamed = copy before, joined = copy before
  renamed.names.put("bo", "Bo")
  joined.names.put("cy", "ann lee")
  expect passes_rules(before, renamed, "bo") and not passes_rules(before, joined, "cy")
}
