// These tests break each rule on purpose. The mutations never do, so nothing else would notice if
// one were weakened.
import server/private_rows { Private }
import ../share/posts { Act }
import ./dispute { bees }
import ./exchange { anns_exchange }
import ./rule_trials { everyone, nobody, passes_rules, state_with }
import ./state { Note }

// Returns whether the rules let `user_id` make this edit to an empty State.
fn is_allowed(user_id: Str, role: Int = 0, make_edit: fn(edit State)) -> Bool {
  var after = State {}
  make_edit(edit after)
  passes_rules(State {}, after, user_id, role)
}

test "only staff can set someone else's name" {
  expect is_allowed("ann", current => current.names.put("ann", "Ann"))
  expect not is_allowed("bo", current => current.names.put("ann", "Ann"))
  expect is_allowed("bo", Role.staff.rank(), current => current.names.put("ann", "Ann"))
}

test "not even an admin can turn off someone else's mail" {
  expect is_allowed("ann", current => current.wants_mail.put("ann", false))
  expect not is_allowed("bo", Role.admin.rank(), current => current.wants_mail.put("ann", false))
}

test "not even an admin can show someone as disabled who isn't" {
  expect not is_allowed("ann", Role.admin.rank(), current => current.disabled.put("bo", ()))
}

test "only its owner can write a note" {
  (anns, bos) = (Private("ann", Note { text: "Hm" }), Private("bo", Note { text: "Hm" }))
  expect is_allowed("ann", current => current.notes.put(("ann", "bees"), anns))
  expect not is_allowed("ann", current => current.notes.put(("ann", "bees"), bos))

  forged = each(anns, bos)
  expect not is_allowed(
    "bo",
    Role.admin.rank(),
    current => current.notes.put(("ann", "bees"), forged),
  )
}

test "only its owner can remove a note" {
  var before = State {}
  before.notes.put(("ann", "bees"), Private("ann", Note { text: "Hm" }))
  var after = copy before
  after.notes.remove(("ann", "bees"))
  expect passes_rules(before, after, "ann")
  expect not passes_rules(before, after, "bo", Role.admin.rank())
}

test "two saved names that read alike can stay or be changed, but no third can join them" {
  var before = State {}
  before.names.put("ann", "Ann Lee")
  before.names.put("bo", each("Ann\u{a0}Lee", "Ann-Lee"))
  expect passes_rules(before, before, "ann")

  var renamed = copy before, joined = copy before
  renamed.names.put("bo", "Bo")
  joined.names.put("cy", "ann lee")
  expect passes_rules(before, renamed, "bo") and not passes_rules(before, joined, "cy")
}

// ## Marks

fn after_acts(acts: [Act]) -> State { state_with(bees(), [anns_exchange(acts)]) }

fn with_mark(unmarked: State, number: Int, marker_id: Str) -> State {
  var marked = copy unmarked
  marked.marks.put(("bees", number, marker_id), Moment.epoch())
  marked
}

fn who_may_mark(before: State, number: Int) -> List<Text> {
  everyone.filter(user_id => passes_rules(before, with_mark(before, number, user_id), user_id))
}

test "a reader gives and takes back only their own marks" {
  unmarked = after_acts([:summarized("So"), :accepted])
  marked = with_mark(unmarked, 1, "reader")
  expect everyone.filter(user_id => passes_rules(unmarked, marked, user_id)) == ["reader"]
  expect everyone.filter(user_id => passes_rules(marked, unmarked, user_id)) == ["reader"]
}

test "only a reader marks a summary, and only one that's accepted" {
  accepted = after_acts([:summarized("So"), :accepted])

  // To this rule, a reader is anyone who has no part in the dispute.
  expect who_may_mark(accepted, 1) == ["reader", nobody]
  expect who_may_mark(accepted, 2).is_empty()
  expect who_may_mark(after_acts([:summarized("So")]), 1).is_empty()
}
