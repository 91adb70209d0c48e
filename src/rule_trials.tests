// What the tests of the store's rules share. Each makes up a change, and asks who could save it.
import server/saved_state
import ./dispute { Dispute, Ending, Outcome }
import ./exchange { Exchange }
import ./roles { Role }
import ./state { State }

// The user id of a change that's made for no member, such as a background job's.
pub const nobody = ""

pub const everyone: List<Text> = ["ann", "bo", "mo", "reader", nobody]

// The dispute's id is "bees".
pub fn state_with(dispute: Dispute?, exchanges: [Exchange] = []) -> State {
  var made = State {}
  if dispute is some(saved) { made.disputes.insert("bees", saved) }
  for i, exchange in exchanges { made.exchanges.insert(("bees", i + 1), exchange) }
  made
}

pub fn ended(original: State, outcome: Outcome, author_id: Str) -> State {
  var state = copy original
  _ = state.disputes.update("bees", dispute => { dispute.ending = Ending { outcome, author_id } })
  state
}

// Raises each dispute's revision. Without that, the rules would refuse any change to one, and a
// test of some other rule would pass for the wrong reason.
pub fn revised(original: State) -> State {
  var state = copy original
  for id in state.disputes.all().keys() {
    _ = state.disputes.update(id, dispute => { dispute.revision += 1 })
  }

  state
}

// Who could get this change past all the rules, if they had this role and raised the revision.
pub fn who_may(before: State, after: State, role: Role = :admin) -> List<Text> {
  everyone.filter(user_id => passes_rules(before, revised(after), user_id, role.rank()))
}

// The same, for a change that each person makes in their own name.
pub fn who_may_sign(before: State, role: Role, after: fn(Str) -> State) -> List<Text> {
  everyone.filter(user_id => passes_rules(before, revised(after(user_id)), user_id, role.rank()))
}

// Who could get it past just one rule. That shows a rule's strength even where others overlap it.
pub fn who_passes(rule: fn(State, State, Str) -> Bool, before: State, after: State) -> List<Text> {
  everyone.filter(user_id => rule(before, after, user_id))
}

pub fn passes_rules(before: State, after: State, user_id: Str, role: Int = 0) -> Bool {
  broken_rule(before, after, user_id, role) is none
}

// The name of the first rule that the change breaks.
pub fn broken_rule(before: State, after: State, user_id: Str, role: Int = 0) -> Text? {
  var tx = saved_state.fake_tx(user_id, Moment.epoch(), role)
  saved_state.run_rules(before, after, edit tx)
  tx.broken_rule.map(rule => Text(rule.text()))
}
