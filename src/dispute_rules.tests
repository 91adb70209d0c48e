// These tests break each rule on purpose, and ask the store's rules who could do that.
import ./dispute { Outcome, bees }
import ./exchange { Exchange, anns_exchange, returns }
import ./rule_trials {
  ended, everyone, nobody, passes_rules, revised, state_with, who_may, who_may_sign,
}

fn who_may_change(was: Dispute?, now: Dispute?, role: Role = :member) -> List<Text> {
  who_may(state_with(was), state_with(now), role)
}

// These rules know staff by their rank alone. So they'd let in a change that has that rank and no
// user, though the store never gives a job any rank.
const outsiders: List<Text> = ["mo", "reader", nobody]

test "each side states their own position" {
  invitation = Dispute { ..bees(), opponent_position: none }
  expect who_may_change(none, invitation) == ["ann"]
  expect who_may_change(none, bees()).is_empty()
  expect who_may_change(invitation, bees()) == ["bo"]
}

test "not even an admin can reword or remove a dispute, or replace a side" {
  tampered: Dispute? = each(
    none,
    Dispute { ..bees(), question: "Wasps?" },
    Dispute { ..bees(), opener_position: "Maybe" },
    Dispute { ..bees(), opponent_position: "Maybe" },
    Dispute { ..bees(), opener_id: "reader" },
    Dispute { ..bees(), opponent_id: "reader" },
  )
  expect who_may_change(bees(), tampered, :admin).is_empty()
}

test "an ending is in its author's name, and is final" {
  (open, withdrawn) = (state_with(bees()), ended(state_with(bees()), :withdrawn, "bo"))
  expect who_may(open, withdrawn) == ["bo"]
  expect who_may(withdrawn, open).is_empty()
}

// ## Handing over

fn handover(author_id: Str, from_id: Str, to_id: Str) -> Handover {
  Handover { author_id, from_id, to_id, at: Moment.epoch() }
}

fn moderated_by_di(handovers: List<Handover>) -> Dispute {
  Dispute { ..bees(), moderator_id: "di", handovers }
}

fn who_may_hand_over(role: Role) -> List<Text> {
  who_may_sign(state_with(bees()), role, id => state_with(moderated_by_di([
    handover(id, "mo", "di"),
  ])))
}

test "neither side can replace the moderator, even if they're staff" {
  expect who_may_hand_over(:member) == ["mo"]
  expect who_may_hand_over(each(:staff, :admin)) == outsiders
}

test "a change of moderator takes one true handover, in its author's name" {
  honest = handover("mo", "mo", "di")
  expect who_may_change(bees(), moderated_by_di([honest]), :admin) == ["mo"]

  untrue = moderated_by_di(
    each([], [honest, honest], [handover("mo", "cy", "di")], [handover("mo", "mo", "cy")])
  )
  expect who_may_change(bees(), untrue, :admin).is_empty()
}

test "not even an admin can make up, reword or erase a handover" {
  inherited = Dispute { ..bees(), handovers: [handover("cy", "cy", "mo")] }
  expect who_may_change(bees(), inherited, :admin).is_empty()
  expect who_may_change(none, Dispute { ..inherited, opponent_position: none }, :admin).is_empty()

  next = handover("mo", "mo", "di")
  expect who_may_change(inherited, moderated_by_di(inherited.handovers + [next]), :admin) == ["mo"]

  tampered = each(
    bees(),
    Dispute { ..bees(), handovers: [handover("mo", "cy", "mo")] },
    moderated_by_di([next]),
  )
  expect who_may_change(inherited, tampered, :admin).is_empty()
}

// ## Who may end a dispute

fn who_may_end(
  outcome: Outcome,
  dispute: Dispute,
  exchanges: [Exchange],
  role: Role,
) -> List<Text> {
  before = state_with(dispute, exchanges)
  who_may_sign(before, role, id => ended(before, outcome, id))
}

test "an invitation is declined by its opponent, or withdrawn by its opener" {
  (invitation, role) = (Dispute { ..bees(), opponent_position: none }, each(Role.member, :admin))
  expect who_may_end(:declined, invitation, [], role) == ["bo"]
  expect who_may_end(:withdrawn, invitation, [], role) == ["ann"]
  expect who_may(state_with(invitation), ended(state_with(bees()), :declined, "bo"), role)
    .is_empty()
}

test "once both have a side, either can withdraw and neither can decline" {
  role = each(Role.member, :admin)
  expect who_may_end(:withdrawn, bees(), [anns_exchange([])], role) == ["ann", "bo"]
  expect who_may_end(:declined, bees(), [], role).is_empty()
}

test "only someone whose rebuttal is unlocked can be persuaded, or still differ" {
  outcome = each(Outcome.persuaded, :still_differ)
  accepted = anns_exchange(
    each(returns(0, then: [:summarized("So"), :accepted]), returns(3, then: [:ruled_fair("Yes.")]))
  )
  expect who_may_end(outcome, bees(), [accepted], :admin) == ["bo"]
  expect who_may_end(outcome, bees(), [accepted, Exchange { ..accepted, speaker_id: "bo" }], :admin)
    == ["ann"]

  expect who_may_end(outcome, bees(), [], :admin).is_empty()
  for acts in [returns(0), returns(0, then: [:summarized("So")]), returns(3)] {
    expect who_may_end(outcome, bees(), [accepted, anns_exchange(acts)], :admin).is_empty()
  }
}

test "an ending in place of a rebuttal can't come with one" {
  accepted = anns_exchange([:summarized("So"), :accepted])
  last_word = Exchange { ..anns_exchange([]), speaker_id: "bo" }
  after = revised(ended(state_with(bees(), [accepted, last_word]), :still_differ, "bo"))
  expect not passes_rules(state_with(bees(), [accepted]), after, "bo")
}

test "neither side can close a dispute, even if they're staff" {
  expect who_may_end(:closed, bees(), [], :member) == ["mo"]
  expect who_may_end(:closed, bees(), [], each(:staff, :admin)) == outsiders
}

test "a dispute can't begin as one that has ended" {
  invitation = Dispute { ..bees(), opponent_position: none }
  expect who_may(State {}, ended(state_with(invitation), :withdrawn, "ann"), :member).is_empty()
}

// ## Revisions

test "a revision never goes backward" {
  (before, after) = (state_with(Dispute { ..bees(), revision: 2 }), state_with(bees()))
  expect not everyone.any(user_id => passes_rules(before, after, user_id, Role.admin.rank()))
}

fn needs_revision(user_id: Str, before: State, after: State) -> Bool {
  passes_rules(before, revised(after), user_id) and not passes_rules(before, after, user_id)
}

test "a position, a point, a summary or an ending has to raise the revision" {
  (has_sides, has_point) = (state_with(bees()), state_with(bees(), [anns_exchange([])]))
  expect needs_revision("bo", state_with(Dispute { ..bees(), opponent_position: none }), has_sides)
  expect needs_revision("ann", has_sides, has_point)
  expect needs_revision("bo", has_point, state_with(bees(), [anns_exchange([:summarized("So")])]))
  expect needs_revision("mo", has_sides, ended(has_sides, :closed, "mo"))
}
