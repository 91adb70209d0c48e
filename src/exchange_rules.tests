// These tests break each rule on purpose. The mutations never do, so nothing else would notice if
// one were weakened.
import ./dispute { Dispute, bees }
import ./exchange { Step, anns_exchange, returns }
import ./roles { Role }
import ./rule_trials {
  broken_rule, ended, everyone, passes_rules, revised, state_with, who_may, who_passes,
}

fn after_acts(acts: [Act]) -> State { state_with(bees(), [anns_exchange(acts)]) }

fn who_passes_step(rule: fn(State, State, Str) -> Bool, acts: List<Act>, act: Act) -> List<Text> {
  who_passes(rule, after_acts(acts), after_acts(acts + [act]))
}

test "only the speaker decides before the third return" {
  acts = returns(each(0..3), then: [:summarized("So")])
  expect who_passes_step(right_person_decides, acts, each(:accepted, :returned("No."))) == ["ann"]
  expect who_passes_step(right_person_decides, acts, :ruled_fair("Yes.")).is_empty()
}

test "only the moderator decides after the third return" {
  acts = each(returns(3), returns(3, then: [:ruled_unfair("No."), :summarized("So")]))
  ruling: Act = each(:ruled_fair("Yes."), :ruled_unfair("No."))
  expect who_passes_step(right_person_decides, acts, ruling) == ["mo"]
  expect who_passes_step(right_person_decides, acts, :accepted).is_empty()
}

test "only the listener summarizes, and they can't accept" {
  expect who_passes_step(listener_only_summarizes, [], :summarized("So")) == ["bo"]
  expect not who_passes_step(listener_only_summarizes, [:summarized("So")], :accepted).has("bo")
}

test "a verdict needs a summary that awaits one" {
  expect verdicts_follow_summaries(after_acts([:summarized("Try 1")]), after_acts(returns(1)))
  expect not verdicts_follow_summaries(
    after_acts([]),
    after_acts([each(:accepted, :ruled_fair("Yes."))]),
  )

  returned_twice = after_acts(returns(1, then: [:returned("Still no.")]))
  expect not verdicts_follow_summaries(after_acts(returns(1)), returned_twice)
}

test "one person can add to an exchange, until it's accepted or the dispute ends" {
  expect who_passes_step(moves_in_turn, [:summarized("So")], :summarized("Again")) == ["ann"]
  expect who_passes_step(moves_in_turn, [:summarized("So"), :accepted], :returned("No.")).is_empty()

  before = ended(after_acts([]), :withdrawn, "ann")
  after = ended(after_acts([:summarized("So")]), :withdrawn, "ann")
  expect who_passes(moves_in_turn, before, after).is_empty()
}

fn who_passes_rebuttal(acts: [Act]) -> List<Text> {
  after =
    state_with(bees(), [anns_exchange(acts), Exchange { ..anns_exchange([]), speaker_id: "bo" }])
  who_passes(rebuttals_follow_acceptance, after_acts(acts), after)
}

test "a rebuttal takes an accepted summary, and comes from the listener" {
  expect who_passes_rebuttal(returns(each(0..=3))).is_empty()
  expect who_passes_rebuttal([:summarized("So")]).is_empty()
  expect who_passes_rebuttal(returns(3, then: [:ruled_unfair("No.")])).is_empty()
  expect who_passes_rebuttal([:summarized("So"), :accepted]) == ["bo"]
  expect who_passes_rebuttal(returns(3, then: [:ruled_fair("Yes.")])) == ["bo"]
}

test "the first point is the opener's, once the other side is taken" {
  expect who_passes(rebuttals_follow_acceptance, state_with(bees()), after_acts([])) == ["ann"]

  invitation = state_with(Dispute { ..bees(), opponent_position: none })
  expect who_passes(rebuttals_follow_acceptance, invitation, after_acts([])).is_empty()
}

test "words can't be forged, changed or removed" {
  expect who_passes(words_are_kept, state_with(bees()), after_acts([])) == ["ann"]
  expect who_passes_step(words_are_kept, [], :summarized("So")) == ["bo"]

  accepted = anns_exchange([:summarized("So"), :accepted])
  expect who_passes(words_are_kept, state_with(bees()), state_with(bees(), [accepted])).is_empty()

  tampered = each(
    state_with(bees()),
    after_acts([]),
    after_acts([:summarized("Something else"), :accepted]),
    state_with(bees(), [Exchange { ..accepted, point: "Something else" }]),
  )
  expect who_passes(words_are_kept, after_acts([:summarized("So")]), tampered).is_empty()
}

test "the store applies these rules" {
  (before, after) = (after_acts([:summarized("So")]), after_acts([:summarized("So"), :accepted]))
  expect who_may(before, after, :member) == ["ann"]
}

// Everyone tries every step and a rebuttal, each in their own name, against all of `State.rules`.
fn moves_allowed_after(acts: [Act]) -> List<Text> {
  (exchange, before) = (anns_exchange(acts), after_acts(acts))
  var allowed = List<Text>()
  for user_id in everyone {
    for (deed, exchanges) in moves_by(user_id, exchange) {
      if passes_rules(before, revised(state_with(bees(), exchanges)), user_id, Role.admin.rank()) {
        allowed.push("{user_id} {deed}")
      }
    }
  }

  allowed
}

fn moves_by(user_id: Str, exchange: Exchange) -> List<(Text, List<Exchange>)> {
  [
    ("summarizes", [with_step(exchange, user_id, :summarized("So"))]),
    ("accepts", [with_step(exchange, user_id, :accepted)]),
    ("returns", [with_step(exchange, user_id, :returned("No."))]),
    ("rules fair", [with_step(exchange, user_id, :ruled_fair("Yes."))]),
    ("rules unfair", [with_step(exchange, user_id, :ruled_unfair("No."))]),
    ("rebuts", [exchange, Exchange { ..anns_exchange([]), speaker_id: user_id }]),
  ]
}

fn with_step(take exchange: Exchange, author_id: Str, act: Act) -> Exchange {
  exchange.steps.push(Step { author_id, at: Moment.epoch(), act })
  exchange
}

test "at each stage, the store allows just the moves that the brief does" {
  summary: List<Act> = [:summarized("So")]
  for count in 0..3 {
    expect moves_allowed_after(returns(count)) == ["bo summarizes"]
    expect moves_allowed_after(returns(count) + summary) == ["ann accepts", "ann returns"]
    expect moves_allowed_after(returns(count) + summary + [:accepted]) == ["bo rebuts"]
  }

  sent_back = returns(3, then: [:ruled_unfair("No.")])
  expect moves_allowed_after(sent_back) == ["bo summarizes"]
  for referred in [returns(3), sent_back + summary] {
    expect moves_allowed_after(referred) == ["mo rules fair", "mo rules unfair"]
    expect moves_allowed_after(referred + [:ruled_fair("Yes.")]) == ["bo rebuts"]
  }
}

test "the store refuses a move that's in turn, if it's forged or rewords the point" {
  (point, summary) = (anns_exchange([]), Act.summarized("So"))
  tampered = each(
    with_step(point, "ann", summary),
    with_step(Exchange { ..point, point: "Wasps help." }, "bo", summary),
  )
  expect not passes_rules(
    state_with(bees(), [point]),
    revised(state_with(bees(), [tampered])),
    "bo",
  )
}

test "the store refuses a summary once the dispute has ended" {
  before = ended(after_acts([]), :withdrawn, "ann")
  after = ended(after_acts([:summarized("So")]), :withdrawn, "ann")
  expect not passes_rules(before, after, "bo") and not passes_rules(before, revised(after), "bo")
}

// The rule about turns refuses this too, so only the name shows that this one is applied.
test "the store refuses a verdict that has no summary" {
  expect broken_rule(after_acts([]), revised(after_acts([:accepted])), "ann")
    == "nothing is accepted or returned unless a summary awaits a verdict"
}
