// An exchange on Ann's point, in which Bo listens and Mo moderates.
pub fn anns_exchange(acts: [Act]) -> Exchange {
  steps = acts.map(act => Step { author_id: usual_author(act), at: Moment.epoch(), act })
  Exchange { speaker_id: "ann", point: "Bees help.", made_at: Moment.epoch(), steps }
}

table usual_author(act: Act) -> Str {
  :summarized(_)                     => "bo"
  :accepted or :returned(_)          => "ann"
  :ruled_fair(_) or :ruled_unfair(_) => "mo"
}

// That many summaries, each of which was returned, and then some more acts.
pub fn returns(count: Int, then: [Act] = []) -> List<Act> {
  var acts = List<Act>()
  for attempt in 1..=count {
    acts.extend([:summarized("Try {attempt}"), :returned("No.")])
  }

  acts.extend(then)
  acts
}

test "the speaker checks the first three summaries" {
  count = each(0..3)
  expect anns_exchange(returns(count)).stage() is :awaiting_summary
  expect anns_exchange(returns(count, then: [:summarized("Again")])).stage() is :awaiting_speaker
}

test "the third return hands the choice to the moderator for good" {
  expect anns_exchange(returns(3)).stage() is :awaiting_moderator
  expect anns_exchange(returns(3, then: [:ruled_unfair("No.")])).stage() is :awaiting_summary

  rewritten = anns_exchange(returns(3, then: [:ruled_unfair("No."), :summarized("Again")]))
  expect rewritten.stage() is :awaiting_moderator and rewritten.return_count() == 3
}

test "the accepted summary is the latest one, and there's none before a verdict" {
  expect anns_exchange(returns(each(0..=3))).accepted_summary() is none
  expect anns_exchange([:summarized("First")]).accepted_summary() is none

  (accepted, ruled) = (
    anns_exchange(returns(1, then: [:summarized("Again"), :accepted])),
    anns_exchange(returns(3, then: [:ruled_fair("Yes.")])),
  )
  expect accepted.accepted_summary() == Post { place: 3, text: "Again" }
  expect ruled.accepted_summary() == Post { place: 5, text: "Try 3" }
}
