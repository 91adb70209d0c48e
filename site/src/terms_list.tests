import ../../src/overview { Stance }

test "a draft that was saved without names has the current ones" {
  dispute = Overview {
    id: "bees",
    question: "Should we keep bees?",
    opener: Stance { name: "ann", position: "Yes" },
    opponent: Stance { name: "The committee", position: "No" },
    moderator: "mo",
    status: :ended("ann and The committee", :agreed),
    accepted_count: 2,
    changed_at: Moment.epoch(),
  }

  expect Taker.all.map(taker => taker_name(taker, none, dispute))
    == ["ann", "The committee", "ann and The committee"]
}
