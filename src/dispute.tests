import ../share/posts { Act }
import ./exchange { anns_exchange, returns }

// Ann against Bo, who has taken the other side, with Mo as the moderator.
pub fn bees() -> Dispute {
  Dispute {
    question: "Should we keep bees?",
    opener_id: "ann",
    opener_position: "Yes",
    opponent_id: "bo",
    opponent_position: "No",
    moderator_id: "mo",
    started_at: Moment.epoch(),
    changed_at: Moment.epoch(),
  }
}

fn turn_after(acts: [Act]) -> Turn? { bees().turn(anns_exchange(acts), none) }

test "the opponent takes a side, and then the opener makes a point" {
  invitation = Dispute { ..bees(), opponent_position: none }
  expect invitation.turn(none, none) == Turn { person_id: "bo", task: :take_side }
  expect bees().turn(none, none) == Turn { person_id: "ann", task: :open }
}

test "each stage of an exchange waits on one person" {
  expect turn_after([]) == Turn { person_id: "bo", task: :summarize }
  expect turn_after([:summarized("So")]) == Turn { person_id: "ann", task: :check }
  expect turn_after(returns(3)) == Turn { person_id: "mo", task: :rule }
  expect turn_after([:summarized("So"), :accepted]) == Turn { person_id: "bo", task: :rebut }
}

test "the opener listens to the opponent's point" {
  bos = Exchange { ..anns_exchange([]), speaker_id: "bo" }
  expect bees().turn(bos, none) == Turn { person_id: "ann", task: :summarize }
}

test "a dispute that has ended waits on nobody" {
  ended = Dispute { ..bees(), ending: Ending { outcome: :withdrawn, author_id: "bo" } }
  expect ended.turn(anns_exchange([]), none) is none
}
