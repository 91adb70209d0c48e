// What a reader is told when a dispute ends on a point that has no accepted summary.
import test_tabs { css }
import server/scenarios { TestClient }
import ./account { joined }
import ./dispute { Outcome }
import ./endings
import ./main { play }
import ./moves
import ./scenes { Debate, Trio }

with scenarios, test_tabs

const not_said_back = "The dispute ended before this point was said back or answered."
const not_ruled_on = "The dispute ended while waiting for the moderator's ruling."
const not_accepted = "The dispute ended before a summary of this point was accepted."

fn left_out(name: Str) -> Text {
  "{name}'s last point isn't here, because no summary of it was accepted."
}

// What's said of that in "Everything said", and then in "Accepted summaries".
fn remarks(debate: Debate, reader: TestClient) -> List<Text> {
  tab = debate.tab_of(reader)
  in_full = tab.texts(css(".cut-short"))
  expect tab.texts(css("article:last-of-type .cut-short")) == in_full
  tab.click("Accepted summaries")
  in_summaries = tab.texts(css(".cut-short"))
  tab.close()
  in_full + in_summaries
}

test "a parting shot is shown as one, and its words stay out of the summaries" {
  play(() => {
    (debate, rae) = (Trio().begin(), joined("rae"))
    debate.agree_on("You like bees.")
    debate.bo.send(
      Server.moves.rebut(debate.seen(), "Ann only wants this because she sells honey.")
    )
    debate.bo.send(Server.endings.end(debate.seen(), :withdrawn))
    expect remarks(debate, rae) == [not_said_back, left_out("bo")]

    tab = debate.tab_of(rae)
    tab.click("Accepted summaries")
    expect tab.texts(css(".summaries .words")) == ["You like bees."]
    expect not tab.screen().contains("honey")
  })
}

test "an ending ahead of a ruling is told apart from one after it" {
  play(() => {
    (trio, rae) = (Trio(), joined("rae"))
    (first, second) = (trio.begin(), trio.begin())
    first.return_summaries(3)
    trio.ann.send(Server.endings.end(first.seen(), :withdrawn))
    expect remarks(first, rae) == [not_ruled_on, left_out("ann")]

    second.return_summaries(3)
    trio.mo.send(Server.moves.rule(second.seen(), :unfair, "Try again."))
    trio.mo.send(Server.endings.end(second.seen(), :closed))
    expect remarks(second, rae) == [not_accepted, left_out("ann")]

    summaries = rae.open_tab("/disputes/{second.id}?reading=summaries").screen()
    expect not ["harvest", "Try", "Correction"].any(word => summaries.contains(word))
  })
}

test "nothing is said if the last summary was accepted, there's no point, or it's still open" {
  play(() => {
    (trio, rae) = (Trio(), joined("rae"))
    (persuaded, declined, open) = (trio.begin(), trio.invite(), trio.begin())
    persuaded.agree_on("You like bees.")
    trio.bo.send(Server.endings.end(persuaded.seen(), :persuaded))
    trio.bo.send(Server.endings.end(declined.seen(), :declined))
    for debate in [persuaded, declined, open] { expect remarks(debate, rae).is_empty() }
  })
}

// Each letter is a step: a summary, a return, an acceptance, or a ruling that's fair or unfair.
fn take_steps(debate: Debate, steps: Str) {
  for step in steps.chars {
    match step {
      's' => debate.summarize("You like bees.")
      'r' => debate.ann.send(Server.moves.send_back(debate.seen(), "No."))
      'a' => debate.ann.send(Server.moves.accept(debate.seen()))
      'f' => debate.mo.send(Server.moves.rule(debate.seen(), :fair, "Close enough."))
      'u' => debate.mo.send(Server.moves.rule(debate.seen(), :unfair, "Try again."))
      else => panic("there's no such step")
    }
  }
}

test "at every stage of an exchange, both views say how far it got, whoever ends the dispute" {
  set_time_limit(2m)
  (steps, remark) = each(
    ("", not_said_back),
    ("s", not_accepted),
    ("sr", not_accepted),
    ("srsrs", not_accepted),
    ("srsrsr", not_ruled_on),
    ("srsrsru", not_accepted),
    ("srsrsrus", not_ruled_on),
    ("sa", ""),
    ("srsrsrf", ""),
  )
  expected: List<Text> = if remark == "" { [] } else { [remark, left_out("ann")] }
  play(() => {
    (trio, rae) = (Trio(), joined("rae"))
    for (ender, outcome) in [
      (trio.ann, Outcome.withdrawn),
      (trio.bo, Outcome.withdrawn),
      (trio.mo, Outcome.closed),
    ] {
      debate = trio.begin()
      take_steps(debate, steps)
      expect remarks(debate, rae).is_empty()
      ender.send(Server.endings.end(debate.seen(), outcome))
      expect remarks(debate, rae) == expected
    }
  })
}
