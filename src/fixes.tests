// Which fixes the server allows. fix_form.tests and reading_fixed_posts.tests use the page.
import server/scenarios { anonymous, checkpoint, kill, start, wait }
import ./account { joined, signed_in }
import ./endings
import ./lists
import ./main { play }
import ./moves
import ./scenes { Trio, race_requests, refusal }

with scenarios

const first_wording = "Bees would double our harvest."
const has_had_a_reply = "You can't fix a post once it has had a reply."

test "nobody but its author can fix a post" {
  play(() => {
    debate = Trio().begin()
    debate.summarize("You want beers.")
    (before, others) = (debate.transcript(), [debate.mo, joined("rae"), signed_in("admin")])
    (point_fix, summary_fix) =
      (debate.point_fix("Wasps."), debate.summary_fix(1, "You want beers.", "So"))
    for other in others[..] + [debate.bo] {
      expect refusal(other, point_fix) == "Only its author can fix a post."
    }

    for other in others[..] + [debate.ann] {
      expect refusal(other, summary_fix) == "Only its author can fix a post."
    }

    expect anonymous().send(point_fix) fails e and e.kind is :signed_out
    expect anonymous().send(summary_fix) fails e and e.kind is :signed_out
    expect anonymous().send(Server.fixes.earlier_wordings(debate.post(0))) fails e
      and e.kind is :signed_out
    expect debate.transcript() == before
  })
}

test "the ten minutes run from the posting, and the email that's due comes on time" {
  play(() => {
    trio = Trio()
    (since, debate) = (checkpoint(), trio.begin())
    made_at = debate.transcript().exchanges[0].made_at
    wait(4m, jumps: 4)
    _ = trio.ann.send(debate.point_fix("Second"))
    wait(5m, jumps: 5)
    _ = trio.ann.send(debate.point_fix("Third"))
    wait(55s)
    expect since.outgoing_calls("MAIL").is_empty()
    expect refusal(trio.ann, debate.point_fix("Third")) == "You haven't changed anything."

    wait(10s)
    expect since.outgoing_calls("MAIL bo@example.com").size == 1
    expect refusal(trio.ann, debate.point_fix("Fourth"))
      == "You can only fix a post for ten minutes."
    wait(1h)
    expect since.outgoing_calls("MAIL").size == 1
    expect debate.earlier_wordings(0) == [first_wording, "Second"]
    expect debate.transcript().exchanges.map(it => (it.point, it.made_at)) == [("Third", made_at)]
  })
}

test "a summary has ten minutes of its own" {
  play(() => {
    debate = Trio().begin()
    wait(8m)
    debate.summarize("You want beers.")
    wait(8m)
    expect refusal(debate.bo, debate.summary_fix(1, "You want beers.", "You want bees.")) == ""
    wait(2m)
    expect refusal(debate.bo, debate.summary_fix(1, "You want bees.", "You want hives."))
      == "You can only fix a post for ten minutes."
  })
}

test "a fix changes neither the turn nor the order of the lists" {
  play(() => {
    trio = Trio()
    (pointed, summarized) = (trio.begin(), trio.begin())
    summarized.summarize("You want beers.")
    _ = trio.invite("A pond?")
    before = trio.mo.send(Server.lists.browse(:under_way, "", none))
    _ = trio.ann.send(pointed.point_fix("Bees would treble our harvest."))
    _ = trio.bo.send(summarized.summary_fix(1, "You want beers.", "You want bees."))
    expect trio.mo.send(Server.lists.browse(:under_way, "", none)) == before
  })
}

test "no point can be fixed during a drafting" {
  play(() => {
    debate = Trio().hear_both()
    each((), debate.propose("Two hives"), debate.ask_for_draft())
    rebuttal_fix = Server.fixes.point(debate.id, 2, Edit.of("They sting.", "They swarm."))
    expect refusal(debate.ann, debate.point_fix("Wasps.")) == has_had_a_reply
    expect refusal(debate.bo, rebuttal_fix) == has_had_a_reply
  })
}

test "a screen that shows a summary as it was before a fix can't accept it" {
  play(() => {
    debate = Trio().begin()
    debate.summarize("You want bees.")
    outdated = debate.seen()
    _ = debate.bo.send(debate.summary_fix(1, "You want bees.", "You want stings."))
    expect refusal(debate.ann, Server.moves.accept(outdated)).contains("has moved on")
  })
}

test "a summary that's accepted or ruled fair has its own refusal, and so does a late fix" {
  play(() => {
    trio = Trio()
    (accepted, ruled) = (trio.begin(), trio.begin())
    accepted.agree_on("You want bees.")
    ruled.return_summaries(3)
    trio.mo.send(Server.moves.rule(ruled.seen(), :fair, "Close enough."))
    for fix in [
      accepted.summary_fix(1, "You want bees.", "So"),
      ruled.summary_fix(5, "Try 3", "So"),
    ] {
      expect refusal(trio.bo, fix) == "A summary can't be fixed once it's accepted."
    }

    returned_fix = ruled.summary_fix(3, "Try 2", "Try two")
    expect refusal(trio.bo, returned_fix) == has_had_a_reply
    expect ruled.transcript().exchanges[0].acceptance?.summary == "Try 3"
    expect ruled.earlier_wordings(3).is_empty() and ruled.earlier_wordings(5).is_empty()
    wait(10m)
    expect refusal(trio.bo, returned_fix) == "You can only fix a post for ten minutes."
  })
}

test "nothing can be fixed once the dispute has ended" {
  play(() => {
    debate = Trio().begin()
    debate.summarize("So")
    debate.bo.send(Server.endings.end(debate.seen(), :withdrawn))
    expect refusal(debate.ann, debate.point_fix("A last word")) == "This dispute has ended."
    expect refusal(debate.bo, debate.summary_fix(1, "So", "A last word"))
      == "This dispute has ended."
  })
}

test "a correction, a reason or a post that isn't there can't be fixed" {
  play(() => {
    debate = Trio().begin()
    expect refusal(debate.ann, debate.summary_fix(0, first_wording, "So"))
      == "There's no such summary."

    debate.return_summaries(3)
    debate.mo.send(Server.moves.rule(debate.seen(), :unfair, "No."))
    for place in [Int.min_value(), -1, 2, 7, 8, Int.max_value()] {
      for client in [debate.ann, debate.bo, debate.mo] {
        expect refusal(client, debate.summary_fix(place, "No.", "So"))
          == "Only a point or a summary can be fixed."
      }
    }

    expect refusal(debate.ann, Server.fixes.point(debate.id, 2, Edit.of("A", "B")))
      == "There's no such point."
  })
}

test "of an acceptance and two fixes that are sent at once, exactly one counts" {
  play(() => {
    debate = Trio().begin()
    debate.summarize("You want beers.")
    winner = race_requests([
      debate.ann.new_call(Server.moves.accept(debate.seen())),
      debate.bo.new_call(debate.summary_fix(1, "You want beers.", "You want bees.")),
      debate.bo.new_call(debate.summary_fix(1, "You want beers.", "You want hives.")),
    ])
    exchange = debate.transcript().exchanges[0]
    wordings: List<Summary> = ["You want beers.", "You want bees.", "You want hives."]
    expect exchange.steps[0].act == :summarized(wordings[winner])
    expect (exchange.acceptance is not none) == (winner == 0)
    expect debate.earlier_wordings(1).size == if winner == 0 { 0 } else { 1 }
  })
}

test "of a summary and two fixes to its point that are sent at once, exactly one counts" {
  play(() => {
    debate = Trio().begin()
    winner = race_requests([
      debate.bo.new_call(Server.moves.summarize(debate.seen(), "So")),
      debate.ann.new_call(debate.point_fix("Second")),
      debate.ann.new_call(debate.point_fix("Third")),
    ])
    exchange = debate.transcript().exchanges[0]
    expect exchange.point == [first_wording, "Second", "Third"][winner]
    expect exchange.steps.size == if winner == 0 { 1 } else { 0 }
  })
}

test "a fix counts once across a crash, and the post can be fixed again after a restart" {
  play(() => {
    debate = Trio().begin()
    wait(1m)
    (same_call, fix) =
      (debate.ann.with_header("idempotency-key", "first-fix"), debate.point_fix("Second"))
    _ = simulate(() => same_call.post_call(fix))
    _ = same_call.send(fix)
    kill()
    start([])
    expect debate.transcript().exchanges[0].point == "Second"
    expect debate.earlier_wordings(0) == [first_wording]

    wait(4m)
    _ = debate.ann.send(debate.point_fix("Third"))
    expect debate.earlier_wordings(0) == [first_wording, "Second"]
  })
}
