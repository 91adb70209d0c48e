import test_tabs { BrowserTab, css }
import server/scenarios { TestClient, wait }
import ./account { joined, signed_in }
import ./main { play }
import ./moderators
import ./overview { Status }
import ./people { invited }
import ./scenes { Debate, Trio, catch_up, race, refusal }
import ./transcript
import ./moves

with scenarios

// Checks that the page is offered just these endings, and that the server refuses the rest.
fn expect_outcomes(debate: Debate, client: TestClient, allowed: [Outcome]) {
  expect client.send(Server.transcript.read(debate.id)).allowed_outcomes == allowed
  for outcome in Outcome.all.filter(it => not allowed.has(it)) {
    expect client.send(Server.endings.end(debate.seen(), outcome)) fails e and e.kind is :forbidden
  }
}

test "each person has their own ways to end a dispute, which depend on the turn" {
  play(() => {
    trio = Trio()
    (invitation, debate) = (trio.invite(), trio.begin())
    expect_outcomes(invitation, trio.ann, [:withdrawn])
    expect_outcomes(invitation, trio.bo, [:declined])
    expect_outcomes(debate, trio.bo, [:withdrawn])

    debate.agree_on("You like bees.")
    expect_outcomes(debate, trio.bo, [:persuaded, :still_differ, :withdrawn])
    expect_outcomes(debate, trio.mo, [:closed])
    expect_outcomes(debate, signed_in("admin"), [:closed])
    expect_outcomes(debate, joined("reader"), [])

    signed_in("admin").send(Server.people.set_role(trio.ann_id, :staff))
    expect_outcomes(debate, trio.ann, [:withdrawn])
  })
}

test "nothing more can be done in a dispute that has ended" {
  play(() => {
    debate = Trio().begin()
    debate.ann.send(Server.endings.end(debate.seen(), :withdrawn))
    seen = debate.seen()
    expect refusal(debate.bo, Server.moves.summarize(seen, "So")) == "This dispute has ended."
    expect refusal(debate.mo, Server.endings.end(seen, :closed)) == "This dispute has ended."
  })
}

test "of a summary, a withdrawal and a closing that are sent at once, exactly one counts" {
  play(() => {
    debate = Trio().begin()
    seen = debate.seen()
    winner = race([
      (debate.bo, Server.moves.summarize(seen, "So")),
      (debate.ann, Server.endings.end(seen, :withdrawn)),
      (debate.mo, Server.endings.end(seen, :closed)),
    ])
    statuses: List<Status> = [
      :waiting("ann", :check, false), :ended("ann", :withdrawn), :ended("mo", :closed),
    ]
    shown = debate.transcript()
    expect shown.overview.status == statuses[winner]
    expect shown.exchanges[0].steps.size == if winner == 0 { 1 } else { 0 }
  })
}

test "someone who is persuaded is asked first, and the dispute moves to Ended" with test_tabs {
  play(() => {
    debate = Trio().begin()
    debate.agree_on("You like bees.")
    tab = debate.tab_of(debate.bo)
    tab.click("I'm persuaded")
    tab.click("Cancel")
    expect tab.is_visible("Post your rebuttal")
    tab.click("I'm persuaded")
    tab.click("End it")
    expect tab.texts(css("#turn")) == ["bo was persuaded"] and tab.count(css("#endings")) == 0

    tab.visit("/")
    expect tab.count(css(".cards")) == 0
    tab.click("Ended")
    expect tab.texts(css("#listed .status")) == ["bo was persuaded"]
  })
}

test "each other ending is shown with who chose it" with test_tabs {
  play(() => {
    trio = Trio()
    understood = trio.begin()
    understood.agree_on("You like bees.")
    for (debate, client, outcome, shown) in [
      (trio.invite(), trio.bo, Outcome.declined, "bo declined"),
      (trio.begin(), trio.ann, Outcome.withdrawn, "ann withdrew"),
      (trio.begin(), trio.mo, Outcome.closed, "Closed by mo"),
      (understood, trio.bo, Outcome.still_differ, "bo understands, and still differs"),
    ] {
      client.send(Server.endings.end(debate.seen(), outcome))
      expect debate.tab_of(trio.ann).texts(css("#turn")) == [shown]
    }
  })
}

// ## On a screen that has been open for a while

fn end_by(tab: BrowserTab, button: Str) {
  tab.click(button)
  tab.click("End it")
}

test "someone who has watched since their first rebuttal is persuaded at the first try"
    with test_tabs {
  play(() => {
    debate = Trio().begin()
    debate.agree_on("You like bees.")
    bo = debate.tab_of(debate.bo)
    bo.type("Your rebuttal", "They sting.")
    bo.click("Post your rebuttal")
    debate.ann.send(Server.moves.summarize(debate.seen(), "You fear for the children."))
    catch_up()
    bo.click("Yes, that's my point")
    debate.ann.send(Server.moves.rebut(debate.seen(), "A hedge would help."))
    catch_up()
    bo.type("Your summary", "You want a hedge.")
    bo.click("Send summary")
    debate.ann.send(Server.moves.accept(debate.seen()))
    catch_up()
    (button, shown) = each(
      ("I'm persuaded", "bo was persuaded"),
      ("I understand, and still differ", "bo understands, and still differs"),
    )
    end_by(bo, button)
    expect bo.texts(css("#turn h2")) == [shown]
  })
}

// When the dispute changes, if someone is about to end it.
type Timing = watched | unseen | while_asked | while_asked_and_saving

test "an ending is refused just if the screen is behind, or it changes during the question"
    with test_tabs {
  set_time_limit(2m)
  play(() => {
    (trio, (_, cy_id)) = (Trio(), invited("cy"))
    (outcome, button, client, name) = each(
      (Outcome.declined, "Decline the invitation", trio.bo, "bo"),
      (Outcome.persuaded, "I'm persuaded", trio.bo, "bo"),
      (Outcome.still_differ, "I understand, and still differ", trio.bo, "bo"),
      (Outcome.withdrawn, "Withdraw", trio.ann, "ann"),
      (Outcome.closed, "Close the dispute", trio.mo, "mo"),
    )
    debate = if outcome is :declined { trio.invite() } else { trio.begin() }
    if outcome is :persuaded | :still_differ { debate.agree_on("You like bees.") }
    (tab, timing) = (debate.tab_of(client), each(Timing.all))
    if timing is :unseen { tab.set_network(:offline) }
    if timing is :while_asked_and_saving {
      tab.type("Your notes", "Enough")
      tab.set_network(:late_request(1s))
      tab.click("Save notes")
    }

    if timing is not :watched { tab.click(button) }
    if outcome is :withdrawn | :closed {
      debate.summarize("So")
    } else {
      trio.mo.send(Server.moderators.hand_over(debate.seen(), cy_id))
    }

    catch_up()
    if timing is not :watched {
      tab.click("End it")
      tab.set_network(:ok)
      wait(5s)
      expect debate.transcript().overview.status is not :ended(_, _)
      expect tab.has_text(css("#notices"), "try again")
    }

    end_by(tab, button)
    expect debate.transcript().overview.status == :ended(name, outcome)
  })
}
