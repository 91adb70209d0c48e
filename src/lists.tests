import test_tabs { css }
import server/scenarios { wait }
import ./account { joined }
import ./agreements
import ./endings
import ./main { play }
import ./moves
import ./scenes { Trio, catch_up }

with scenarios, test_tabs

test "a member sees their own turns oldest first, and every dispute by its latest move" {
  play(() => {
    trio = Trio()
    bees = trio.begin()
    wait(1s)
    _ = trio.invite("A pond?")
    wait(1s)
    trio.bo.send(Server.moves.take_side(trio.invite("A café?").seen(), "No"))
    wait(1s)
    bees.agree_on("You like bees.")

    tab = trio.bo.open_tab("/")
    expect tab.texts(css("#my-turns h3")) == ["A pond?", "Should we keep bees?"]
    expect tab.texts(css("nav .badge")) == ["2"]
    expect tab.texts(css("#listed h3")) == ["Should we keep bees?", "A café?", "A pond?"]
    expect tab.texts(css("#listed .status")) == [
      "Your turn to answer the point",
      "Waiting for ann to make the first point",
      "Your turn to take the other side",
    ]

    tab.type("Search", "CAFE ")
    wait(1s)
    expect tab.texts(css("#listed h3")) == ["A café?"]
    expect tab.texts(css("#listed .sides p > *")) == ["ann", "Yes, two hives", "bo", "No"]
  })
}

test "a card counts the accepted summaries, and not the points" {
  play(() => {
    debate = Trio().begin()
    debate.agree_on("You like bees.")
    expect debate.mo.open_tab("/").texts(css("#listed .tally")) == ["1 summary accepted"]
    debate.bo.send(Server.moves.rebut(debate.seen(), "They sting."))
    expect debate.mo.open_tab("/").texts(css("#listed .tally")) == ["1 summary accepted"]
  })
}

test "a dispute is its moderator's too, but not a reader's" {
  play(() => {
    debate = Trio().begin()
    expect debate.mo.open_tab("/?shelf=mine").count(css("#listed li")) == 1

    tab = joined("reader").open_tab("/")
    expect tab.count(css("#listed li")) == 1 and tab.count(css("#my-turns")) == 0
    tab.click("Mine")
    expect tab.is_visible("You haven't had a part in a dispute yet.")
    tab.click("Ended")
    expect tab.is_visible("No dispute has ended yet.")
  })
}

test "only a signed agreement is under Agreed, and it's under Ended too" {
  play(() => {
    trio = Trio()
    (signed, withdrawn, waiting) = (trio.hear_both(), trio.hear_both(), trio.hear_both())
    for debate in [signed, withdrawn, waiting] { debate.propose("Two hives") }
    trio.ann.send(Server.endings.end(withdrawn.seen(), :withdrawn))
    tab = trio.bo.open_tab("/")
    tab.click("Agreed")
    expect tab.is_visible("No dispute has ended in an agreement yet.")

    trio.bo.send(Server.agreements.sign(signed.seen()))
    catch_up()
    expect tab.texts(css("#listed .status, #listed .tally"))
      == ["ann and bo signed an agreement", "2 summaries accepted"]
    tab.click("Ended")
    expect tab.texts(css("#listed .status")) == ["ann and bo signed an agreement", "ann withdrew"]
    expect tab.texts(css("#my-turns .row")) == ["Your turn to answer the draft"]
  })
}

test "the second page starts where the first one ends, and a search starts over" {
  play(() => {
    trio = Trio()
    _ = trio.invite("The oldest?")
    wait(25h)
    for _ in 0..20 { _ = trio.begin() }

    tab = trio.mo.open_tab("/")
    expect tab.count(css("#listed li")) == 20
    tab.click("Older disputes")
    expect tab.texts(css("#listed h3")) == ["The oldest?"]
    tab.type("Search", "bees")
    wait(1s)
    expect tab.count(css("#listed li")) == 20
  })
}

test "a search that's longer than any question is refused" {
  play(() => {
    ann = Trio().invite().ann
    for (length, status) in [(160, 200), (161, 400), (100_000, 400)] {
      arguments: Text = "\{\"shelf\": \"under_way\", \"search\": \"{"é".repeat(length)}\"}"
      expect ann.post("/_calls/lists/browse", arguments).status() == status
    }
  })
}
