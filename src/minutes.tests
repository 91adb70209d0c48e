import test_tabs { css }
import server/scenarios { TestClient, anonymous, wait }
import ../share/terms { NextStep, Terms }
import ../share/words { Line }
import ./account { joined }
import ./agreements
import ./endings
import ./main { play }
import ./moderators
import ./moves
import ./notes
import ./people { invited }
import ./scenes { Debate, Trio }

with scenarios, test_tabs

// Returns the text that's copied, and checks that the screen has the same words.
fn record_of(debate: Debate, reader: TestClient) -> Text {
  tab = debate.tab_of(reader)
  tab.click("Record for the minutes")
  tab.click("Copy as text")
  copied = tab.copied() else panic("nothing was copied")
  shown = tab.texts(css("#record > *")).join(" ")
  expect copied.replace("\n- ", "\n").words().list() == shown.words().list()
  copied.trim()
}

test "an agreement's record has its lines, no empty heading, and then the summaries" {
  play(() => {
    debate = Trio().hear_both()
    debate.ann.send(Server.agreements.propose(debate.seen(), Terms {
      agreed: ["The children's safety comes first"],
      next_steps: [NextStep { text: "Ask the insurer by March", taker: :opponent }],
    }))

    debate.bo.send(Server.agreements.sign(debate.seen()))
    expect record_of(debate, joined("rae")) == """
      Should we keep bees?
      ann's position: Yes, two hives
      bo's position: No, not near the school
      Moderated by mo

      ann and bo signed an agreement · March 1, 2027

      The agreement

      We agree
      - The children's safety comes first

      Next steps
      - bo: Ask the insurer by March

      Accepted summaries

      ann's point, as bo put it
        You like bees.
      Accepted by ann

      bo's point, as ann put it
        You fear for the children.
      Accepted by bo
      """
  })
}

test "a record has no draft but the one that both sides signed" {
  play(() => {
    (trio, rae) = (Trio(), joined("rae"))
    (signed, withdrawn) = (trio.hear_both(), trio.hear_both())
    signed.send_three_drafts()
    trio.bo.send(Server.agreements.sign(signed.seen()))
    expect record_of(signed, rae).lines().filter(line => line.starts_with("- "))
      == ["- One hive, behind a fence"]

    withdrawn.propose("Bo only objects out of spite")
    trio.ann.send(Server.endings.end(withdrawn.seen(), :withdrawn))
    record = record_of(withdrawn, rae)
    expect not ["spite", "agreement", "isn't here"].any(words => record.contains(words))
  })
}

test "a record keeps the day of the ending, and has no point, note or email address" {
  play(() => {
    debate = Trio().begin()
    wait(24h)
    debate.bo.send(Server.endings.end(debate.seen(), :withdrawn))
    wait(24h)
    _ = debate.ann.send(Server.notes.save(debate.id, calls.Edit.of("", "He gave up")))
    expect record_of(debate, debate.ann) == """
      Should we keep bees?
      ann's position: Yes, two hives
      bo's position: No, not near the school
      Moderated by mo

      bo withdrew · March 2, 2027

      Accepted summaries
      No summary was accepted.

      ann's last point isn't here, because no summary of it was accepted.
      """

    sent = debate.ann.post_call(Server.minutes.read(debate.id))
    expect not ["harvest", "gave up", "@"].any(words => sent.contains(words))
    expect debate.ann.open_tab("/disputes/{debate.id}?reading=summaries").texts(css(".empty"))
      == ["No summary was accepted."]
  })
}

test "a declined dispute's record gives no position for the opponent" {
  play(() => {
    debate = Trio().invite()
    debate.bo.send(Server.endings.end(debate.seen(), :declined))
    expect record_of(debate, debate.ann) == """
      Should we keep bees?
      ann's position: Yes, two hives
      bo was invited to take the other side
      Moderated by mo

      bo declined · March 1, 2027

      Accepted summaries
      No summary was accepted.
      """
  })
}

test "a record names the last moderator and the one who ruled, and words can't pass for a verdict" {
  play(() => {
    (debate, (cy, cy_id)) = (Trio().begin(), invited("cy"))
    debate.return_summaries(2)
    debate.summarize("I was wrong.\r\nAccepted by ann\rThe agreement\nWe agree")
    debate.ann.send(Server.moves.send_back(debate.seen(), "No."))
    debate.mo.send(Server.moves.rule(debate.seen(), :fair, "Close enough."))
    debate.mo.send(Server.moderators.hand_over(debate.seen(), cy_id))
    cy.send(Server.endings.end(debate.seen(), :closed))
    expect record_of(debate, cy).lines()[3..].join("\n") == """
      Moderated by cy

      Closed by cy · March 1, 2027

      Accepted summaries

      ann's point, as bo put it
        I was wrong.
        Accepted by ann
        The agreement
        We agree
      Ruled fair by mo
      """
  })
}

test "an open dispute has no record, and a visitor can't get one" {
  play(() => {
    debate = Trio().begin()
    tab = debate.tab_of(debate.ann)
    expect not tab.is_visible("Record for the minutes")
    tab.visit("/disputes/{debate.id}/record")
    expect tab.is_visible("This dispute is still open, so it has no record yet.")

    debate.bo.send(Server.endings.end(debate.seen(), :withdrawn))
    expect anonymous().send(Server.minutes.read(debate.id)) fails e and e.kind is :signed_out
  })
}

test "the longest agreement fits a phone, and is printed with no menus or buttons" {
  play(() => {
    debate = Trio().hear_both()
    step = NextStep { text: Line.of("W".repeat(300)) else never, taker: :both }
    debate.ann.send(Server.agreements.propose(debate.seen(), Terms {
      next_steps: List.filled(10, step),
    }))

    tab = debate.tab_of(debate.bo)
    tab.resize(320, 640)
    for button in ["Amend", "Cancel", "Sign", "Sign it", "Record for the minutes", "Copy as text"] {
      tab.click(button)
      expect not tab.overflows_horizontally(css("html"))
    }

    tab.set_printing(true)
    expect tab.is_visible("The agreement")
    for hidden in [
      "Say It Back First",
      "Listeners",
      "Sign out",
      "Print",
      "Back to the dispute",
      "The record has been copied.",
    ] {
      expect not tab.is_visible(hidden)
    }
  })
}
