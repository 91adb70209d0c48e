import test_tabs { BrowserTab, css }
import server/scenarios { wait }
import ../share/terms { NextStep }
import ./account { joined }
import ./agreements
import ./dispute { Ending, bees }
import ./endings
import ./main { play }
import ./moderators
import ./moves
import ./people { invited }
import ./scenes { Trio, agreeing, catch_up, refusal }

with scenarios, test_tabs

fn fates(tab: BrowserTab) -> List<Text> {
  catch_up()
  tab.texts(css(".draft .signatures, .draft .fate")).chunks(2).map(pair => pair.join(". "))
}

test "both views begin with the agreement, whose lines keep their order under each heading" {
  play(() => {
    debate = Trio().hear_both()
    debate.ann.send(Server.agreements.propose(debate.seen(), Terms {
      agreed: ["Safety first", "Bees matter"],
      differing: ["The cost"],
      next_steps: [
        NextStep { text: "Ask the insurer", taker: :opponent },
        NextStep { text: "Meet in May", taker: :both },
        NextStep { text: "Price a fence", taker: :opener },
      ],
    }))

    tab = debate.tab_of(joined("rae"))
    expect tab.texts(css("#turn")) == ["Waiting for bo to answer the draft"]
    expect fates(tab) == ["Signed by ann alone. This draft is waiting for an answer."]
    expect tab.count(css("#agreement")) == 0

    debate.bo.send(Server.agreements.sign(debate.seen()))
    expect fates(tab) == ["Signed by ann and bo. This draft became the agreement."]
    expect tab.texts(css(".status")) == ["ann and bo signed an agreement"]
    expect tab.count(css(".draft button, #agreement button")) == 0
    for reading in ["Everything said", "Accepted summaries"] {
      tab.click(reading)
      expect tab.texts(css("[role=tabpanel] > :first-child :is(h2, h3, li, p)")) == [
        "The agreement",
        "We agree", "Safety first", "Bees matter",
        "We still differ", "The cost",
        "Next steps", "bo: Ask the insurer", "ann and bo: Meet in May", "ann: Price a fence",
        "Signed by ann and bo",
      ]
    }
  })
}

test "a draft that was saved without names has the current ones" {
  var db = State {}
  db.names.insert("ann", "ann")
  db.names.insert("bo", "The committee")
  terms = agreeing("Two hives")
  drafting = Drafting {
    current: Draft { author_id: "ann", at: Moment.epoch(), terms, signers: :both },
  }

  dispute = Dispute { ..bees(), ending: Ending { outcome: :agreed, author_id: "bo" } }

  current = SideNames { opener: "ann", opponent: "The committee" }
  expected = NamedTerms { terms, names_then: current, names_now: current }
  expect drafts_of(db, dispute, drafting).map(draft => draft.content) == [expected]
  expect agreement_of(db, dispute, drafting) == expected
}

test "every draft is under its author, and only the signed one is among the summaries" {
  play(() => {
    debate = Trio().hear_both()
    debate.send_three_drafts()
    debate.bo.send(Server.agreements.sign(debate.seen()))
    tab = debate.tab_of(joined("rae"))
    expect tab.texts(css(".draft .byline > span, .draft .words")) == [
      "ann proposes an agreement", "Two hives",
      "bo amends the draft", "One hive",
      "ann amends the draft", "One hive, behind a fence",
    ]
    expect fates(tab) == [
      "Signed by ann alone. bo amended it.",
      "Signed by bo alone. ann amended it.",
      "Signed by ann and bo. This draft became the agreement.",
    ]

    tab.click("Accepted summaries")
    expect tab.texts(css("[role=tabpanel] .words"))
      == ["One hive, behind a fence", "You like bees.", "You fear for the children."]
  })
}

test "a moderator's draft stays theirs, and in its place once the dispute goes on" {
  play(() => {
    (debate, (_, cy_id)) = (Trio().hear_both(), invited("cy"))
    debate.ask_for_draft()
    tab = debate.tab_of(joined("rae"))
    expect fates(tab)[2..] == ["Signed by ann alone. bo asked the moderator."]
    debate.mo.send(Server.agreements.write_draft(debate.seen(), agreeing("One hive, for a year")))
    debate.mo.send(Server.moderators.hand_over(debate.seen(), cy_id))
    expect fates(tab)[2..] == [
      "Signed by ann alone. bo asked the moderator, and mo wrote a draft.",
      "Signed by nobody. This draft is waiting for an answer.",
    ]

    debate.bo.send(Server.agreements.sign(debate.seen()))
    debate.ann.send(Server.agreements.set_aside(debate.seen()))
    debate.ann.send(Server.moves.rebut(debate.seen(), "A hedge would help."))
    expect fates(tab)[3] == "Signed by bo alone. ann set it aside."
    expect tab.texts(css(":is(.point, .draft) .byline > span")) == [
      "ann opens", "bo answers", "ann proposes an agreement", "bo amends the draft",
      "ann amends the draft", "mo writes a draft as moderator", "ann answers",
    ]
  })
}

test "a reader is told what came of asking the moderator" {
  play(() => {
    (trio, rae) = (Trio(), joined("rae"))
    (aside, closed, half_signed) = (trio.hear_both(), trio.hear_both(), trio.hear_both())
    for debate in [aside, closed, half_signed] { debate.ask_for_draft() }
    trio.mo.send(Server.agreements.set_aside(aside.seen()))
    expect fates(aside.tab_of(rae))[2..]
      == ["Signed by ann alone. bo asked the moderator, and mo set the matter aside."]

    trio.mo.send(Server.endings.end(closed.seen(), :closed))
    expect fates(closed.tab_of(rae))[2..] == [
      "Signed by ann alone. bo asked the moderator, who hadn't answered when the dispute ended.",
    ]

    trio.mo.send(Server.agreements.write_draft(half_signed.seen(), agreeing("No hives")))
    trio.bo.send(Server.agreements.sign(half_signed.seen()))
    trio.bo.send(Server.endings.end(half_signed.seen(), :withdrawn))
    expect fates(half_signed.tab_of(rae))[3..]
      == ["Signed by bo alone. The dispute ended before this draft was answered by the other side."]
  })
}

test "a draft that's sent as a parting shot is its author's alone, and isn't among the summaries" {
  play(() => {
    debate = Trio().hear_both()
    debate.propose("Bo only objects out of spite")
    debate.ann.send(Server.endings.end(debate.seen(), :withdrawn))
    expect refusal(debate.bo, Server.agreements.sign(debate.seen())) == "This dispute has ended."

    tab = debate.tab_of(joined("rae"))
    expect tab.is_visible("Bo only objects out of spite") and tab.count(css(".cut-short")) == 0
    expect fates(tab) == ["Signed by ann alone. The dispute ended before this draft was answered."]
    tab.click("Accepted summaries")
    expect not tab.screen().contains("spite") and tab.count(css(".cut-short")) == 0
  })
}
