import test_tabs { css }
import server/scenarios { becomes_true }
import ./account { joined }
import ./main { play }
import ./scenes { Trio }
import ./moves

with scenarios, test_tabs

test "a reader sees the sides, and follows each step as it's taken" {
  play(() => {
    debate = Trio().begin()
    tab = joined("reader").open_tab("/disputes/{debate.id}")
    expect tab.texts(css(".stance strong")) == ["ann", "bo"] and tab.is_visible("Moderated by mo")
    expect tab.texts(css(".stance p")) == ["Yes, two hives", "No, not near the school"]
    expect tab.is_visible("Waiting for bo to say the point back")

    debate.return_summaries(2)
    expect becomes_true(2s, () => tab.is_visible("2 of 3 returns used"))
    expect tab.count(css(".returns .used")) == 2
    expect tab.texts(css(".steps .byline > span"))
      == ["bo says it back", "ann returns it", "bo says it back", "ann returns it"]
    expect tab.texts(css(".steps .words")) == ["Try 1", "Correction 1", "Try 2", "Correction 2"]

    tab.click("Compare with the last try")
    expect tab.texts(css(".changes del")) == ["1"] and tab.texts(css(".changes ins")) == ["2"]
  })
}

test "an accepted summary is shown with its point, and the returns are folded away" {
  play(() => {
    debate = Trio().begin()
    debate.return_summaries(1)
    debate.agree_on("You want more fruit.")
    debate.bo.send(Server.moves.rebut(debate.seen(), "They sting."))

    tab = debate.mo.open_tab("/disputes/{debate.id}")
    expect tab.texts(css(".point .byline > span")) == ["ann opens", "bo answers"]
    expect tab.texts(css(".point.opponent .words")) == ["They sting."]
    expect tab.texts(css(".accepted p"))
      == ["bo says it back", "You want more fruit.", "Accepted by ann"]
    expect not tab.is_visible("Correction 1")
    tab.click("1 return along the way")
    expect tab.is_visible("Correction 1")
  })
}

test "the summaries leave out points, corrections, and what's returned or undecided" {
  play(() => {
    debate = Trio().begin()
    tab = joined("reader").open_tab("/disputes/{debate.id}")
    tab.click("Accepted summaries")
    expect tab.is_visible("No summary has been accepted yet.")

    debate.return_summaries(3)
    debate.mo.send(Server.moves.rule(debate.seen(), :fair, "Close enough."))
    debate.bo.send(Server.moves.rebut(debate.seen(), "They sting."))
    debate.ann.send(Server.moves.summarize(debate.seen(), "You fear for the children."))
    debate.bo.send(Server.moves.accept(debate.seen()))
    debate.ann.send(Server.moves.rebut(debate.seen(), "A hedge would help."))
    debate.summarize("You want a hedge.")

    tab.reload()
    expect tab.texts(css("[role=tabpanel] .words")) == ["Try 3", "You fear for the children."]
    expect tab.texts(css(".summaries h2"))
      == ["ann's point, as bo put it", "bo's point, as ann put it"]
    expect tab.texts(css(".acceptance")) == ["Ruled fair by mo", "Accepted by bo"]
  })
}

test "a link to no dispute says so" {
  play(() => {
    expect joined("ann").open_tab("/disputes/x").is_visible("There's no such dispute.")
  })
}
