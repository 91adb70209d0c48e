import test_tabs { css }
import server/scenarios
import ./account { joined }
import ./main { play }
import ./moderators
import ./moves
import ./people { invited }
import ./scenes { Trio, refusal }

with scenarios

test "each reader counts once, and can take their mark back" with test_tabs {
  play(() => {
    (debate, di) = (Trio().begin(), joined("di"))
    debate.agree_on("You like bees.")
    for _ in 0..2 { di.send(Server.marks.set(debate.id, 1, true)) }

    tab = debate.tab_of(joined("ed"))
    tab.click("This helped me")
    expect tab.texts(css(".helped")) == ["Helped 2 readers"]
    expect tab.attribute("This helped me", "aria-pressed") == "true"
    tab.click("This helped me")
    expect tab.texts(css(".helped")) == ["Helped 1 reader"]

    // The next summary starts with no marks.
    debate.bo.send(Server.moves.rebut(debate.seen(), "They sting."))
    debate.ann.send(Server.moves.summarize(debate.seen(), "You fear stings."))
    debate.bo.send(Server.moves.accept(debate.seen()))
    tab.reload()
    expect tab.count(css(".accepted")) == 2 and tab.texts(css(".helped")) == ["Helped 1 reader"]
  })
}

test "only a reader can mark a summary, and only one that's accepted" with test_tabs {
  play(() => {
    (debate, di) = (Trio().begin(), joined("di"))
    debate.return_summaries(1)
    for number in [0, 1, 2] {
      expect refusal(di, Server.marks.set(debate.id, number, true)).starts_with("Only an accepted")
    }

    debate.agree_on("You like bees.")
    for client in [debate.ann, debate.bo, debate.mo] {
      expect not debate.tab_of(client).is_visible("This helped me")
      expect refusal(client, Server.marks.set(debate.id, 1, true)).starts_with("Only readers")
    }
  })
}

test "a reader who becomes the moderator can take a mark back, but not give one" with test_tabs {
  play(() => {
    (debate, (di, di_id)) = (Trio().begin(), invited("di"))
    debate.agree_on("You like bees.")
    di.send(Server.marks.set(debate.id, 1, true))
    debate.mo.send(Server.moderators.hand_over(debate.seen(), di_id))

    tab = debate.tab_of(di)
    tab.click("This helped me")
    expect tab.count(css(".helped")) == 0 and not tab.is_visible("This helped me")
    expect refusal(di, Server.marks.set(debate.id, 1, true)).starts_with("Only readers")
  })
}
