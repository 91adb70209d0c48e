// Whom a next step names, when a side has changed their name.
import calls { Edit }
import test_tabs { BrowserTab, css }
import server/scenarios { TestClient, kill, start, wait }
import ../share/terms { NextStep, Terms }
import ../share/words { UserName }
import ./account { joined }
import ./agreements
import ./main { play }
import ./scenes { Debate, Trio }

with scenarios, test_tabs

// The wait lets everyone's screen catch up.
fn rename(client: TestClient, name: UserName) {
  _ = client.send(Server.account.rename(Edit.of(client.send(Server.account.my_name()), name)))
  wait(2s)
}

// Both views, the record and its copy have just these steps in the agreement.
fn expect_agreed_steps(debate: Debate, reader: TestClient, steps: [Text]) {
  tab = debate.tab_of(reader)
  for reading in ["Everything said", "Accepted summaries"] {
    tab.click(reading)
    expect tab.texts(css("#agreement li")) == steps
  }

  tab.click("Record for the minutes")
  expect tab.texts(css("#record .line")) == steps
  tab.click("Copy as text")
  copied = tab.copied() else panic("nothing was copied")
  expect copied.lines().filter_map(line => line.strip_prefix("- ").map(it => Text(it))) == steps
  tab.close()
}

test "a signed step keeps its taker's name, and gives their new one after it" {
  play(() => {
    (debate, rae) = (Trio().hear_both(), joined("rae"))
    debate.ann.send(Server.agreements.propose(debate.seen(), Terms {
      next_steps: [
        NextStep { text: "Pay $600 for the fence", taker: :opponent },
        NextStep { text: "Buy a hive", taker: :both },
      ],
    }))

    debate.bo.send(Server.agreements.sign(debate.seen()))
    rename(debate.bo, "The committee")
    if each(false, true) {
      kill()
      start([])
    }

    expect_agreed_steps(debate, rae, [
      "bo (now The committee): Pay $600 for the fence",
      "ann and bo (now The committee): Buy a hive",
    ])
    expect debate.tab_of(rae).texts(css(".accepted .byline"))
      == ["The committee says it back", "ann says it back"]

    rename(debate.bo, "bo")
    expect_agreed_steps(debate, rae, ["bo: Pay $600 for the fence", "ann and bo: Buy a hive"])
  })
}

test "a new name alone isn't an amendment, and the step that's signed has the old one" {
  play(() => {
    debate = Trio().hear_both()
    step = NextStep { text: "Pay $600 for the fence", taker: :opponent }
    debate.ann.send(Server.agreements.propose(debate.seen(), Terms { next_steps: [step] }))
    rename(debate.bo, "The committee")
    bo = debate.tab_of(debate.bo)
    bo.click("Amend")
    bo.click("Sign and send")
    expect bo.screen().contains("You haven't changed the draft.")
    bo.click("Cancel")
    bo.click("Sign")
    bo.click("Sign it")
    expect_agreed_steps(debate, debate.ann, ["bo (now The committee): Pay $600 for the fence"])
  })
}
