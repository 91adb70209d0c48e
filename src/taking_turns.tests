// Taking turns through the page. moves.tests calls the server directly.
import test_tabs { BrowserTab, css }
import server/scenarios { kill, start, wait }
import ./account { joined }
import ./main { play }
import ./scenes { Trio, catch_up, is_stopped, press, write }
import ./moves

with scenarios, test_tabs

test "two people go from an invitation to a rebuttal, each on their own screen" {
  play(() => {
    debate = Trio().invite()
    (ann, bo) = (debate.tab_of(debate.ann), debate.tab_of(debate.bo))
    write(bo, "Your position", "No", "Take the other side")
    write(ann, "Your point", "Bees help.", "Post your point")
    write(bo, "Your summary", "You like honey.", "Send summary")
    expect bo.texts(css("#turn")) == ["Waiting for ann to check the summary"]

    ann.click("Not quite")
    write(ann, "Your correction", "It's about fruit.", "Return summary")
    expect bo.value("Your summary") == "You like honey." and not bo.is_visible("Post your rebuttal")
    write(bo, "Your summary", "You want fruit.", "Send summary")
    expect ann.texts(css("#turn blockquote")) == ["You want fruit."]
    press(ann, "Yes, that's my point")

    write(bo, "Your rebuttal", "They sting.", "Post your rebuttal")
    expect ann.texts(css("#turn h2")) == ["Your turn to say the point back"]
    expect ann.value("Your summary") == ""
  })
}

test "after the third return, the moderator asks for another try and then rules it fair" {
  play(() => {
    debate = Trio().begin()
    debate.return_summaries(2)
    debate.summarize("Try 3")
    (ann, mo) = (debate.tab_of(debate.ann), debate.tab_of(debate.mo))
    ann.click("Not quite")
    expect ann.has_text(css("#turn"), "This is your third return")
    write(ann, "Your correction", "Still no.", "Return summary")

    write(mo, "Your reason", "Mention the harvest.", "Ask for another try")
    debate.summarize("Try 4")
    catch_up()
    expect ann.texts(css("#turn")) == ["Waiting for mo to rule on the summary"]
    write(mo, "Your reason", "That has it.", "Rule it fair")
    expect ann.texts(css(".accepted p")) == ["bo says it back", "Try 4", "Ruled fair by mo"]
    expect ann.texts(css(".accepted q")) == ["That has it."]
  })
}

test "only the person whose turn it is gets a form" {
  play(() => {
    debate = Trio().begin()
    for other in [debate.ann, debate.mo, joined("reader")] {
      expect debate.tab_of(other).texts(css("#turn")) == ["Waiting for bo to say the point back"]
    }
  })
}

test "a summary that's blank or too long is explained, and a draft outlasts a reload" {
  play(() => {
    debate = Trio().begin()
    bo = debate.tab_of(debate.bo)
    write(bo, "Your summary", " \u{a0}", "Send summary")
    expect bo.is_visible("Write a summary of up to 1,500 characters.")
    write(bo, "Your summary", "é".repeat(1_502), "Send summary")
    expect bo.is_visible("2 characters too long")
    expect debate.transcript().exchanges[0].steps.is_empty()

    bo.type("Your summary", "Half a thought")
    catch_up()
    bo.reload()
    expect bo.value("Your summary") == "Half a thought"
  })
}

test "a look at the summaries folds the form away, and keeps what was typed" {
  play(() => {
    debate = Trio().begin()
    bo = debate.tab_of(debate.bo)
    write(bo, "Your summary", "Half a thought", "Accepted summaries")
    expect not bo.is_visible("Send summary")
    bo.click("Take your turn")
    expect bo.value("Your summary") == "Half a thought"
  })
}

test "a summary is posted once, whatever the network does" {
  play(() => {
    debate = Trio().begin()
    bo = debate.tab_of(debate.bo)
    bo.set_network(each(:lost_request(1), :lost_reply(1), :repeat(5s)))
    write(bo, "Your summary", "You like bees.", "Send summary")
    wait(45s)
    expect bo.texts(css(".steps .words")) == ["You like bees."]
    expect not bo.has_text(css("body"), "You can't do that now")
  })
}

test "a press is stopped once if another summary has slipped in under it" {
  play(() => {
    debate = Trio().begin()
    debate.summarize("You want fruit.")
    laptop = debate.tab_of(debate.ann)
    laptop.hide()
    debate.ann.send(Server.moves.send_back(debate.seen(), "Sent from my phone."))
    debate.summarize("You want stings.")
    laptop.show()
    catch_up()
    laptop.click("Yes, that's my point")
    expect is_stopped(laptop)
    expect debate.transcript().exchanges[0].acceptance is none
  })
}

test "an open screen carries on after the server restarts" {
  play(() => {
    debate = Trio().begin()
    bo = debate.tab_of(debate.bo)
    kill()
    start([])
    write(bo, "Your summary", "You like bees.", "Send summary")
    expect bo.texts(css("#turn")) == ["Waiting for ann to check the summary"]
  })
}
