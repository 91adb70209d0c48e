// Drafting through the page. agreements.tests calls the server directly.
import test_tabs { BrowserTab, css }
import server/scenarios { wait }
import ../share/terms { NextStep, Terms }
import ./agreements
import ./main { play }
import ./scenes { Debate, Trio, agreeing, catch_up, is_stopped, press }

with scenarios, test_tabs

const first_line = "Line 1 under We agree"

fn sign(tab: BrowserTab) {
  tab.click("Sign")
  press(tab, "Sign it")
}

fn choices(tab: BrowserTab) -> List<Text> { tab.texts(css("#turn > .stack > .row > button")) }

fn sent_drafts(debate: Debate) -> List<Terms> {
  debate.transcript().exchanges[1].drafts.map(draft => draft.content.terms)
}

test "a proposal is amended and signed, each on their own screen" {
  play(() => {
    debate = Trio().hear_both()
    (ann, bo) = (debate.tab_of(debate.ann), debate.tab_of(debate.bo))
    ann.click("Propose an agreement")
    expect ann.screen().contains("By sending this draft, you sign it.")
    ann.click("Add a line under Next steps")
    ann.type("Line 1 under Next steps", "Ask the insurer by March")
    ann.type("Who takes step 1", "opponent")
    ann.type(first_line, "The children's safety comes first")
    ann.click("Add a line under We still differ")
    ann.type("Line 1 under We still differ", "The cost")
    ann.click("Add a line under We agree")
    ann.type("Line 2 under We agree", "Bees matter")
    press(ann, "Sign and send")
    expect ann.texts(css("#turn, #turn ~ *")) == ["Waiting for bo to answer the draft"]

    expect choices(bo) == ["Sign", "Amend", "Set aside"]
    bo.click("Amend")
    press(bo, "Sign and send")
    expect bo.screen().contains("You haven't changed the draft.")
    bo.type("Who takes step 1", "opener")
    press(bo, "Sign and send")
    expect ann.texts(css("#turn del")) == ["bo"] and ann.texts(css("#turn ins")) == ["ann"]
    ann.click("Sign")
    press(ann, "Cancel")
    expect debate.transcript().agreement is none
    sign(ann)
    expect bo.texts(css(".status")) == ["ann and bo signed an agreement"]

    proposed = Terms {
      agreed: ["The children's safety comes first", "Bees matter"],
      differing: ["The cost"],
      next_steps: [NextStep { text: "Ask the insurer by March", taker: :opponent }],
    }

    var amended = copy proposed
    amended.next_steps[0].taker = :opener
    expect sent_drafts(debate) == [proposed, amended]
  })
}

test "the third draft's reader asks the moderator, whose draft can only be signed or set aside" {
  play(() => {
    debate = Trio().hear_both()
    debate.send_three_drafts()
    (ann, bo, mo) = (debate.tab_of(debate.ann), debate.tab_of(debate.bo), debate.tab_of(debate.mo))
    expect bo.texts(css("#turn .words")) == ["One hive, behind a fence"]
    expect bo.texts(css("#turn ins")) == [", behind a fence"]
    expect choices(bo) == ["Sign", "Ask the moderator", "Set aside"]
    press(bo, "Ask the moderator")
    expect ann.texts(css("#turn")) == ["Waiting for mo to write a draft"]

    mo.click("Write a draft")
    mo.type(first_line, "One hive, for a year")
    press(mo, "Send the draft")
    for tab in [bo, ann] {
      expect choices(tab) == ["Sign", "Set aside"]
      sign(tab)
    }

    expect mo.texts(css("#agreement li")) == ["One hive, for a year"]
  })
}

test "a side is told why they can't propose" {
  play(() => {
    trio = Trio()
    (early, by_side, by_moderator) = (trio.begin(), trio.hear_both(), trio.hear_both())
    early.agree_on("You like bees.")
    bo = early.tab_of(trio.bo)
    expect bo.is_disabled("Propose an agreement")
    expect bo.is_visible("You both have to be said back first.")

    by_side.propose("Two hives")
    press(by_side.tab_of(trio.bo), "Set aside")
    by_moderator.ask_for_draft()
    press(by_moderator.tab_of(trio.mo), "Set the matter aside")
    for debate in [by_side, by_moderator] {
      ann = debate.tab_of(trio.ann)
      expect ann.is_visible("Post your rebuttal") and ann.is_disabled("Propose an agreement")
      expect ann.is_visible("Nobody can propose again until another summary is accepted.")
    }
  })
}

test "the form stops a line that's blank or too long, no lines, a step for nobody or eleven lines" {
  play(() => {
    debate = Trio().hear_both()
    ann = debate.tab_of(debate.ann)
    ann.click("Propose an agreement")
    for text in [" ".repeat(3), "é".repeat(301)] {
      ann.type(first_line, text)
      press(ann, "Sign and send")
      expect ann.is_visible("Write a line of up to 300 characters, or remove it.")
    }

    ann.click("Remove line 1 under We agree")
    press(ann, "Sign and send")
    expect ann.screen().contains("A draft has one to ten lines.")

    ann.click("Add a line under Next steps")
    ann.type("Line 1 under Next steps", "Ask")
    press(ann, "Sign and send")
    expect ann.attribute("Who takes step 1", "aria-invalid") == "true"
    expect sent_drafts(debate).is_empty()

    for _ in 0..9 { ann.click("Add a line under We agree") }
    expect ann.is_visible("10 of 10 lines used") and ann.is_disabled("Add a line under Next steps")
  })
}

test "a half-written draft outlasts a reload, and canceling it brings back the rebuttal" {
  play(() => {
    debate = Trio().hear_both()
    ann = debate.tab_of(debate.ann)
    ann.type("Your rebuttal", "A hedge would")
    ann.click("Propose an agreement")
    ann.type(first_line, "Half a thought")
    catch_up()
    ann.reload()
    ann.click("Propose an agreement")
    expect ann.value(first_line) == "Half a thought"
    ann.click("Cancel")
    expect ann.value("Your rebuttal") == "A hedge would"
    expect not ann.screen().contains("Half a thought")
  })
}

test "a signature is stopped if another draft has slipped in under it" {
  play(() => {
    debate = Trio().hear_both()
    debate.propose("Two hives")
    laptop = debate.tab_of(debate.bo)
    is_already_asked = each(false, true)
    if is_already_asked { laptop.click("Sign") }
    laptop.hide()
    debate.bo.send(Server.agreements.amend(debate.seen(), agreeing("One hive")))
    debate.ann.send(Server.agreements.amend(debate.seen(), agreeing("Nine hives")))
    laptop.show()
    catch_up()
    expect not laptop.is_visible("Sign it")  // The question goes with its draft.
    sign(laptop)
    expect is_stopped(laptop)
    expect debate.transcript().agreement is none
  })
}

test "a draft is sent once, whatever the network does" {
  play(() => {
    debate = Trio().hear_both()
    ann = debate.tab_of(debate.ann)
    ann.click("Propose an agreement")
    ann.type(first_line, "Two hives")
    catch_up()
    ann.set_network(each(:lost_request(1), :lost_reply(1), :repeat(5s)))
    ann.click("Sign and send")
    wait(45s)
    expect sent_drafts(debate) == [agreeing("Two hives")]
    expect ann.screen().split_text("Two hives").list().size == 2
    expect not ann.has_text(css("body"), "You can't do that now")
  })
}
