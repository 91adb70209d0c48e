// Which presses a change to the dispute stops, as site/src/presses.stet lays out. There are more
// verdicts in stopped_verdicts.tests, and the endings are in endings.tests.
import test_tabs { css }
import server/scenarios
import ../share/posts { Act }
import ./main { play }
import ./moderators
import ./moves
import ./people { invited }
import ./scenes { Debate, Trio, catch_up, is_stopped, press }

with scenarios, test_tabs

fn hand_over(debate: Debate, to_id: Text) {
  debate.mo.send(Server.moderators.hand_over(debate.seen(), to_id))
  catch_up()
}

fn acts_in(debate: Debate) -> List<Act> { debate.transcript().exchanges[0].steps.map(it => it.act) }

test "a handover stops a summary once, and its words stay" {
  play(() => {
    (debate, (_, cy_id)) = (Trio().begin(), invited("cy"))
    bo = debate.tab_of(debate.bo)
    bo.type("Your summary", "You like bees.")
    hand_over(debate, cy_id)
    press(bo, "Send summary")
    expect is_stopped(bo) and acts_in(debate).is_empty()
    expect bo.value("Your summary") == "You like bees."

    press(bo, "Send summary")
    expect acts_in(debate) == [:summarized("You like bees.")]
  })
}

test "a handover doesn't stop the summary of a point that has been fixed" {
  play(() => {
    (debate, (_, cy_id)) = (Trio().begin(), invited("cy"))
    bo = debate.tab_of(debate.bo)
    bo.type("Your summary", "You like bees.")
    _ = debate.ann.send(debate.point_fix("Bees would treble our harvest."))
    catch_up()
    hand_over(debate, cy_id)
    press(bo, "Send summary")
    expect acts_in(debate) == [:summarized("You like bees.")]
  })
}

test "a handover stops an acceptance once" {
  play(() => {
    (debate, (_, cy_id)) = (Trio().begin(), invited("cy"))
    debate.summarize("You like bees.")
    ann = debate.tab_of(debate.ann)
    hand_over(debate, cy_id)
    press(ann, "Yes, that's my point")
    expect is_stopped(ann) and acts_in(debate) == [:summarized("You like bees.")]

    press(ann, "Yes, that's my point")
    expect acts_in(debate) == [:summarized("You like bees."), :accepted]
  })
}

test "a handover stops a signature once" {
  play(() => {
    (debate, (_, cy_id)) = (Trio().hear_both(), invited("cy"))
    debate.propose("Two hives")
    bo = debate.tab_of(debate.bo)
    hand_over(debate, cy_id)
    bo.click("Sign")
    press(bo, "Sign it")
    expect is_stopped(bo)
    expect debate.transcript().overview.status == :waiting("bo", :answer_draft, false)

    bo.click("Sign")
    press(bo, "Sign it")
    expect debate.transcript().overview.status == :ended("ann and bo", :agreed)
  })
}

test "an acceptance stops a handover whose dialog is open, once" {
  play(() => {
    (debate, _) = (Trio().begin(), invited("cy"))
    debate.summarize("You like bees.")
    mo = debate.tab_of(debate.mo)
    mo.click("Hand over")
    debate.ann.send(Server.moves.accept(debate.seen()))
    catch_up()
    mo.type("New moderator", "cy")
    mo.click(css("[role=option]"))
    press(mo, "Make them moderator")
    expect is_stopped(mo) and debate.transcript().overview.moderator == "mo"

    press(mo, "Make them moderator")
    expect debate.transcript().overview.moderator == "cy"
  })
}

test "a fix stops an acceptance once in each tab" {
  play(() => {
    debate = Trio().begin()
    debate.summarize("You like beers.")
    (first, second) = (debate.tab_of(debate.ann), debate.tab_of(debate.ann))
    _ = debate.bo.send(debate.summary_fix(1, "You like beers.", "You like bees."))
    catch_up()
    for tab in [first, second] {
      press(tab, "Yes, that's my point")
      expect is_stopped(tab) and acts_in(debate) == [:summarized("You like bees.")]
    }

    press(second, "Yes, that's my point")
    expect acts_in(debate) == [:summarized("You like bees."), :accepted]
  })
}

test "a fix from another tab stops a fix, which keeps its words" {
  play(() => {
    debate = Trio().begin()
    (phone, laptop) = (debate.tab_of(debate.ann), debate.tab_of(debate.ann))
    for tab in [phone, laptop] { tab.click("Fix a typo") }
    phone.type("Fix your point", "From the phone")
    laptop.type("Fix your point", "From the laptop")
    press(laptop, "Save the fix")
    press(phone, "Save the fix")
    expect is_stopped(phone) and phone.value("Fix your point") == "From the phone"
    expect phone.has_text(css("body"), "This changed to “From the laptop” while you were editing.")
    expect debate.transcript().exchanges[0].point == "From the laptop"
  })
}
