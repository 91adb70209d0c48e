// The button and the form with which an author fixes a post. fixes.tests calls the server directly.
import test_tabs { BrowserTab, css }
import server/scenarios { wait }
import ./account { joined, signed_in }
import ./main { play }
import ./moderators
import ./moves
import ./people { invited }
import ./scenes { Trio, catch_up, refusal, write }

with scenarios, test_tabs

const has_had_a_reply = "You can't fix a post once it has had a reply."

fn save(tab: BrowserTab, field: Str, text: Str) { write(tab, field, text, "Save the fix") }

fn fix(tab: BrowserTab, field: Str, text: Str) {
  tab.click("Fix a typo")
  save(tab, field, text)
}

test "a point is fixed while the other side is summarizing it, and they finish and send" {
  play(() => {
    debate = Trio().invite()
    debate.bo.send(Server.moves.take_side(debate.seen(), "No"))
    debate.ann.send(Server.moves.open(debate.seen(), "Two hives cost $6000."))
    (ann, bo) = (debate.tab_of(debate.ann), debate.tab_of(debate.bo))
    rae = debate.tab_of(joined("rae"))
    bo.type("Your summary", "You think")
    wait(2m)

    ann.click("Fix a typo")
    expect ann.value("Fix your point") == "Two hives cost $6000."
      and ann.is_focused("Fix your point")
    save(ann, "Fix your point", "Two hives cost $600.")
    for tab in [ann, bo, rae] {
      expect tab.texts(css(".point > .words")) == ["Two hives cost $600."]
        and tab.is_visible("Fixed")
      tab.click("Fixed Earlier wordings")
      expect tab.texts(css(".fixed li")) == ["Two hives cost $6000."]
    }

    expect rae.is_visible("Waiting for bo to say the point back")
    expect bo.value("Your summary") == "You think"
    bo.type("Your summary", "You think they're cheap.")
    bo.click("Send summary")
    expect bo.texts(css(".steps .words")) == ["You think they're cheap."]
  })
}

test "a point can't be fixed once a summary of it has been sent, whatever follows" {
  play(() => {
    debate = Trio().begin()
    (laptop, phone) = (debate.tab_of(debate.ann), debate.tab_of(debate.ann))
    fix(laptop, "Fix your point", "Two hives cost $600.")
    phone.click("Fix a typo")
    for move in 0..4 {
      match move {
        0 => debate.summarize("You think they're dear.")
        1 => debate.ann.send(Server.moves.send_back(debate.seen(), "No."))
        2 => debate.agree_on("You think they're cheap.")
        else => debate.bo.send(Server.moves.rebut(debate.seen(), "The fence costs more."))
      }

      catch_up()
      expect not laptop.is_visible("Fix a typo")
      save(phone, "Fix your point", "Two hives and a fence cost $900.")
      expect phone.is_visible(has_had_a_reply)
    }

    expect debate.earlier_wordings(0) == ["Bees would double our harvest."]
    bo = debate.tab_of(debate.bo)
    fix(bo, "Fix your point", "A fence costs more.")
    bo.click("Fix a typo")
    debate.ann.send(Server.moves.summarize(debate.seen(), "You'd need a fence."))
    save(bo, "Fix your point", "A wall costs more.")
    expect bo.is_visible(has_had_a_reply)
    expect laptop.texts(css(".point > .words")) == ["Two hives cost $600.", "A fence costs more."]
  })
}

test "a summary can't be fixed once it has been returned or ruled on" {
  play(() => {
    debate = Trio().begin()
    bo = debate.tab_of(debate.bo)
    for attempt in 1..=4 {
      debate.summarize("You want hivs.")
      catch_up()
      fix(bo, "Fix your summary", "You want hives.")
      if attempt <= 3 {
        debate.ann.send(Server.moves.send_back(debate.seen(), "No."))
      } else {
        debate.mo.send(Server.moves.rule(debate.seen(), :unfair, "Once more."))
      }

      catch_up()
      place = debate.transcript().exchanges[0].steps.size - 1
      expect not bo.is_visible("Fix a typo")
      expect refusal(debate.bo, debate.summary_fix(place, "You want hives.", "You want honey."))
        == has_had_a_reply
      if attempt == 3 {
        debate.mo.send(Server.moves.rule(debate.seen(), :unfair, "Try again."))
      }
    }

    expect bo.texts(css(".steps > .opponent > .words")) == List.filled(4, Text("You want hives."))
  })
}

test "someone who starts a dispute is told what can be fixed" {
  play(() => {
    tab = Trio().ann.open_tab("/start")
    expect tab.is_visible(
      "The whole group can read a dispute, and nothing in it can be deleted. You can fix a point or a summary for ten minutes, until it has had a reply."
    )
    expect not tab.screen().contains("edited")
  })
}

test "only its author has a post's button, and only among everything said" {
  play(() => {
    debate = Trio().begin()
    for other in [debate.bo, debate.mo, joined("rae"), signed_in("admin")] {
      expect not debate.tab_of(other).is_visible("Fix a typo")
    }

    (ann, bo) = (debate.tab_of(debate.ann), debate.tab_of(debate.bo))
    expect ann.count(css(".fix")) == 1 and ann.count(css(".point .fix")) == 1
    ann.click("Accepted summaries")
    expect not ann.is_visible("Fix a typo")

    debate.return_summaries(1)
    debate.summarize("Try 2")
    catch_up()
    expect bo.count(css(".fix")) == 1 and bo.count(css(".steps .opponent:last-child .fix")) == 1
    expect debate.tab_of(debate.ann).count(css(".fix")) == 0
  })
}

test "after ten minutes the button goes, and a form that was left open is refused" {
  set_time_limit(2m)
  play(() => {
    debate = Trio().begin()
    (laptop, phone) = (debate.tab_of(debate.ann), debate.tab_of(debate.ann))
    wait(4m)
    fix(laptop, "Fix your point", "Second")
    wait(5m)
    fix(laptop, "Fix your point", "Third")
    phone.click("Fix a typo")
    wait(50s)
    expect laptop.is_visible("Fix a typo")
    wait(10s)
    expect not laptop.is_visible("Fix a typo")

    wait(1m)
    save(phone, "Fix your point", "Fourth")
    expect phone.is_visible("You can only fix a post for ten minutes.")
    expect phone.value("Fix your point") == "Fourth"
    phone.click("Cancel")
    expect phone.texts(css(".point > .words")) == ["Third"] and not phone.is_visible("Fix a typo")
  })
}

test "the button goes on time even if nothing is saved then" {
  play(() => {
    (debate, (_, cy_id)) = (Trio().begin(), invited("cy"))
    debate.return_summaries(3)
    debate.mo.send(Server.moves.rule(debate.seen(), :unfair, "Try again."))
    debate.summarize("So")
    bo = debate.tab_of(debate.bo)
    wait(5m)

    // The reminder is now due later than the button goes.
    debate.mo.send(Server.moderators.hand_over(debate.seen(), cy_id))
    wait(295s)
    expect bo.is_visible("Fix a typo")
    wait(10s)
    expect not bo.is_visible("Fix a typo")
  })
}

test "a point's fix has a point's limits, and has to change something" {
  play(() => {
    debate = Trio().begin()
    ann = debate.tab_of(debate.ann)
    ann.click("Fix a typo")
    ann.click("Save the fix")
    expect ann.is_visible("You haven't changed anything.")
    for wording in ["   ", "é".repeat(3_001)] {
      save(ann, "Fix your point", wording)
      expect ann.is_visible("Make your point in up to 3,000 characters.")
    }

    expect not ann.is_visible("Fixed")
    save(ann, "Fix your point", "é".repeat(3_000))
    expect ann.is_visible("Fixed") and debate.transcript().exchanges[0].point == "é".repeat(3_000)
  })
}

test "a summary's fix has a summary's limits, and has to change something" {
  play(() => {
    debate = Trio().begin()
    debate.summarize("So")
    bo = debate.tab_of(debate.bo)
    fix(bo, "Fix your summary", "So")
    expect bo.is_visible("You haven't changed anything.")
    save(bo, "Fix your summary", "é".repeat(1_501))
    expect bo.is_visible("Write a summary of up to 1,500 characters.")
      and not bo.is_visible("Fixed")
    save(bo, "Fix your summary", "é".repeat(1_500))
    expect bo.texts(css(".steps > li > .words")) == ["é".repeat(1_500)]
  })
}

test "a fix that's being typed outlasts a handover and a reload, but not Cancel" {
  play(() => {
    (trio, (cy, cy_id)) = (Trio(), invited("cy"))
    debate = trio.begin()
    ann = debate.tab_of(debate.ann)
    ann.click("Fix a typo")
    ann.type("Fix your point", "Half a fix")
    debate.mo.send(Server.moderators.hand_over(debate.seen(), cy_id))
    catch_up()
    ann.reload()
    expect ann.value("Fix your point") == "Half a fix"

    ann.click("Cancel")
    ann.click("Fix a typo")
    expect ann.value("Fix your point") == "Bees would double our harvest."
    ann.type("Fix your point", "A whole fix")
    cy.send(Server.moderators.hand_over(debate.seen(), trio.mo_id))
    catch_up()
    ann.click("Save the fix")
    expect ann.texts(css(".point > .words")) == ["A whole fix"]
  })
}

test "the summary of a rebuttal is fixed twice, across a reload and Cancel, and is marked once" {
  play(() => {
    debate = Trio().begin()
    debate.agree_on("You like bees.")
    debate.bo.send(Server.moves.rebut(debate.seen(), "They sting."))
    debate.ann.send(Server.moves.summarize(debate.seen(), "You fear stngs."))
    ann = debate.tab_of(debate.ann)
    ann.click("Fix a typo")
    ann.type("Fix your summary", "You fear sti")
    catch_up()
    ann.reload()
    expect ann.value("Fix your summary") == "You fear sti"

    ann.click("Cancel")
    ann.click("Fix a typo")
    expect ann.value("Fix your summary") == "You fear stngs."
    save(ann, "Fix your summary", "You fear stigs.")
    fix(ann, "Fix your summary", "You fear stings.")
    debate.bo.send(Server.moves.accept(debate.seen()))

    rae = debate.tab_of(joined("rae"))
    expect rae.texts(css(".accepted > .words")) == ["You like bees.", "You fear stings."]
    expect rae.texts(css(".fixed .badge")) == ["Fixed"]
    rae.click("Fixed Earlier wordings")
    expect rae.texts(css(".fixed li")) == ["You fear stngs.", "You fear stigs."]
  })
}

test "a fix is saved once, whatever the network does" {
  play(() => {
    debate = Trio().begin()
    ann = debate.tab_of(debate.ann)
    ann.set_network(each(:lost_request(1), :lost_reply(1), :repeat(5s)))
    fix(ann, "Fix your point", "Second")
    wait(45s)
    expect ann.texts(css(".point > .words")) == ["Second"] and ann.is_visible("Fix a typo")
    expect debate.earlier_wordings(0) == ["Bees would double our harvest."]
  })
}

test "the next try starts from a returned summary as it was fixed" {
  play(() => {
    debate = Trio().begin()
    debate.summarize("Try 1")
    bo = debate.tab_of(debate.bo)
    fix(bo, "Fix your summary", "Try one")
    debate.ann.send(Server.moves.send_back(debate.seen(), "No."))
    catch_up()
    expect bo.value("Your summary") == "Try one"
    bo.click("Send summary")
    expect bo.is_visible("Waiting for ann to check the summary")
  })
}

test "a fix that's overtaken by an acceptance isn't saved, and its text isn't lost" {
  play(() => {
    debate = Trio().begin()
    debate.summarize("You want beers.")
    bo = debate.tab_of(debate.bo)
    bo.click("Fix a typo")
    bo.type("Fix your summary", "You want bees.")
    debate.ann.send(Server.moves.accept(debate.seen()))
    catch_up()
    expect bo.texts(css(".accepted .words")) == ["You want beers."]
    expect not bo.is_visible("Save the fix") and not bo.is_visible("Fix a typo")
    expect bo.screen().contains("it hasn't been saved") and bo.screen().contains("You want bees.")
  })
}

test "a fix fits a small phone" {
  play(() => {
    debate = Trio().begin()
    debate.summarize("z".repeat(1_500))
    bo = debate.tab_of(debate.bo)
    bo.resize(320, 640)
    fix(bo, "Fix your summary", "You like bees.")
    bo.click("Fixed Earlier wordings")
    bo.click("Fix a typo")
    expect not bo.overflows_horizontally(css("html"))
    expect bo.bounding_box("Fix your summary").width >= 200.0
  })
}
