// A verdict is stopped once if the summary is fixed while it's on its judge's screen.
import test_server { NetworkMode }
import test_tabs { BrowserTab, css }
import server/scenarios { TestClient, wait }
import ../share/posts { Act }
import ../share/words { Summary }
import ./main { play }
import ./moves
import ./notes
import ./scenes { Debate, Trio, catch_up, is_stopped }

with scenarios, test_tabs

const accept = "Yes, that's my point"

test "a summary that's fixed while its speaker is saving notes isn't accepted at the first press" {
  play(() => {
    debate = Trio().begin()
    debate.summarize("You like bees.")
    ann = debate.tab_of(debate.ann)
    ann.type("Your notes", "Nearly there")
    ann.set_network(:late_request(1s))
    ann.click("Save notes")
    _ = debate.bo.send(debate.summary_fix(1, "You like bees.", "You hate children."))
    catch_up()
    ann.click(accept)
    expect debate.transcript().exchanges[0].acceptance is none and is_stopped(ann)
    expect debate.ann.send(Server.notes.mine(debate.id)) == "Nearly there"

    ann.click(accept)
    expect debate.transcript().exchanges[0].acceptance?.summary == "You hate children."
  })
}

// ## Every verdict, whatever its screen is doing

table Verdict    | button: Str           | field: Str?       | act: Act {
  accepting      | accept                | none              | :accepted
  returning      | "Return summary"      | "Your correction" | :returned("Because.")
  finding_fair   | "Rule it fair"        | "Your reason"     | :ruled_fair("Because.")
  finding_unfair | "Ask for another try" | "Your reason"     | :ruled_unfair("Because.")
}

// The judge has "You like bees." on their screen, and only has to press the verdict's button.
data Hearing { debate: Debate, judge: TestClient, tab: BrowserTab, verdict: Verdict, place: Int }

fn Hearing.new(verdict: Verdict) -> Hearing {
  debate = Trio().begin()
  is_ruling = verdict is :finding_fair | :finding_unfair
  if is_ruling {
    debate.return_summaries(3)
    debate.mo.send(Server.moves.rule(debate.seen(), :unfair, "Try again."))
  }

  debate.summarize("You like bees.")
  judge = if is_ruling { debate.mo } else { debate.ann }
  tab = debate.tab_of(judge)
  if verdict is :returning { tab.click("Not quite") }
  if verdict.field is some(field) { tab.type(field, "Because.") }
  Hearing { debate, judge, tab, verdict, place: if is_ruling { 8 } else { 1 } }
}

fn Hearing.fix(self, was: Summary = "You like bees.", wording: Summary = "You hate children.") {
  _ = @debate.bo.send(@debate.summary_fix(@place, was, wording))
}

fn Hearing.verdicts(self) -> List<Act> {
  @debate.transcript().exchanges[0].steps[@place..].map(step => step.act)
}

fn Hearing.expect_stop(self) {
  @tab.click(@verdict.button)
  expect @verdicts().is_empty() and is_stopped(@tab)
  if @verdict.field is some(field) { expect @tab.value(field) == "Because." }
  catch_up()
}

fn Hearing.expect_verdict(self) {
  @tab.click(@verdict.button)
  expect @verdicts() == [@verdict.act]
}

test "a fix stops one verdict, whatever becomes of a save that's under way" {
  set_time_limit(2m)
  play(() => {
    hearing = Hearing(each(Verdict.all))
    (tab, is_fixed) = (hearing.tab, each(true, false))
    (network, time) = each(
      (NetworkMode.late_request(1s), 2s),
      (NetworkMode.late_reply(1s), 2s),
      (NetworkMode.lost_request(1), 2s),
      (NetworkMode.lost_reply(1), 2s),
      (NetworkMode.offline, 15s),
    )
    tab.type("Your notes", "Nearly there")
    tab.set_network(network)
    tab.click("Save notes")
    if is_fixed { hearing.fix() }
    wait(time)
    tab.set_network(:ok)
    if is_fixed { hearing.expect_stop() }
    hearing.expect_verdict()
    wait(15s)
    expect hearing.judge.send(Server.notes.mine(hearing.debate.id)) == "Nearly there"
  })
}

type Diversion = nothing | hidden | among_summaries | saving_afterwards | reloading | elsewhere

test "a fix stops one verdict, wherever the judge's attention is" {
  set_time_limit(2m)
  play(() => {
    hearing = Hearing(each(Verdict.accepting, :finding_fair))
    (tab, diversion) = (hearing.tab, each(Diversion.all))
    match diversion {
      :hidden => tab.hide()
      :among_summaries => tab.click("Accepted summaries")
      :elsewhere => tab.click("Listeners")
      else => {}
    }

    hearing.fix()
    catch_up()
    match diversion {
      :hidden => tab.show()
      :among_summaries => tab.click("Take your turn")
      :saving_afterwards => {
        tab.type("Your notes", "Nearly there")
        tab.click("Save notes")
      }
      :reloading => tab.reload()
      :elsewhere => tab.back()
      else => {}
    }

    catch_up()
    hearing.expect_stop()
    expect tab.texts(css("#turn blockquote")) == ["You hate children."]
    hearing.expect_verdict()
  })
}

test "a warning covers the fixes before it, and none that follows" {
  play(() => {
    hearing = Hearing(each(Verdict.accepting, :finding_fair))
    if each(false, true) { hearing.tab.set_network(:offline) }
    hearing.fix()
    hearing.fix("You hate children.", "You like bees.")
    catch_up()
    hearing.tab.set_network(:ok)
    hearing.expect_stop()
    hearing.fix()
    catch_up()
    hearing.expect_stop()
    hearing.expect_verdict()
  })
}

test "a fix that overtakes a verdict stops just that one" {
  play(() => {
    hearing = Hearing(each(Verdict.accepting, :finding_fair))
    hearing.tab.set_network(each(:late_request(1s), :lost_request(1)))
    hearing.tab.click(hearing.verdict.button)
    hearing.fix()
    wait(5s)
    expect hearing.verdicts().is_empty() and is_stopped(hearing.tab)
    hearing.expect_verdict()
  })
}

test "a double click doesn't get past the warning" {
  play(() => {
    hearing = Hearing(each(Verdict.all))
    hearing.fix()
    catch_up()
    expect hearing.tab.texts(css("#turn blockquote")) == ["You hate children."]
    hearing.tab.double_click(hearing.verdict.button)
    expect hearing.verdicts().is_empty() and is_stopped(hearing.tab)
  })
}

test "a verdict that never reached the server is no warning of a fix" {
  play(() => {
    hearing = Hearing(:accepting)
    hearing.tab.set_network(:offline)
    hearing.tab.click(accept)
    hearing.fix()
    wait(1m)
    hearing.tab.set_network(:ok)
    wait(1m)
    hearing.expect_stop()
    hearing.expect_verdict()
  })
}

test "a moderator is asked about a third summary as it was fixed before its return" {
  play(() => {
    debate = Trio().begin()
    debate.return_summaries(2)
    debate.summarize("You want hivs.")
    mo = debate.tab_of(debate.mo)
    _ = debate.bo.send(debate.summary_fix(5, "You want hivs.", "You want hives."))
    debate.ann.send(Server.moves.send_back(debate.seen(), "No."))
    catch_up()
    expect mo.texts(css("#turn blockquote")) == ["You want hives."]
    mo.type("Your reason", "That has it.")
    mo.click("Rule it fair")
    expect debate.transcript().exchanges[0].acceptance?.summary == "You want hives."
  })
}
