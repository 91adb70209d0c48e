// What disabling an account means for the disputes in which that person has a part.
import calls { ExportCall }
import tasks
import test_tabs { css }
import server/scenarios { kill, set_disk_fault, start, wait }
import ../share/turns { Task }
import ./account { joined, signed_in }
import ./endings
import ./main { play }
import ./moderators
import ./moves
import ./people { invited }
import ./scenes { Debate, Trio, refusal }
import ./transcript

with scenarios

fn disable(id: Str) -> ExportCall<()> { Server.people.set_disabled(id, true) }
fn enable(id: Str) -> ExportCall<()> { Server.people.set_disabled(id, false) }

// ## Who may disable a moderator

const hands_off = "You can't disable the moderator of a dispute that you have a side in. Ask other staff, or withdraw first."

test "an admin can't disable the moderator who is to rule on her, until she withdraws"
    with test_tabs {
  play(() => {
    trio = Trio()
    signed_in("admin").send(Server.people.set_role(trio.ann_id, :admin))
    debate = trio.begin()
    debate.agree_on("You like bees.")
    trio.bo.send(Server.moves.rebut(debate.seen(), "They sting."))
    for _ in 0..3 {
      trio.ann.send(Server.moves.summarize(debate.seen(), "You hate bees."))
      trio.bo.send(Server.moves.send_back(debate.seen(), "I don't."))
    }

    tab = trio.ann.open_tab("/people")
    tab.click("Disable mo@example.com")
    expect tab.screen().contains(hands_off)
    trio.mo.send(Server.moves.rule(debate.seen(), :unfair, "He never said that."))

    trio.ann.send(Server.endings.end(debate.seen(), :withdrawn))
    tab.click("Disable mo@example.com")
    expect tab.is_visible("Enable mo@example.com")
  })
}

test "an opponent is held back once he takes the side, from whoever then moderates" {
  play(() => {
    (trio, (_, cy_id)) = (Trio(), invited("cy"))
    signed_in("admin").send(Server.people.set_role(trio.bo_id, :staff))
    var debate = trio.invite()
    trio.bo.send(disable(trio.mo_id))
    trio.bo.send(enable(trio.mo_id))
    debate.mo = signed_in("mo")

    trio.bo.send(Server.moves.take_side(debate.seen(), "No"))
    expect refusal(trio.bo, disable(trio.mo_id)) == hands_off

    debate.mo.send(Server.moderators.hand_over(debate.seen(), cy_id))
    expect refusal(trio.bo, disable(trio.mo_id)) == ""
    expect refusal(trio.bo, disable(cy_id)) == hands_off
  })
}

test "an opener is held back from the start, and until the last of her disputes ends" {
  play(() => {
    trio = Trio()
    signed_in("admin").send(Server.people.set_role(trio.ann_id, :staff))
    for debate in [trio.begin(), trio.invite()] {
      expect refusal(trio.ann, disable(trio.mo_id)) == hands_off
      trio.mo.send(Server.endings.end(debate.seen(), :closed))
    }

    expect refusal(trio.ann, disable(trio.mo_id)) == ""
  })
}

test "staff who have no side can disable a moderator, and a side can enable them" {
  play(() => {
    (trio, (sam, _)) = (Trio(), invited("sam", :staff))
    signed_in("admin").send(Server.people.set_role(trio.ann_id, :staff))
    _ = trio.begin()
    sam.send(disable(trio.mo_id))
    expect trio.mo.send(Server.account.my_name()) fails e and e.kind is :signed_out
    trio.ann.send(enable(trio.mo_id))
    expect signed_in("mo").send(Server.account.my_name()) == "mo"
  })
}

test "of a handover to someone and a side's disabling them, sent at once, exactly one counts" {
  handover_delay = each(0ms, 2ms, 4ms)
  play(() => {
    (trio, (_, cy_id)) = (Trio(), invited("cy"))
    signed_in("admin").send(Server.people.set_role(trio.ann_id, :staff))
    tries = [
      (handover_delay, trio.mo, Server.moderators.hand_over(trio.begin().seen(), cy_id)),
      (2ms, trio.ann, disable(cy_id)),
    ]
    statuses = simulate(only: [], () => tasks.map_index(2, i => {
      (delay, client, call) = tries[i]
      wait(delay)
      client.post_call(call).status()
    }))

    expect statuses == [200, 403] or statuses == [400, 200]
  })
}

// ## Waiting on someone who is disabled

const name_another = "Staff who have no side can name another moderator."
const close_or_withdraw = "The moderator can close this dispute, or the other side can withdraw."

test "a dispute that waits on a disabled moderator says so, until it has another" with test_tabs {
  play(() => {
    (trio, (sam, _), (_, cy_id), rae) =
      (Trio(), invited("sam", :staff), invited("cy"), joined("rae"))
    debate = trio.begin()
    debate.return_summaries(3)
    (seen, list, tab) = (debate.seen(), rae.open_tab("/"), debate.tab_of(rae))
    sam.send(disable(trio.mo_id))
    wait(1s)
    stalled = "Waiting for mo to rule on the summary · mo's account is disabled"
    expect list.texts(css(".status")) == [stalled]
    expect tab.texts(css(".status")) == [stalled] and tab.is_visible(name_another)
    expect refusal(trio.ann, Server.moves.accept(seen))
      == "You can't do that now. We're waiting for mo to rule on the summary. mo's account is disabled."

    sam.send(Server.moderators.hand_over(seen, cy_id))
    wait(1s)
    for shown in [list, tab] {
      expect shown.texts(css(".status")) == ["Waiting for cy to rule on the summary"]
      expect not shown.screen().contains("disabled") and not shown.is_visible(name_another)
    }
  })
}

test "a side can disable the other, whose turn is still there when he's enabled" with test_tabs {
  play(() => {
    trio = Trio()
    signed_in("admin").send(Server.people.set_role(trio.ann_id, :staff))
    debate = trio.begin()
    (before, seen, tab) = (debate.transcript(), debate.seen(), debate.tab_of(joined("rae")))
    trio.ann.send(disable(trio.bo_id))
    wait(1s)
    expect tab.screen().contains("bo's account is disabled") and tab.is_visible(close_or_withdraw)

    trio.ann.send(enable(trio.bo_id))
    wait(1s)
    expect not tab.screen().contains("disabled") and not tab.is_visible(close_or_withdraw)
    expect debate.transcript() == before
    signed_in("bo").send(Server.moves.summarize(seen, "You like bees."))
  })
}

test "a disabled moderator is marked on another's turn, until the dispute ends" with test_tabs {
  play(() => {
    (trio, (sam, _), rae) = (Trio(), invited("sam", :staff), joined("rae"))
    debate = trio.begin()
    seen = debate.seen()
    sam.send(disable(trio.mo_id))
    expect debate.tab_of(rae).texts(css("#moderator .badge")) == ["Account disabled"]
    expect rae.open_tab("/").texts(css(".status")) == ["Waiting for bo to say the point back"]

    trio.ann.send(Server.endings.end(seen, :withdrawn))
    expect not debate.tab_of(rae).screen().contains("disabled")
  })
}

// Returns a dispute that waits for this task, and the name of the person whose task it is.
fn awaiting(trio: Trio, task: Task) -> (Debate, Text) {
  debate = match task {
    :take_side | :open => trio.invite()
    :answer_draft | :write_draft => trio.hear_both()
    else => trio.begin()
  }

  match task {
    :take_side | :summarize => {}
    :open => trio.bo.send(Server.moves.take_side(debate.seen(), "No"))
    :check => debate.summarize("You like bees.")
    :rule => debate.return_summaries(3)
    :rebut => debate.agree_on("You like bees.")
    :answer_draft => debate.propose("Two hives")
    :write_draft => debate.ask_for_draft()
  }

  (
    debate,
    match task {
      :open | :check => "ann"
      :rule | :write_draft => "mo"
      else => "bo"
    },
  )
}

test "at every turn, the screens say just who is disabled, across restarts, and then go back"
    with test_tabs {
  set_time_limit(2m)
  task = Task.all[each(0..Task.all.size)]
  play(() => {
    (trio, admin, rae) = (Trio(), signed_in("admin"), joined("rae"))
    (debate, awaited) = awaiting(trio, task)
    before = rae.send(Server.transcript.read(debate.id))
    for (name, id) in [("ann", trio.ann_id), ("bo", trio.bo_id), ("mo", trio.mo_id)] {
      admin.send(disable(id))
      while_disabled = rae.send(Server.transcript.read(debate.id))
      kill()
      start([])
      expect rae.send(Server.transcript.read(debate.id)) == while_disabled

      var status: Text = "Waiting for {awaited} to {task.phrase}"
      if name == awaited { status += " · {name}'s account is disabled" }
      tab = rae.open_tab("/")
      expect tab.texts(css(".status")) == [status]
      tab.visit("/disputes/{debate.id}")
      expect tab.texts(css(".status, #turn h2")) == [status, status]
      expect tab.is_visible(name_another) == (name == awaited and name == "mo")
      expect tab.is_visible(close_or_withdraw) == (name == awaited and name != "mo")
      expect tab.is_visible("Account disabled") == (name == "mo")
      tab.close()

      admin.send(enable(id))
      expect rae.send(Server.transcript.read(debate.id)) == before
    }
  })
}

test "a server that starts on a full disk still says who is disabled" {
  play(() => {
    (trio, admin) = (Trio(), signed_in("admin"))
    debate = trio.begin()
    admin.send(disable(trio.bo_id))
    kill()
    set_disk_fault(:full)
    start([])
    expect debate.transcript().overview.status is :waiting("bo", :summarize, true)
  })
}

test "a dispute agrees with the account after a disabling that met a failing disk" {
  play(() => {
    (trio, admin) = (Trio(), signed_in("admin"))
    debate = trio.begin()
    set_disk_fault(each(:full, :error))
    _ = admin.post_call(disable(trio.bo_id))
    set_disk_fault(:ok)
    wait(1m)

    is_disabled = admin.send(Server.people.list()).any(person => person.is_disabled)
    expect debate.transcript().overview.status == :waiting("bo", :summarize, is_disabled)
  })
}
