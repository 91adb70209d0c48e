// What disabling an account means for the disputes in which that person has a part.
import calls { ExportCall }
import tasks
import test_tabs
import server/scenarios { wait }
import ./account { signed_in }
import ./endings
import ./main { play }
import ./moderators
import ./moves
import ./people { invited }
import ./scenes { Trio, refusal }

with scenarios

fn disable(id: Str) -> ExportCall<()> { Server.people.set_disabled(id, true) }
fn enable(id: Str) -> ExportCall<()> { Server.people.set_disabled(id, false) }

// ## Who may disable a moderator

const hands_off = "You can't disable the moderator of a dispute that you have a side in. Ask other staff, or withdraw first."

test "an admin can't disable the moderator who is to rule on her, until she withdraws"
    with test_tabs {
  play(() => {
    trio = Trio()
    signed_in("admin").send(Server.people.set_role(trio.ann_id, :admin))
    debate = trio.begin()
    debate.agree_on("You like bees.")
    trio.bo.send(Server.moves.rebut(debate.seen(), "They sting."))
    for _ in 0..3 {
      trio.ann.send(Server.moves.summarize(debate.seen(), "You hate bees."))
      trio.bo.send(Server.moves.send_back(debate.seen(), "I don't."))
    }

    tab = trio.ann.open_tab("/people")
    tab.click("Disable mo@example.com")
    expect tab.screen().contains(hands_off)
    trio.mo.send(Server.moves.rule(debate.seen(), :unfair, "He never said that."))

    trio.ann.send(Server.endings.end(debate.seen(), :withdrawn))
    tab.click("Disable mo@example.com")
    expect tab.is_visible("Enable mo@example.com")
  })
}

test "an opponent is held back once he takes the side, from whoever then moderates" {
  play(() => {
    (trio, (_, cy_id)) = (Trio(), invited("cy"))
    signed_in("admin").send(Server.people.set_role(trio.bo_id, :staff))
    var debate = trio.invite()
    trio.bo.send(disable(trio.mo_id))
    trio.bo.send(enable(trio.mo_id))
    debate.mo = signed_in("mo")

    trio.bo.send(Server.moves.take_side(debate.seen(), "No"))
    expect refusal(trio.bo, disable(trio.mo_id)) == hands_off

    debate.mo.send(Server.moderators.hand_over(debate.seen(), cy_id))
    expect refusal(trio.bo, disable(trio.mo_id)) == ""
    expect refusal(trio.bo, disable(cy_id)) == hands_off
  })
}

test "an opener is held back from the start, and until the last of her disputes ends" {
  play(() => {
    trio = Trio()
    signed_in("admin").send(Server.people.set_role(trio.ann_id, :staff))
    for debate in [trio.begin(), trio.invite()] {
      expect refusal(trio.ann, disable(trio.mo_id)) == hands_off
      trio.mo.send(Server.endings.end(debate.seen(), :closed))
    }

    expect refusal(trio.ann, disable(trio.mo_id)) == ""
  })
}

test "staff who have no side can disable a moderator, and a side can enable them" {
  play(() => {
    (trio, (sam, _)) = (Trio(), invited("sam", :staff))
    signed_in("admin").send(Server.people.set_role(trio.ann_id, :staff))
    _ = trio.begin()
    sam.send(disable(trio.mo_id))
    expect trio.mo.send(Server.account.my_name()) fails e and e.kind is :signed_out
    trio.ann.send(enable(trio.mo_id))
    expect signed_in("mo").send(Server.account.my_name()) == "mo"
  })
}

test "of a handover to someone and a side's disabling them, sent at once, exactly one counts" {
  handover_delay = each(0ms, 2ms, 4ms)
  play(() => {
    (trio, (_, cy_id)) = (Trio(), invited("cy"))
    signed_in("admin").send(Server.people.set_role(trio.ann_id, :staff))
    tries = [
      (handover_delay, trio.mo, Server.moderators.hand_over(trio.begin().seen(), cy_id)),
      (2ms, trio.ann, disable(cy_id)),
    ]
    statuses = simulate(only: [], () => tasks.map_index(2, i => {
      (delay, client, call) = tries[i]
      wait(delay)
      client.post_call(call).status()
    }))

    expect statuses == [200, 403] or statuses == [400, 200]
  })
}
