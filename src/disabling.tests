// What disabling an account means for the disputes in which that person has a part.
import calls { ExportCall }
import test_tabs
import server/scenarios
import ./account { signed_in }
import ./endings
import ./main { play }
import ./moderators
import ./moves
import ./people { invited }
import ./scenes { Trio, refusal }

with scenarios

fn disable(id: Str) -> ExportCall<()> { Server.people.set_disabled(id, true) }
fn enable(id: Str) -> ExportCall<()> { Server.people.set_disabled(id, false) }

// ## Who may disable a moderator

const hands_off = "You can't disable the moderator of a dispute that you have a side in. Ask other staff, or withdraw first."

test "an admin can't disable the moderator who is to rule on her, until she withdraws"
    with test_tabs {
  play(() => {
    trio = Trio()
    signed_in("admin").send(Server.people.set_role(trio.ann_id, :admin))
    debate = trio.begin()
    debate.agree_on("You like bees.")
    trio.bo.send(Server.moves.rebut(debate.seen(), "They sting."))
    for _ in 0..3 {
      trio.ann.send(Server.moves.summarize(debate.seen(), "You hate bees."))
      trio.bo.send(Server.moves.send_back(debate.seen(), "I don't."))
    }

    tab = trio.ann.open_tab("/people")
    tab.click("Disable mo@example.com")
    expect tab.screen().contains(hands_off)
    trio.mo.send(Server.moves.rule(debate.seen(), :unfair, "He never said that."))

    trio.ann.send(Server.endings.end(debate.seen(), :withdrawn))
    tab.click("Disable mo@example.com")
    expect tab.is_visible("Enable mo@example.com")
  })
}

test "an opponent is held back once he takes the side, from whoever then moderates" {
  play(() => {
    (trio, (_, cy_id)) = (Trio(), invited("cy"))
    signed_in("admin").send(Server.people.set_role(trio.bo_id, :staff))
    var debate = trio.invite()
    trio.bo.send(disable(trio.mo_id))
    trio.bo.send(enable(trio.mo_id))
    debate.mo = signed_in("mo")

    trio.bo.send(Server.moves.take_side(debate.seen(), "No"))
    expect refusal(trio.bo, disable(trio.mo_id)) == hands_off

    debate.mo.send(Server.moderators.hand_over(debate.seen(), cy_id))
    expect refusal(trio.bo, disable(trio.mo_id)) == ""
    expect refusal(trio.bo, disable(cy_id)) == hands_off
  })
}
