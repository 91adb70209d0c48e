import test_tabs { css }
import server/scenarios
import ./account { signed_in }
import ./endings
import ./lists
import ./main { play }
import ./overview { Status }
import ./people { invited }
import ./scenes { Trio, race, refusal }
import ./transcript
import ./moves

with scenarios

test "a moderator hands over a ruling, which then waits on the new one alone" with test_tabs {
  play(() => {
    (debate, (di, _)) = (Trio().begin(), invited("di"))
    debate.return_summaries(3)
    tab = debate.tab_of(debate.mo)
    tab.click("Hand over")
    tab.type("New moderator", "di")
    tab.click(css("[role=option]"))
    tab.click("Make them moderator")
    expect tab.texts(css(".handover")) == ["mo passed this from mo to di"]
    expect tab.texts(css("#turn")) == ["Waiting for di to rule on the summary"]
    expect debate.mo.send(Server.lists.my_turns()).is_empty()
    expect di.send(Server.lists.my_turns()).size == 1

    ruling = Server.moves.rule(debate.seen(), :fair, "Close enough.")
    expect refusal(debate.mo, ruling).contains("waiting for di")
    expect refusal(di, ruling) == ""
  })
}

test "staff can replace a moderator, but a reader can't, and nor can a side who is staff"
    with test_tabs {
  play(() => {
    (trio, admin, (di, di_id)) = (Trio(), signed_in("admin"), invited("di"))
    debate = trio.begin()
    admin.send(Server.people.set_role(trio.ann_id, :admin))
    handing_over = Server.moderators.hand_over(debate.seen(), di_id)
    for other in [trio.ann, trio.bo, di] {
      expect not other.send(Server.transcript.read(debate.id)).may_hand_over
      expect refusal(other, handing_over).starts_with("Only the moderator")
    }

    expect refusal(admin, handing_over) == ""
    expect debate.tab_of(trio.bo).texts(css(".handover")) == ["Admin passed this from mo to di"]
  })
}

test "the new moderator is an active outsider, and the dispute is still under way" {
  play(() => {
    (trio, (_, di_id)) = (Trio(), invited("di"))
    debate = trio.begin()
    for id in [trio.ann_id, trio.bo_id, trio.mo_id] {
      expect refusal(trio.mo, Server.moderators.hand_over(debate.seen(), id)).contains("no part")
    }

    expect refusal(trio.mo, Server.moderators.hand_over(debate.seen(), "nobody")).contains("active")
    trio.ann.send(Server.endings.end(debate.seen(), :withdrawn))
    expect refusal(trio.mo, Server.moderators.hand_over(debate.seen(), di_id)).contains("has ended")
  })
}

test "of a ruling and two handovers that are sent at once, exactly one counts" {
  play(() => {
    (debate, (_, di_id), (_, ed_id)) = (Trio().begin(), invited("di"), invited("ed"))
    debate.return_summaries(3)
    seen = debate.seen()
    winner = race([
      (debate.mo, Server.moves.rule(seen, :fair, "Close enough.")),
      (debate.mo, Server.moderators.hand_over(seen, di_id)),
      (signed_in("admin"), Server.moderators.hand_over(seen, ed_id)),
    ])
    statuses: List<Status> = [
      :waiting("bo", :rebut, false), :waiting("di", :rule, false), :waiting("ed", :rule, false),
    ]
    shown = debate.transcript()
    expect shown.overview.status == statuses[winner]
    expect shown.handovers.size == if winner == 0 { 0 } else { 1 }
  })
}
