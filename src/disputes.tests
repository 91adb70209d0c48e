import test_tabs { css }
import server/scenarios { kill, wait }
import ./account { joined, signed_in }
import ./endings
import ./group
import ./main { play }
import ./moves
import ./people
import ./scenes { Trio, refusal }

with scenarios

test "a dispute takes three different people" {
  play(() => {
    trio = Trio()
    start = Server.disputes.start(trio.new_dispute())
    expect refusal(trio.ann, start) == ""
    expect refusal(trio.bo, start) == "Choose someone else for the other side."
    expect refusal(trio.mo, start) == "The moderator can't be one of the two sides."

    twice = Server.disputes.start(NewDispute { ..trio.new_dispute(), moderator_id: trio.bo_id })
    expect refusal(trio.ann, twice) == "The moderator can't be one of the two sides."
  })
}

test "someone who is unknown, disabled or only invited can't be given a part" {
  play(() => {
    (trio, admin) = (Trio(), signed_in("admin"))
    (_, disabled_id) = people.invited("di")
    admin.send(Server.people.set_disabled(disabled_id, true))
    admin.send(Server.people.invite("ed", "ed@example.com", :member))

    expect trio.ann.send(Server.group.candidates()).map(it => it.name)
      == ["Admin", "ann", "bo", "mo"]
    for id in ["nobody", disabled_id, people.id_of(admin, "ed")] {
      for new_dispute in [
        NewDispute { ..trio.new_dispute(), opponent_id: id },
        NewDispute { ..trio.new_dispute(), moderator_id: id },
      ] {
        expect refusal(trio.ann, Server.disputes.start(new_dispute))
          == "That person isn't an active member of the group."
      }
    }
  })
}

test "a member can have five unanswered invitations, whatever they've been sent" {
  play(() => {
    trio = Trio()
    _ = trio.bo.send(Server.disputes.start(NewDispute {
      ..trio.new_dispute(),
      opponent_id: trio.ann_id,
    }))

    first = trio.invite()
    for _ in 0..4 { _ = trio.invite() }

    sixth = Server.disputes.start(trio.new_dispute())
    expect refusal(trio.ann, sixth).contains("five invitations")
    trio.bo.send(Server.moves.take_side(first.seen(), "No"))
    expect refusal(trio.ann, sixth) == ""
  })
}

test "withdrawing invitations doesn't let a member send them without end" {
  play(() => {
    trio = Trio()
    for _ in 0..20 {
      trio.ann.send(Server.endings.end(trio.invite().seen(), :withdrawn))
    }

    expect refusal(trio.ann, Server.disputes.start(trio.new_dispute()))
      == "You've started 20 disputes in the last day. Try again tomorrow."
  })
}

test "a member starts 20 disputes in any 24 hours, whatever becomes of them" {
  play(() => {
    (trio, fate) = (Trio(), each(0..4))
    for number in 0..20 {
      seen = trio.invite().seen()
      (client, answer) = [
        (trio.ann, Server.endings.end(seen, :withdrawn)),
        (trio.bo, Server.endings.end(seen, :declined)),
        (trio.mo, Server.endings.end(seen, :closed)),
        (trio.bo, Server.moves.take_side(seen, "No")),
      ][fate]
      client.send(answer)
      if number == 0 { wait(23h) }
    }

    kill()
    scenarios.start([])
    another = Server.disputes.start(trio.new_dispute())
    wait(55m)
    expect refusal(trio.ann, another).contains("20 disputes")

    // Being invited, or named as the moderator, doesn't count.
    for (client, moderator_id) in [(trio.bo, trio.mo_id), (trio.mo, trio.bo_id)] {
      new_dispute = NewDispute { ..trio.new_dispute(), opponent_id: trio.ann_id, moderator_id }
      expect refusal(client, Server.disputes.start(new_dispute)) == ""
    }

    expect refusal(signed_in("admin"), another) == ""

    // Only her first is then a day old.
    wait(10m)
    expect refusal(trio.ann, another) == ""
    expect refusal(trio.ann, another).contains("20 disputes")
  })
}

test "a member starts a dispute from the page, after mending a mistake" with test_tabs {
  play(() => {
    tab = Trio().ann.open_tab("/")
    tab.click("Start a dispute")
    tab.type("The question", "A pond?")
    tab.type("Your position", "Yes")
    for field in ["The other side", "A moderator you both trust"] { tab.type(field, "bo") }
    tab.click("Send the invitation")
    expect tab.is_visible("The moderator can't be one of the two sides.")

    tab.type("A moderator you both trust", "mo")
    tab.click("Send the invitation")
    expect tab.texts(css("h1")) == ["A pond?"] and tab.is_visible("Moderated by mo")
    expect tab.texts(css("#turn")) == ["Waiting for bo to take the other side"]
  })
}

test "a group of two is told that it takes three" with test_tabs {
  play(() => {
    expect joined("ann").open_tab("/start").has_text(css("main"), "takes three members")
  })
}
