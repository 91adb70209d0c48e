import server/scenarios
import ./account { signed_in }
import ./main { play }
import ./people
import ./scenes { Trio, refusal }

with scenarios

test "a dispute takes three different people" {
  play(() => {
    trio = Trio()
    start = Server.disputes.start(trio.proposal())
    expect refusal(trio.ann, start) == ""
    expect refusal(trio.bo, start) == "Choose someone else for the other side."
    expect refusal(trio.mo, start) == "The moderator can't be one of the two sides."

    twice = Server.disputes.start(Proposal { ..trio.proposal(), moderator_id: trio.bo_id })
    expect refusal(trio.ann, twice) == "The moderator can't be one of the two sides."
  })
}

test "someone who is unknown, disabled or only invited can't be given a part" {
  play(() => {
    (trio, admin) = (Trio(), signed_in("admin"))
    (_, disabled_id) = people.invited("di")
    admin.send(Server.people.set_disabled(disabled_id, true))
    admin.send(Server.people.invite("ed", "ed@example.com", :member))

    for id in ["nobody", disabled_id, people.id_of(admin, "ed")] {
      for proposal in [
        Proposal { ..trio.proposal(), opponent_id: id },
        Proposal { ..trio.proposal(), moderator_id: id },
      ] {
        expect refusal(trio.ann, Server.disputes.start(proposal))
          == "That person isn't an active member of the group."
      }
    }
  })
}
