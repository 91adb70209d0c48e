import server/scenarios
import ./disputes
import ./main { play }
import ./scenes { Trio, refusal }

with scenarios

test "a rebuttal is locked until the speaker accepts the summary, and then the roles swap" {
  play(() => {
    trio = Trio()
    Trio { ann, bo, .. } = trio
    id = ann.send(Server.disputes.start(trio.proposal()))
    bo.send(Server.moves.take_side(at(id, 1), "No"))
    ann.send(Server.moves.open(at(id, 2), "Bees help."))
    expect refusal(bo, Server.moves.rebut(at(id, 3), "They sting."))
      == "You can't do that now. We're waiting for you to say the point back."

    bo.send(Server.moves.summarize(at(id, 3), "You like bees."))
    expect refusal(bo, Server.moves.rebut(at(id, 4), "They sting."))
      == "You can't do that now. We're waiting for ann to check the summary."

    ann.send(Server.moves.accept(at(id, 4)))
    bo.send(Server.moves.rebut(at(id, 5), "They sting."))
    expect refusal(bo, Server.moves.summarize(at(id, 6), "I'm right."))
      == "You can't do that now. We're waiting for ann to say the point back."
  })
}

fn at(dispute_id: Str, revision: Int) -> Seen<Version> { Seen.of(Version { dispute_id, revision }) }
