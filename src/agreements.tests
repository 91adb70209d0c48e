import json
import server/scenarios { checkpoint, kill, last_as_reply, start, wait }
import ../share/words { Line }
import ./account { joined, signed_in }
import ./endings
import ./main { play }
import ./records
import ./scenes { Debate, Trio, agreeing, refusal }

with scenarios

const too_soon = "You both have to be said back first."
const not_again = "Nobody can propose again until another summary is accepted."

fn waiting_for(whom: Str) -> Text { "You can't do that now. We're waiting for {whom}." }

test "a side can propose in place of a rebuttal, once both have been said back" {
  play(() => {
    (debate, rae, hives) = (Trio().begin(), joined("rae"), agreeing("Two hives"))
    Debate { ann, bo, mo, .. } = debate
    expect refusal(ann, Server.agreements.propose(debate.seen(), hives)) == too_soon
    debate.agree_on("You like bees.")
    expect refusal(bo, Server.agreements.propose(debate.seen(), hives)) == too_soon

    bo.send(Server.moves.rebut(debate.seen(), "They sting."))
    for _ in 0..3 {
      ann.send(Server.moves.summarize(debate.seen(), "You fear stings."))
      bo.send(Server.moves.send_back(debate.seen(), "No."))
    }

    expect refusal(ann, Server.agreements.propose(debate.seen(), hives)) == too_soon
    mo.send(Server.moves.rule(debate.seen(), :fair, "Close enough."))
    for other in [bo, mo, rae] {
      expect refusal(other, Server.agreements.propose(debate.seen(), hives))
        == waiting_for("ann to answer the point")
    }

    debate.propose("Two hives")
    expect debate.transcript().overview.status == :waiting("bo", :answer_draft, false)
  })
}

test "only the other side's signature makes an agreement, and the listeners' table stays" {
  play(() => {
    (debate, admin) = (Trio().hear_both(), signed_in("admin"))
    Debate { ann, bo, mo, .. } = debate
    listeners = mo.send(Server.records.all())
    debate.propose("Two hives")
    (seen, not_now) = (debate.seen(), waiting_for("bo to answer the draft"))
    for other in [ann, mo, admin] {
      expect refusal(other, Server.agreements.sign(seen)) == not_now
    }

    expect refusal(ann, Server.moves.rebut(seen, "And another thing.")) == not_now
    for anyone in [ann, bo, mo, admin] {
      expect refusal(anyone, Server.endings.end(seen, :agreed))
        == "An agreement takes a draft that both sides have signed."
    }

    bo.send(Server.agreements.sign(seen))
    expect debate.transcript().overview.status == :ended("ann and bo", :agreed)
    expect mo.send(Server.records.all()) == listeners
  })
}

test "setting aside gives the rebuttal back, and stops another proposal" {
  play(() => {
    debate = Trio().hear_both()
    debate.propose("Two hives")
    debate.bo.send(Server.agreements.set_aside(debate.seen()))
    expect debate.transcript().overview.status == :waiting("ann", :rebut, false)
    expect refusal(debate.ann, Server.agreements.propose(debate.seen(), agreeing("One hive")))
      == not_again
    debate.ann.send(Server.endings.end(debate.seen(), each(:persuaded, :still_differ)))
  })
}

// Sends what no Terms could hold, and returns the reply's status.
fn propose_json(debate: Debate, terms: Str) -> Int {
  revision = debate.seen().value.revision
  seen: Text = "\{\"dispute_id\": \"{debate.id}\", \"revision\": {revision}}"
  debate.ann.post("/_calls/agreements/propose", "\{\"seen\": {seen}, \"terms\": \{{terms}}}")
    .status()
}

fn lines_json(count: Int, text: Text) -> Text { json.encode(List.filled(count, text)) }

test "a draft has one to ten lines of up to 300 characters, and a step is a side's" {
  play(() => {
    debate = Trio().hear_both()
    step = `"next_steps": [{"text": "Ask", "taker": "both"}]`
    invalid: List<Text> = [
      `"agreed": []`,
      "\"agreed\": {lines_json(11, "Yes")}",
      "\"agreed\": {lines_json(5, "Yes")}, \"differing\": {lines_json(5, "No")}, {step}",
      `"agreed": ["Yes", "   "]`,
      "\"differing\": {lines_json(1, "é".repeat(301))}",
      `"next_steps": [{"text": " ", "taker": "both"}]`,
      `"next_steps": [{"text": "Ask"}]`,
      `"next_steps": [{"text": "Ask", "taker": "moderator"}]`,
      `"next_steps": [{"text": "Ask", "taker": "mo"}]`,
    ]
    for terms in invalid { expect propose_json(debate, terms) == 400 }
    expect propose_json(debate, step) == 200
  })
}

test "the longest draft gets one email, and can be signed after a restart" {
  play(() => {
    debate = Trio().hear_both()
    longest = Terms { agreed: List.filled_by(10, i => Line.of("{i}{"é".repeat(299)}") else never) }
    since = checkpoint()
    debate.ann.send(Server.agreements.propose(debate.seen(), longest))
    wait(9m, jumps: 9)
    expect since.outgoing_calls("MAIL").is_empty()
    wait(2m)
    email = last_as_reply(since.outgoing_calls("MAIL bo@example.com"))
    expect email.header("subject") == "It's your turn to answer the draft"

    kill()
    start([])
    debate.bo.send(Server.agreements.sign(debate.seen()))
    wait(15m)
    expect since.outgoing_calls("MAIL").size == 1
  })
}
