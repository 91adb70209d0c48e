import json
import test_tabs
import server/scenarios { checkpoint, kill, last_as_reply, start, wait }
import ../share/terms { NextStep }
import ../share/words { Line }
import ./account { joined, signed_in }
import ./endings
import ./listeners
import ./main { play }
import ./moderators
import ./people { invited }
import ./scenes { Debate, Trio, agreeing, refusal }
import ./moves

with scenarios

const too_soon = "You both have to be said back first."
const not_again = "Nobody can propose again until another summary is accepted."

fn waiting_for(whom: Str) -> Text { "You can't do that now. We're waiting for {whom}." }

test "a side can propose in place of a rebuttal, once both have been said back" {
  play(() => {
    (debate, rae, hives) = (Trio().begin(), joined("rae"), agreeing("Two hives"))
    Debate { ann, bo, mo, .. } = debate
    expect refusal(ann, Server.agreements.propose(debate.seen(), hives)) == too_soon
    debate.agree_on("You like bees.")
    expect refusal(bo, Server.agreements.propose(debate.seen(), hives)) == too_soon

    bo.send(Server.moves.rebut(debate.seen(), "They sting."))
    for _ in 0..3 {
      ann.send(Server.moves.summarize(debate.seen(), "You fear stings."))
      bo.send(Server.moves.send_back(debate.seen(), "No."))
    }

    expect refusal(ann, Server.agreements.propose(debate.seen(), hives)) == too_soon
    mo.send(Server.moves.rule(debate.seen(), :fair, "Close enough."))
    for other in [bo, mo, rae] {
      expect refusal(other, Server.agreements.propose(debate.seen(), hives))
        == waiting_for("ann to answer the point")
    }

    debate.propose("Two hives")
    expect debate.transcript().overview.status == :waiting("bo", :answer_draft, false)
  })
}

test "only the other side's signature makes an agreement, and the listeners' table stays" {
  play(() => {
    (debate, admin) = (Trio().hear_both(), signed_in("admin"))
    Debate { ann, bo, mo, .. } = debate
    figures = mo.send(Server.listeners.all())
    debate.propose("Two hives")
    (seen, not_now) = (debate.seen(), waiting_for("bo to answer the draft"))
    for other in [ann, mo, admin] {
      expect refusal(other, Server.agreements.sign(seen)) == not_now
    }

    expect refusal(ann, Server.moves.rebut(seen, "And another thing.")) == not_now
    for anyone in [ann, bo, mo, admin] {
      expect refusal(anyone, Server.endings.end(seen, :agreed))
        == "An agreement takes a draft that both sides have signed."
    }

    bo.send(Server.agreements.sign(seen))
    expect debate.transcript().overview.status == :ended("ann and bo", :agreed)
    expect mo.send(Server.listeners.all()) == figures
  })
}

test "setting aside gives the rebuttal back, and stops another proposal" {
  play(() => {
    debate = Trio().hear_both()
    debate.propose("Two hives")
    debate.bo.send(Server.agreements.set_aside(debate.seen()))
    expect debate.transcript().overview.status == :waiting("ann", :rebut, false)
    expect refusal(debate.ann, Server.agreements.propose(debate.seen(), agreeing("One hive")))
      == not_again
    debate.ann.send(Server.endings.end(debate.seen(), each(:persuaded, :still_differ)))
  })
}

// ## Amending

const unchanged = "You haven't changed the draft. Change it, or sign it as it is."
const no_amending = "Only the first two drafts can be amended."
const no_asking = "You can only ask the moderator in answer to the third draft."

test "a screen that shows an earlier draft can't sign a later one" {
  play(() => {
    debate = Trio().hear_both()
    Debate { ann, bo, .. } = debate
    debate.propose("Two hives")
    first = debate.seen()
    expect refusal(bo, Server.agreements.amend(first, agreeing("Two hives"))) == unchanged
    bo.send(Server.agreements.amend(first, agreeing("One hive")))
    expect refusal(ann, Server.agreements.ask_moderator(debate.seen())) == no_asking
    ann.send(Server.agreements.amend(debate.seen(), agreeing("One hive, behind a fence")))

    expect refusal(bo, Server.agreements.sign(first)).contains("has moved on")
    bo.send(Server.agreements.sign(debate.seen()))
    expect debate.transcript().overview.status == :ended("ann and bo", :agreed)
  })
}

test "another taker, order or heading is an amendment, and other spacing isn't" {
  play(() => {
    debate = Trio().hear_both()
    first = Terms {
      agreed: ["A hive", "A fence"],
      next_steps: [NextStep { text: "Ask", taker: :opponent }],
    }

    debate.ann.send(Server.agreements.propose(debate.seen(), first))
    respaced = Terms { ..first, agreed: [" A  hive", "A\u{a0}fence\n"] }
    expect refusal(debate.bo, Server.agreements.amend(debate.seen(), respaced)) == unchanged

    second = each(
      Terms { ..first, next_steps: [NextStep { text: "Ask", taker: :both }] },
      Terms { ..first, agreed: ["A fence", "A hive"] },
      Terms { ..first, agreed: ["A hive"], differing: ["A fence"] },
      Terms { ..first, differing: ["The cost"] },
    )
    debate.bo.send(Server.agreements.amend(debate.seen(), second))
    debate.ann.send(Server.agreements.amend(debate.seen(), first))
  })
}

test "the rebuttal stays with a proposer who sets aside, and later drafts are counted afresh" {
  play(() => {
    debate = Trio().hear_both()
    Debate { ann, bo, .. } = debate
    debate.propose("Two hives")
    bo.send(Server.agreements.amend(debate.seen(), agreeing("One hive")))
    ann.send(Server.agreements.set_aside(debate.seen()))
    expect refusal(ann, Server.agreements.propose(debate.seen(), agreeing("Three"))) == not_again

    ann.send(Server.moves.rebut(debate.seen(), "A hedge would help."))
    debate.agree_on("You want a hedge.")
    bo.send(Server.agreements.propose(debate.seen(), agreeing("A hedge")))
    ann.send(Server.agreements.amend(debate.seen(), agreeing("A low hedge")))
    bo.send(Server.agreements.amend(debate.seen(), agreeing("A tall hedge")))
    ann.send(Server.agreements.sign(debate.seen()))
    expect debate.transcript().overview.status == :ended("ann and bo", :agreed)
  })
}

// ## The moderator's draft

test "a new moderator writes the draft, which goes to the asker and then to the other side"
    with test_tabs {
  play(() => {
    (trio, (sam, _), (cy, cy_id)) = (Trio(), invited("sam", :staff), invited("cy"))
    Trio { ann, bo, .. } = trio
    debate = Debate { ..trio.hear_both(), mo: cy }
    debate.send_three_drafts()
    expect refusal(bo, Server.agreements.amend(debate.seen(), agreeing("None"))) == no_amending
    bo.send(Server.agreements.ask_moderator(debate.seen()))

    sam.send(Server.people.set_disabled(trio.mo_id, true))
    expect debate.tab_of(ann).is_visible("Staff who have no side can name another moderator.")
    wait(15m)
    since = checkpoint()
    sam.send(Server.moderators.hand_over(debate.seen(), cy_id))
    wait(15m)
    expect last_as_reply(since.outgoing_calls("MAIL cy@example.com")).header("subject")
      == "It's your turn to write a draft"

    cy.send(Server.agreements.write_draft(debate.seen(), agreeing("One hive, for a year")))
    for other in [ann, cy] {
      expect refusal(other, Server.agreements.sign(debate.seen()))
        == waiting_for("bo to answer the draft")
    }

    expect refusal(bo, Server.agreements.amend(debate.seen(), agreeing("None"))) == no_amending
    expect refusal(bo, Server.agreements.ask_moderator(debate.seen())) == no_asking
    bo.send(Server.agreements.sign(debate.seen()))
    expect debate.transcript().overview.status == :waiting("ann", :answer_draft, false)
    ann.send(Server.agreements.sign(debate.seen()))
    expect debate.transcript().overview.status == :ended("ann and bo", :agreed)
    expect debate.transcript().agreement?.terms == agreeing("One hive, for a year")
  })
}

test "the moderator can set the matter aside, and so can a side once the other has signed" {
  play(() => {
    trio = Trio()
    (half_signed, unwritten) = (trio.hear_both(), trio.hear_both())
    half_signed.ask_for_draft()
    trio.mo.send(Server.agreements.write_draft(half_signed.seen(), agreeing("One hive")))
    trio.bo.send(Server.agreements.sign(half_signed.seen()))
    trio.ann.send(Server.agreements.set_aside(half_signed.seen()))
    unwritten.ask_for_draft()
    trio.mo.send(Server.agreements.set_aside(unwritten.seen()))
    for debate in [half_signed, unwritten] {
      expect debate.transcript().overview.status == :waiting("ann", :rebut, false)
      expect debate.transcript().agreement is none
    }
  })
}

// ## A draft's limits

// Sends what no Terms could hold, and returns the reply's status.
fn propose_json(debate: Debate, terms: Str) -> Int {
  revision = debate.seen().value.revision
  seen: Text = "\{\"dispute_id\": \"{debate.id}\", \"revision\": {revision}}"
  debate.ann.post("/_calls/agreements/propose", "\{\"seen\": {seen}, \"terms\": \{{terms}}}")
    .status()
}

fn lines_json(count: Int, text: Text) -> Text { json.encode(List.filled(count, text)) }

test "a draft has one to ten lines of up to 300 characters, and a step is a side's" {
  play(() => {
    debate = Trio().hear_both()
    step = `"next_steps": [{"text": "Ask", "taker": "both"}]`
    invalid: List<Text> = [
      `"agreed": []`,
      "\"agreed\": {lines_json(11, "Yes")}",
      "\"agreed\": {lines_json(5, "Yes")}, \"differing\": {lines_json(5, "No")}, {step}",
      `"agreed": ["Yes", "   "]`,
      "\"differing\": {lines_json(1, "é".repeat(301))}",
      `"next_steps": [{"text": " ", "taker": "both"}]`,
      `"next_steps": [{"text": "Ask"}]`,
      `"next_steps": [{"text": "Ask", "taker": "moderator"}]`,
      `"next_steps": [{"text": "Ask", "taker": "mo"}]`,
    ]
    for terms in invalid { expect propose_json(debate, terms) == 400 }
    expect propose_json(debate, step) == 200
  })
}

test "the longest draft gets one email, and can be signed after a restart" {
  play(() => {
    debate = Trio().hear_both()
    longest = Terms { agreed: List.filled_by(10, i => Line.of("{i}{"é".repeat(299)}") else never) }
    since = checkpoint()
    debate.ann.send(Server.agreements.propose(debate.seen(), longest))
    wait(9m, jumps: 9)
    expect since.outgoing_calls("MAIL").is_empty()
    wait(2m)
    email = last_as_reply(since.outgoing_calls("MAIL bo@example.com"))
    expect email.header("subject") == "It's your turn to answer the draft"

    kill()
    start([])
    debate.bo.send(Server.agreements.sign(debate.seen()))
    expect debate.transcript().agreement?.terms == longest
    wait(15m)
    expect since.outgoing_calls("MAIL").size == 1
  })
}
