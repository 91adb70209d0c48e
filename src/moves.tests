import calls { Edit, ExportCall }
import server/scenarios { TestClient, anonymous, kill, start, start_build }
import ./account { signed_in }
import ./agreements
import ./disputes
import ./exchange { PostId }
import ./fixes
import ./main { play }
import ./overview { Status }
import ./people
import ./scenes { Debate, Trio, agreeing, race, refusal }
import ./transcript

with scenarios

test "a rebuttal is locked until the speaker accepts the summary, and then the roles swap" {
  play(() => {
    trio = Trio()
    Trio { ann, bo, .. } = trio
    id = ann.send(Server.disputes.start(trio.new_dispute()))
    bo.send(Server.moves.take_side(at(id, 1), "No"))
    ann.send(Server.moves.open(at(id, 2), "Bees help."))
    expect refusal(bo, Server.moves.rebut(at(id, 3), "They sting."))
      == "You can't do that now. We're waiting for you to say the point back."

    bo.send(Server.moves.summarize(at(id, 3), "You like bees."))
    expect refusal(bo, Server.moves.rebut(at(id, 4), "They sting."))
      == "You can't do that now. We're waiting for ann to check the summary."

    ann.send(Server.moves.accept(at(id, 4)))
    bo.send(Server.moves.rebut(at(id, 5), "They sting."))
    expect refusal(bo, Server.moves.summarize(at(id, 6), "I'm right."))
      == "You can't do that now. We're waiting for ann to say the point back."
  })
}

fn at(dispute_id: Str, revision: Int) -> Seen<Version> { Seen.of(Version { dispute_id, revision }) }

test "nobody but the speaker can accept, until the third return leaves it to the moderator" {
  play(() => {
    (trio, admin) = (Trio(), signed_in("admin"))
    (early, late) = (trio.begin(), trio.begin())
    early.return_summaries(2)
    early.summarize("Try 3")
    for other in [trio.bo, trio.mo, admin] {
      expect refusal(other, Server.moves.accept(early.seen())).contains("waiting for ann to check")
      expect refusal(other, Server.moves.rule(early.seen(), :fair, "Yes.")).contains("for ann")
    }

    late.return_summaries(3)
    for other in [trio.ann, trio.bo, admin] {
      expect refusal(other, Server.moves.accept(late.seen())).contains("waiting for mo to rule")
      expect refusal(other, Server.moves.rule(late.seen(), :fair, "Yes.")).contains("for mo")
    }
  })
}

test "a screen that shows an earlier summary can't accept a later one" {
  play(() => {
    debate = Trio().begin()
    debate.summarize("You want a bigger harvest.")
    outdated = debate.seen()
    debate.ann.send(Server.moves.send_back(outdated, "Nearly."))
    debate.summarize("You don't care who gets stung.")
    expect refusal(debate.ann, Server.moves.accept(outdated)).contains("has moved on")
    expect debate.transcript().exchanges[0].acceptance is none
  })
}

test "of an acceptance and two returns that are sent at once, exactly one counts" {
  play(() => {
    debate = Trio().begin()
    debate.summarize("You like bees.")
    seen = debate.seen()
    winner = race([
      (debate.ann, Server.moves.accept(seen)),
      (debate.ann, Server.moves.send_back(seen, "No.")),
      (debate.ann, Server.moves.send_back(seen, "Not quite.")),
    ])
    verdicts: List<Act> = [:accepted, :returned("No."), :returned("Not quite.")]
    expect debate.transcript().exchanges[0].steps.map(step => step.act)
      == [:summarized("You like bees."), verdicts[winner]]
  })
}

test "a return counts once, even if it's sent again after a crash or a disk failure" {
  play(() => {
    debate = Trio().begin()
    debate.summarize("You like bees.")
    same_call = debate.ann.with_header("idempotency-key", "first-return")
    send_back = Server.moves.send_back(debate.seen(), "No.")
    _ = simulate(() => same_call.post_call(send_back))
    same_call.send(send_back)
    kill()
    start([])
    expect debate.transcript().exchanges[0].return_count == 1
  })
}

test "a new release starts on the history that it finds, and the dispute carries on" {
  play(() => {
    debate = Trio().begin()
    debate.return_summaries(3)
    debate.mo.send(Server.moves.rule(debate.seen(), :fair, "Close enough."))
    debate.bo.send(Server.moves.rebut(debate.seen(), "They sting."))
    before = debate.transcript()
    kill()
    start_build(1, [])
    expect debate.transcript() == before
    expect refusal(debate.ann, Server.moves.summarize(debate.seen(), "You fear stings.")) == ""
  })
}

test "a visitor can't read a dispute or move in it" {
  play(() => {
    debate = Trio().begin()
    expect anonymous().send(Server.transcript.read(debate.id)) fails e and e.kind is :signed_out
    expect anonymous().send(Server.moves.summarize(debate.seen(), "So")) fails e
      and e.kind is :signed_out
    expect refusal(debate.bo, Server.moves.accept(at("unknown", 1))) == "There's no such dispute."
  })
}

test "someone who has been disabled can't read their dispute or take their turn" {
  play(() => {
    trio = Trio()
    debate = trio.begin()
    signed_in("admin").send(Server.people.set_disabled(trio.bo_id, true))
    expect trio.bo.send(Server.transcript.read(debate.id)) fails e and e.kind is :signed_out
    expect trio.bo.send(Server.moves.summarize(debate.seen(), "So")) fails e
      and e.kind is :signed_out
  })
}

// ## Against a plain model

// The brief's rules, kept as counters and not as a history.
data Model {
  speaker: Text = "ann",
  listener: Text = "bo",
  returns: Int = 0,
  task: Task = :summarize,
  unanswered: Post? = :point,  // the post that has had no reply
}

type Post = point | summary

fn Model.awaited(self) -> Text {
  match @task {
    :check => @speaker
    :rule => "mo"
    else => @listener
  }
}

fn Model.advance(edit self, is_fair: Bool) {
  @unanswered = if @task is :summarize { :summary } else { none }
  match @task {
    :summarize => @task = if @returns == 3 { :rule } else { :check }
    :check | :rule if is_fair => @task = :rebut
    :check => {
      @returns += 1
      @task = if @returns == 3 { :rule } else { :summarize }
    }
    :rule => @task = :summarize
    else => self = Model { speaker: @listener, listener: @speaker }
  }
}

fn move_for(task: Task, seen: Seen<Version>, is_fair: Bool) -> ExportCall<()> {
  match task {
    :take_side => Server.moves.take_side(seen, "No")
    :open => Server.moves.open(seen, "A point")
    :summarize => Server.moves.summarize(seen, "A summary")
    :check if is_fair => Server.moves.accept(seen)
    :check => Server.moves.send_back(seen, "A correction")
    :rule => Server.moves.rule(seen, if is_fair { :fair } else { :unfair }, "A reason")
    :rebut => Server.moves.rebut(seen, "A rebuttal")
    :answer_draft => Server.agreements.sign(seen)
    :write_draft => Server.agreements.write_draft(seen, agreeing("A line"))
  }
}

// Everyone tries to fix each post of the latest exchange. The model has no step for a fix, so the
// test's next check shows that the turn stayed where it was.
fn try_fixes(debate: Debate, model: Model, people: [(Str, TestClient)]) {
  latest = debate.transcript().exchanges.last() else never
  point = Point.of(latest.point) else never
  point_fix =
    Server.fixes.point(debate.id, latest.number, Edit.of(point, Point.of("{point}!") else never))
  for (name, client) in people {
    expect (refusal(client, point_fix) == "")
      == (name == model.speaker and model.unanswered == :point)
  }

  last_index = latest.steps.find_last_where(step => step.act is :summarized(_))
  for index, step in latest.steps {
    :summarized(summary) = step.act else continue
    id = PostId { dispute_id: debate.id, number: latest.number, place: index + 1 }
    summary_fix = Server.fixes.summary(id, Edit.of(summary, Summary.of("{summary}!") else never))
    is_open = index == last_index and model.unanswered == :summary
    for (name, client) in people {
      expect (refusal(client, summary_fix) == "") == (name == model.listener and is_open)
    }
  }
}

// Each letter is a verdict: y finds the summary fair, and n doesn't.
test "at each step, everyone tries every move, and only the model's is allowed" {
  set_time_limit(2m)
  verdicts = each("ynynny", "nnnynny", "ynnnnnyy")
  play(() => {
    (debate, admin) = (Trio().begin(), signed_in("admin"))
    people = [("ann", debate.ann), ("bo", debate.bo), ("mo", debate.mo), ("admin", admin)]
    var model = Model {}, given = 0
    while given < verdicts.size {
      try_fixes(debate, model, people)
      (seen, is_fair) = (debate.seen(), verdicts[given] == 'y')
      expect admin.send(Server.transcript.read(debate.id)).overview.status
        == Status.waiting(model.awaited(), model.task, false)

      for (name, client) in people {
        for task in Task.all.filter(it => name != model.awaited() or it != model.task) {
          expect client.send(move_for(task, seen, is_fair)) fails e and e.kind is :forbidden
        }
      }

      (_, mover) = people.first_where(it => it.0 == model.awaited()) else never
      mover.send(move_for(model.task, seen, is_fair))
      if model.task is :check | :rule { given += 1 }
      model.advance(is_fair)
    }
  })
}
