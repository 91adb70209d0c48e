// Drafting against a plain model, and moves that are made at once.
import calls { ExportCall, Seen }
import server/scenarios { TestClient, kill, start }
import ../share/turns { Task }
import ../share/words { Line }
import ./account { signed_in }
import ./agreements
import ./dispute { Outcome }
import ./endings
import ./main { play }
import ./moves
import ./overview { Status }
import ./revisions { Version }
import ./scenes { Debate, Trio, agreeing, race, refusal }
import ./transcript

with scenarios

type Move = propose | amend | ask | write | sign | set_aside | rebut | be_persuaded | still_differ

// No two drafts have the same words.
fn call_for(move: Move, seen: Seen<Version>) -> ExportCall<()> {
  terms = agreeing(Line.of("Line {seen.value.revision}") else never)
  match move {
    :propose => Server.agreements.propose(seen, terms)
    :amend => Server.agreements.amend(seen, terms)
    :ask => Server.agreements.ask_moderator(seen)
    :write => Server.agreements.write_draft(seen, terms)
    :sign => Server.agreements.sign(seen)
    :set_aside => Server.agreements.set_aside(seen)
    :rebut => Server.moves.rebut(seen, "A rebuttal")
    :be_persuaded => Server.endings.end(seen, :persuaded)
    :still_differ => Server.endings.end(seen, :still_differ)
  }
}

type Part = proposer | other_side | moderator

// The ticket's rules, as the longest way through a drafting. Each row's first move leads to the
// next.
data Model { awaited: Part, task: Task, moves: List<Move> }

const longest_way: List<Model> = [
  Model {
    awaited: :proposer,
    task: :rebut,
    moves: [:propose, :rebut, :be_persuaded, :still_differ],
  },
  Model { awaited: :other_side, task: :answer_draft, moves: [:amend, :sign, :set_aside] },
  Model { awaited: :proposer, task: :answer_draft, moves: [:amend, :sign, :set_aside] },
  Model { awaited: :other_side, task: :answer_draft, moves: [:ask, :sign, :set_aside] },
  Model { awaited: :moderator, task: :write_draft, moves: [:write, :set_aside] },
  Model { awaited: :other_side, task: :answer_draft, moves: [:sign, :set_aside] },
  Model { awaited: :proposer, task: :answer_draft, moves: [:sign, :set_aside] },
]

const once_set_aside = Model {
  awaited: :proposer,
  task: :rebut,
  moves: [:rebut, :be_persuaded, :still_differ],
}

// `cast` is in the order of Part's cases, and ends with someone who has no part.
fn expect_all_else_refused(debate: Debate, cast: [(Text, TestClient)], model: Model) {
  (seen, awaited) = (debate.seen(), Int(model.awaited))
  expect cast[3].1.send(Server.transcript.read(debate.id)).overview.status
    == :waiting(cast[awaited].0, model.task, false)
  for i, (_, client) in cast {
    for move in Move.all.filter(it => i != awaited or not model.moves.has(it)) {
      expect client.send(call_for(move, seen)) fails e and e.kind is :forbidden
    }
  }
}

type WayOut = set_aside | withdraw | close

test "at each step, only the model's moves are allowed, and no way out leaves an agreement" {
  set_time_limit(2m)
  (is_anns, depth) = (each(true, false), each(1..longest_way.size))
  play(() => {
    (trio, admin) = (Trio(), signed_in("admin"))
    var cast: List<(Text, TestClient)> = [
      ("ann", trio.ann),
      ("bo", trio.bo),
      ("mo", trio.mo),
      ("admin", admin),
    ]
    if not is_anns { cast.swap(0, 1) }

    for way_out in WayOut.all {
      debate = trio.hear_both()
      if not is_anns {
        trio.ann.send(call_for(:rebut, debate.seen()))
        debate.agree_on("So")
      }

      for model in longest_way[..depth] {
        cast[Int(model.awaited)].1.send(call_for(model.moves[0], debate.seen()))
      }

      mover = cast[Int(longest_way[depth].awaited)].1
      if way_out is :set_aside {
        expect_all_else_refused(debate, cast, longest_way[depth])
        mover.send(call_for(:set_aside, debate.seen()))
        expect_all_else_refused(debate, cast, once_set_aside)
        cast[0].1.send(call_for(:rebut, debate.seen()))
      } else {
        (name, ender, outcome) = if way_out is :close {
          ("mo", trio.mo, Outcome.closed)
        } else {
          ("bo", trio.bo, Outcome.withdrawn)
        }

        ender.send(Server.endings.end(debate.seen(), outcome))
        expect refusal(mover, call_for(:sign, debate.seen())) == "This dispute has ended."
        expect debate.transcript().overview.status == :ended(name, outcome)
      }

      expect debate.transcript().agreement is none
    }
  })
}

test "of a signature, an amendment and a withdrawal that are sent at once, exactly one counts" {
  play(() => {
    debate = Trio().hear_both()
    debate.propose("Two hives")
    seen = debate.seen()
    winner = race([
      (debate.bo, call_for(:sign, seen)),
      (debate.bo, call_for(:amend, seen)),
      (debate.ann, Server.endings.end(seen, :withdrawn)),
    ])
    statuses: List<Status> = [
      :ended("ann and bo", :agreed), :waiting("ann", :answer_draft, false),
      :ended("ann", :withdrawn),
    ]
    expect debate.transcript().overview.status == statuses[winner]
  })
}

test "one side's signature counts once, even if it's sent again after a crash or a disk failure" {
  play(() => {
    debate = Trio().hear_both()
    debate.ask_for_draft()
    debate.mo.send(call_for(:write, debate.seen()))
    same_call = debate.bo.with_header("idempotency-key", "signature")
    sign = call_for(:sign, debate.seen())
    _ = simulate(() => same_call.post_call(sign))
    same_call.send(sign)
    kill()
    start([])
    expect debate.transcript().overview.status == :waiting("ann", :answer_draft, false)
  })
}
