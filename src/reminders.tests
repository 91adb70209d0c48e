import test_tabs
import server/scenarios { Checkpoint, checkpoint, kill, last_as_reply, set_peer, start, wait }
import ./account { signed_in }
import ./endings
import ./main { play }
import ./moderators
import ./moves
import ./people { invited }
import ./scenes { Debate, Trio }

with scenarios

fn mail_counts(since: Checkpoint, names: [Str]) -> List<Int> {
  names.map(name => Int(since.outgoing_calls("MAIL {name}@example.com").size))
}

test "a turn that has waited ten minutes gets one email, even across a restart" {
  play(() => {
    trio = Trio()
    (since, debate) = (checkpoint(), trio.begin())
    wait(9m, jumps: 9)
    expect since.outgoing_calls("MAIL").is_empty()

    kill()
    start([])
    wait(2h)
    expect mail_counts(since, ["ann", "bo", "mo"]) == [0, 1, 0]
    email = last_as_reply(since.outgoing_calls("MAIL"))
    expect email.header("subject") == "It's your turn to say the point back"
    expect email.contains("https://app.example/disputes/{debate.id}")
  })
}

test "there's no email if it's turned off, the member is disabled or the dispute has ended"
    with test_tabs {
  play(() => {
    trio = Trio()
    (since, debate) = (checkpoint(), trio.begin())
    each(
      trio.bo.open_tab("/account").click("Email me when it's my turn"),
      signed_in("admin").send(Server.people.set_disabled(trio.bo_id, true)),
      trio.ann.send(Server.endings.end(debate.seen(), :withdrawn)),
    )
    wait(15m)
    expect since.outgoing_calls("MAIL").is_empty()
  })
}

test "an email that's held up by an outage is dropped if the turn has passed" {
  play(() => {
    debate = Trio().begin()
    set_peer("smtp", :down)
    wait(15m)
    debate.summarize("You like bees.")
    since = checkpoint()
    set_peer("smtp", :ok)
    wait(1h)
    expect mail_counts(since, ["ann", "bo"]) == [1, 0]
  })
}

test "after an outage, someone whose turn has come round again gets one email" {
  play(() => {
    debate = Trio().begin()
    set_peer("smtp", :down)
    wait(15m)
    debate.return_summaries(1)
    wait(15m)
    since = checkpoint()
    set_peer("smtp", :ok)
    wait(1h)
    expect mail_counts(since, ["ann", "bo"]) == [0, 1]
  })
}

test "a handover tells the new moderator of a ruling that's due, and repeats no other email" {
  play(() => {
    (trio, (_, di_id)) = (Trio(), invited("di"))
    (stuck, moving) = (trio.begin(), trio.begin())
    stuck.return_summaries(3)
    wait(15m)
    since = checkpoint()
    for debate in [stuck, moving] {
      trio.mo.send(Server.moderators.hand_over(debate.seen(), di_id))
    }

    wait(15m)
    expect mail_counts(since, ["bo", "mo", "di"]) == [0, 0, 1]
  })
}

// Nobody finds a summary fair, so the turn keeps coming back to the same people.
fn pass_turn(debate: Debate) {
  match debate.transcript().overview.status {
    :waiting(_, :summarize, _) => debate.summarize("So")
    :waiting(_, :check, _) => debate.ann.send(Server.moves.send_back(debate.seen(), "No."))
    else => debate.mo.send(Server.moves.rule(debate.seen(), :unfair, "No."))
  }
}

test "whenever the relay is down, no turn gets an early email or a second one" {
  set_time_limit(5m)
  play(() => {
    debate = Trio().begin()
    debate.return_summaries(each(0, 3))
    var turn_began = checkpoint()
    for _ in 0..3 {
      pass_turn(debate)
      turn_began = checkpoint()
      (is_down, waited) = each((true, 11m), (true, 1s), (false, 11m), (false, 9m))
      set_peer("smtp", if is_down { :down } else { :ok }, optional: waited < 10m)
      wait(waited, jumps: 9)
      expect turn_began.outgoing_calls("MAIL").size <= if waited < 10m { 0 } else { 1 }
    }

    set_peer("smtp", :ok)
    wait(30m, jumps: 15)
    expect turn_began.outgoing_calls("MAIL").size == 1
  })
}
