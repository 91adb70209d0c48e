// How an exchange may change. `State.rules` applies these to every change, whichever code made it.
// Apart from `moves_in_turn`, they don't use the code that works out stages and turns, so that a
// mistake there can't get past them.
import server/saved_state { Tx }
import ../share/posts { Act }
import ./drafting { Drafting }
import ./exchange { Exchange }
import ./state { State }

pub inline fn apply(before: State, after: State, edit tx: Tx) {
  decider_is_right = tx.keeps_rule(
    "only the speaker decides on a summary until the third return, and then only the moderator",
    right_person_decides(before, after, tx.user_id),
  )
  proved require decider_is_right

  writer_is_listener = tx.keeps_rule(
    "only the listener writes a summary, and they never decide on it",
    listener_only_summarizes(before, after, tx.user_id),
  )
  proved require writer_is_listener

  verdict_has_summary = tx.keeps_rule(
    "nothing is accepted or returned unless a summary awaits a verdict",
    verdicts_follow_summaries(before, after),
  )
  proved require verdict_has_summary

  step_is_in_turn = tx.keeps_rule(
    "only the person whom an exchange waits on can add to it",
    moves_in_turn(before, after, tx.user_id),
  )
  proved require step_is_in_turn

  rebuttal_is_unlocked = tx.keeps_rule(
    "a rebuttal comes from the listener, once their summary is accepted and any draft set aside",
    rebuttals_follow_acceptance(before, after, tx.user_id),
  )
  proved require rebuttal_is_unlocked

  posts_are_kept = tx.keeps_rule(
    "what's posted is in its author's name, is never removed, and is only changed by a fix",
    words_are_kept(before, after, tx.user_id),
  )
  proved require posts_are_kept
}

fn right_person_decides(before: State, after: State, user_id: Str) -> Bool {
  after.exchanges.all_changes(before.exchanges, (key, was, now) => {
    exchange = was else return true
    if keeps_step_count(was, now) { return true }
    dispute = before.disputes.get(key.0) else return false
    returns = exchange.steps.count(step => step.act is :returned(_))
    match last_act(now) {
      some(:accepted | :returned(_)) => returns < 3 and user_id == exchange.speaker_id
      some(:ruled_fair(_) | :ruled_unfair(_)) => returns >= 3 and user_id == dispute.moderator_id
      some(:summarized(_)) | none => true
    }
  })
}

fn listener_only_summarizes(before: State, after: State, user_id: Str) -> Bool {
  after.exchanges.all_changes(before.exchanges, (key, was, now) => {
    exchange = was else return true
    if keeps_step_count(was, now) { return true }
    dispute = before.disputes.get(key.0) else return false
    (last_act(now) is some(:summarized(_))) == (user_id == dispute.listener_id(exchange))
  })
}

// The moderator rules on the summary that has just been returned, or on a new one.
fn verdicts_follow_summaries(before: State, after: State) -> Bool {
  after.exchanges.all_changes(before.exchanges, (_, was, now) => match last_act(now) {
    _ if keeps_step_count(was, now) => true
    some(:accepted | :returned(_)) => last_act(was) is some(:summarized(_))
    some(:ruled_fair(_) | :ruled_unfair(_)) => last_act(was) is some(:summarized(_) | :returned(_))
    some(:summarized(_)) | none => true
  })
}

fn moves_in_turn(before: State, after: State, user_id: Str) -> Bool {
  after.exchanges.all_changes(before.exchanges, (key, was, now) => {
    exchange = was else return true
    if keeps_step_count(was, now) { return true }
    dispute = before.disputes.get(key.0) else return false
    not is_accepted(exchange) and dispute.turn(exchange, none)?.person_id == user_id
  })
}

// Every point but a dispute's first is a rebuttal. This reads `before`, so one change can't both
// accept a summary and post the rebuttal.
fn rebuttals_follow_acceptance(before: State, after: State, user_id: Str) -> Bool {
  after.exchanges.all_changes(before.exchanges, (key, was, _) => {
    if was is not none { return true }
    (dispute_id, number) = key
    dispute = before.disputes.get(dispute_id) else return false
    if dispute.opponent_position is none or dispute.ending is not none { return false }
    if number <= 1 { return number == 1 and user_id == dispute.opener_id }

    previous = before.exchanges.get((dispute_id, number - 1)) else return false
    is_accepted(previous)
      and user_id == dispute.listener_id(previous)
      and not holds_up_rebuttal(before.draftings.get((dispute_id, number - 1)))
  })
}

// A change posts the user's own point, adds one step of theirs, or is left to fix_rules.stet.
fn words_are_kept(before: State, after: State, user_id: Str) -> Bool {
  after.exchanges.all_changes(before.exchanges, (_, was, now) => {
    exchange = now else return false
    earlier = was else return exchange.speaker_id == user_id and exchange.steps.is_empty()
    if keeps_step_count(was, now) { return true }
    step = exchange.steps.last() else return false
    var expected = copy earlier
    expected.steps.push(step)
    step.author_id == user_id and exchange == expected
  })
}

// Such a change can only be a fix, so these rules leave it to those in fix_rules.stet.
pub fn keeps_step_count(was: Exchange?, now: Exchange?) -> Bool {
  was is some(earlier) and now is some(later) and later.steps.size == earlier.steps.size
}

fn last_act(exchange: Exchange?) -> Act? { (try exchange).steps.last()?.act }

pub fn is_accepted(exchange: Exchange) -> Bool {
  last_act(exchange) is some(:accepted | :ruled_fair(_))
}

// A draft that both sides have signed has ended its dispute.
pub fn holds_up_rebuttal(drafting: Drafting?) -> Bool {
  drafting is some(begun) and begun.set_aside_by is none and begun.current.signers is not :both
}
