// How a post may be fixed. `State.rules` applies these to every change, whichever code made it.
// They don't use the code that finds a post or says who may fix it, so that a mistake there can't
// get past them.
import server/saved_state { Tx }
import ./exchange { Exchange, Step }
import ./exchange_rules { keeps_step_count }
import ./state { State }

pub inline fn apply(before: State, after: State, edit tx: Tx) {
  fixer_is_author = tx.keeps_rule(
    "a fix only rewords a point or a summary, and only for its author, within ten minutes",
    only_authors_fix(before, after, tx.user_id, tx.now),
  )
  proved require fixer_is_author

  fix_precedes_reply = tx.keeps_rule(
    "once a post has had a reply, its words never change",
    posts_with_replies_are_final(before, after),
  )
  proved require fix_precedes_reply

  wording_is_kept = tx.keeps_rule(
    "each wording that a fix replaces is kept for good, and no other is made up",
    earlier_wordings_are_kept(before, after),
  )
  proved require wording_is_kept
}

// The post keeps its author, its time and its kind, so nothing that a turn depends on changes.
fn only_authors_fix(before: State, after: State, user_id: Str, time: Moment) -> Bool {
  after.exchanges.all_changes(before.exchanges, (_, was, now) => {
    (some(earlier), some(exchange)) = (was, now) else return true
    if not keeps_step_count(was, now) { return true }

    exchange.speaker_id == earlier.speaker_id
      and exchange.made_at == earlier.made_at
      and (exchange.point == earlier.point
        or (user_id == earlier.speaker_id and time - earlier.made_at < 10m))
      and every i, step in earlier.steps {
        exchange.steps[i] == step or is_fixed_summary(step, exchange.steps[i], user_id, time)
      }
  })
}

fn is_fixed_summary(was: Step, now: Step, user_id: Str, time: Moment) -> Bool {
  was.act is :summarized(_)
    and now.act is :summarized(_)
    and now.author_id == was.author_id
    and now.at == was.at
    and user_id == was.author_id
    and time - was.at < 10m
}

// Each step replies to what came before it, so only an exchange's last place has had no reply.
fn posts_with_replies_are_final(before: State, after: State) -> Bool {
  after.exchanges.all_changes(before.exchanges, (_, was, now) => {
    earlier = was else return true
    every place in 0..earlier.steps.size { wording_at(now, place) == wording_at(was, place) }
  })
}

// Revisions only go up, so a post's earlier wordings are in the order that it had them.
fn earlier_wordings_are_kept(before: State, after: State) -> Bool {
  keeps_each = after.exchanges.all_changes(before.exchanges, (key, was, now) => {
    earlier = was else return true
    dispute = before.disputes.get(key.0) else return false
    every place in 0..=earlier.steps.size {
      wording = wording_at(was, place)
      wording_at(now, place) == wording
        or after.earlier_wordings.get((key.0, key.1, place, dispute.revision)) == wording
    }
  })

  keeps_each and after.earlier_wordings.all_changes(before.earlier_wordings, (key, was, now) => {
    (id, number, place, revision) = key
    was is none
      and before.disputes.get(id)?.revision == revision
      and now == wording_at(before.exchanges.get((id, number)), place)
      and now != wording_at(after.exchanges.get((id, number)), place)
  })
}

fn wording_at(found: Exchange?, place: Int) -> Text? {
  exchange = try found
  if place <= 0 {
    return if place == 0 { some(Text(exchange.point)) } else { none }
  }

  if exchange.steps.get(place - 1)?.act is some(:summarized(text)) { Text(text) } else { none }
}
