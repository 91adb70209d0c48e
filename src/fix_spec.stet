// What a fix has to do. Like move_spec.stet, this is never built.
import calls { Edit }
import ../share/words { Point, Summary }
import ./dispute { Turn }
import ./exchange { PostId }
import ./history { latest, latest_drafting }
import ./state { State }

pub spec fn saved_point(db: State, dispute_id: Text, number: Int) -> Point? {
  db.exchanges.row((dispute_id, number))?.point
}

pub spec fn saved_summary(db: State, id: PostId) -> Summary? {
  exchange = try db.exchanges.row((id.dispute_id, id.number))
  if not (1 <= id.place <= exchange.steps.size) { return none }
  if exchange.steps[id.place - 1].act is :summarized(text) { text } else { none }
}

// What the author typed, unless their form began from another wording than the saved one.
pub spec fn typed_over<T: Owned + Copy + Equal>(saved: T?, change: Edit<T>) -> T? {
  change.over(try saved) catch _ { return none }
}

pub spec fn may_fix(db: State, id: PostId, user_id: Text, now: Moment) -> Bool {
  dispute = db.disputes.row(id.dispute_id) else return false
  exchange = db.exchanges.row((id.dispute_id, id.number)) else return false
  if dispute.ending is not none { return false }
  if id.place == 0 {
    return exchange.speaker_id == user_id
      and now - exchange.made_at < 10m
      and exchange.steps.is_empty()
  }

  if saved_summary(db, id) is none { return false }

  step = exchange.steps[id.place - 1]
  step.author_id == user_id and now - step.at < 10m and id.place == exchange.steps.size
}

// Every dispute waits on the same person for the same task, with the same email due.
pub spec fn keeps_turns(before: State, after: State) -> Bool {
  identical(after.reminders, before.reminders)
    and every id: Text { turn(after, id) == turn(before, id) }
}

spec fn turn(db: State, id: Text) -> Turn? {
  (try db.disputes.row(id)).turn(latest(db, id), latest_drafting(db, id))
}
