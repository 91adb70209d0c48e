// How a change to a dispute is checked against its revision, and how it raises that.
import calls { Seen }
import server/backend { User }
import ../share/turns { Task }
import ./access
import ./dispute { Dispute }
import ./reminders
import ./state { State }

// A dispute as someone saw it. A move, an ending or a handover brings this back, and is refused if
// anything has changed since, including by a fix. site/src/presses.stet says which one each brings.
pub data Version { dispute_id: Text, revision: Int }

pub fn check_up_to_date(seen: Seen<Version>, dispute: Dispute) {
  seen.check_unchanged(
    Version { dispute_id: seen.value.dispute_id, revision: dispute.revision },
    message: "This dispute has moved on since you saw it. Read what's new, and try again.",
  )
}

// Every change to a dispute, its exchanges or its drafts ends in this.
pub fn save_revised(edit db: State, id: Str, take dispute: Dispute) {
  dispute.revision += 1
  db.disputes.put(id, dispute)
}

// This also brings the dispute to the top of the lists, as every change but a fix does.
pub fn save_as_latest(edit db: State, id: Str, take dispute: Dispute, now: Moment) {
  dispute.changed_at = now
  save_revised(edit db, id, dispute)
}

// ## What every move begins and ends with

// The turn is checked first, since that refusal says more about what has happened.
pub fn begin_move(db: State, user: User, seen: Seen<Version>, task: Task) -> Dispute {
  dispute = access.dispute_to_move(db, user, seen.value.dispute_id, task)
  check_up_to_date(seen, dispute)
  dispute
}

pub fn finish_move(edit db: State, id: Str, take dispute: Dispute, now: Moment) {
  save_as_latest(edit db, id, dispute, now)
  reminders.schedule(edit db, id, now)
}
