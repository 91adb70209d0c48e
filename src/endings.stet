// Ending a dispute. No ending carries a message, which would be an answer that skips the summary.
import calls { Seen }
import server/backend { Tx, User }
import ./access
import ./dispute { Ending, Outcome }
import ./move_spec { is_current, may_end }
import ./revisions { Version, check_up_to_date, save_as_latest }
import ./state { State }

export mutation end(
  user: User,
  edit db: State,
  edit tx: Tx,
  seen: Seen<Version>,
  outcome: Outcome,
) {
  spec version = seen.value
  claim succeeds
    == (is_current(old db, version) and may_end(old db, version.dispute_id, user, outcome))
  claim if succeeds {
    db.disputes.row(version.dispute_id)?.ending == Ending { outcome, author_id: user.id }
  }

  id = seen.value.dispute_id
  var dispute = access.dispute_to_end(db, user, id, outcome)
  check_up_to_date(seen, dispute)
  dispute.ending = Ending { outcome, author_id: user.id }
  save_as_latest(edit db, id, dispute, tx.now)
}
