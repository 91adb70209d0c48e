// Ending a dispute. No ending carries a message, which would be an answer that skips the summary.
import calls { Seen }
import server/backend { Tx, User }
import ./access
import ./dispute { Ending, Outcome }
import ./moves { Version, check_up_to_date, save_dispute }
import ./state { State }

export mutation end(
  user: User,
  edit db: State,
  edit tx: Tx,
  seen: Seen<Version>,
  outcome: Outcome,
) {
  id = seen.value.dispute_id
  var dispute = access.dispute_to_end(db, user, id, outcome)
  check_up_to_date(seen, dispute)
  dispute.ending = Ending { outcome, author_id: user.id }
  save_dispute(edit db, id, dispute, tx.now)
}
