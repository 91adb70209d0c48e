// Giving a dispute a new moderator, so that it doesn't wait forever on one who is away.
import calls { Seen }
import server/backend { Tx, User }
import ./access
import ./dispute { Handover }
import ./move_spec { is_current }
import ./reminders
import ./revisions { Version, check_up_to_date, save_as_latest }
import ./state { State }

export mutation hand_over(
  user: User,
  edit db: State,
  edit tx: Tx,
  seen: Seen<Version>,
  to_id: Text,
) {
  claim if succeeds {
    is_current(old db, seen.value) and db.disputes.row(seen.value.dispute_id)?.moderator_id == to_id
  }

  id = seen.value.dispute_id
  var dispute = access.dispute_to_hand_over(db, user, id)
  check_up_to_date(seen, dispute)
  access.check_available(tx, to_id, "to_id")
  if dispute.has_part(to_id) {
    fail calls.invalid("Choose someone who has no part in this dispute yet.", field: "to_id")
  }

  dispute.handovers.push(Handover {
    author_id: user.id,
    from_id: dispute.moderator_id,
    to_id,
    at: tx.now,
  })

  dispute.moderator_id = to_id
  save_as_latest(edit db, id, dispute, tx.now)
  if db.turn_in(id)?.person_id == to_id { reminders.schedule(edit db, id, tx.now) }
}
