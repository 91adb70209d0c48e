// Readers mark the accepted summaries that helped them understand. Points can't be marked, so the
// only applause is for listening.
import server/backend { Tx, User }
import ./access
import ./exchange_rules { is_accepted }
import ./state { State }

export mutation set(
  user: User,
  edit db: State,
  edit tx: Tx,
  dispute_id: Text,
  number: Int,
  is_helpful: Bool,
) {
  // The store's rules would hold if every call were refused, so this says which go through.
  spec is_markable = (old db).exchanges.row((dispute_id, number)) is some(it) and is_accepted(it)
  claim if is_markable and (old db).disputes.row(dispute_id) is some(dispute) {
    is_reader = user.id != dispute.opener_id
      and user.id != dispute.opponent_id
      and user.id != dispute.moderator_id
    succeeds == (is_reader or not is_helpful)
  }

  claim if succeeds { db.marks.has((dispute_id, number, user.id)) == is_helpful }

  access.check_may_mark(db, user, dispute_id, number, is_helpful)
  key: (Text, Int, Text) = (dispute_id, number, user.id)
  if is_helpful { db.marks.put(key, tx.now) } else { db.marks.remove(key) }
}
