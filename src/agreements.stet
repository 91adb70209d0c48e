// The moves by which two sides come to an agreement. Each is a turn like those in moves.stet.
import calls { Seen }
import server/backend { Tx, User }
import ../share/terms { Terms }
import ./access
import ./dispute { Dispute, Ending }
import ./drafting { Draft, Drafting }
import ./moves { Version, begin_move, finish_move }
import ./state { State }

export mutation propose(
  user: User,
  edit db: State,
  edit tx: Tx,
  seen: Seen<Version>,
  terms: Terms,
) {
  id = seen.value.dispute_id
  access.check_not_barred(db, user, id)
  dispute = begin_move(db, user, seen, :rebut)
  draft = Draft { author_id: user.id, at: tx.now, terms, signers: :only(dispute.side_of(user.id)) }
  save(edit db, id, dispute, Drafting { current: draft }, tx.now)
}

export mutation sign(user: User, edit db: State, edit tx: Tx, seen: Seen<Version>) {
  id = seen.value.dispute_id
  var dispute = begin_move(db, user, seen, :answer_draft)
  var drafting = under_way(db, id)
  drafting.current.signers = :both
  dispute.ending = Ending { outcome: :agreed, author_id: user.id }
  save(edit db, id, dispute, drafting, tx.now)
}

export mutation set_aside(user: User, edit db: State, edit tx: Tx, seen: Seen<Version>) {
  id = seen.value.dispute_id
  dispute = begin_move(db, user, seen, :answer_draft)
  save(edit db, id, dispute, Drafting { ..under_way(db, id), set_aside_by: user.id }, tx.now)
}

fn under_way(db: State, id: Str) -> Drafting {
  db.latest_drafting(id) else panic("these tasks only come up in a drafting")
}

fn save(edit db: State, id: Str, take dispute: Dispute, take drafting: Drafting, now: Moment) {
  db.draftings.put((id, db.exchanges.count_under(id)), drafting)
  finish_move(edit db, id, dispute, now)
}
