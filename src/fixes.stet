// Fixing a typo in a point or a summary. A fix isn't a turn, so it takes no revision from the
// screen, and a handover meanwhile doesn't get it refused as outdated.
import calls { Edit }
import server/backend { Tx, User }
import ../share/posts { point_place }
import ../share/words { Point, Summary }
import ./access
import ./exchange { Exchange, PostId }
import ./fix_spec { keeps_turns, may_fix, saved_point, saved_summary, typed_over }
import ./revisions { save_revised }
import ./state { State }

export mutation point(
  user: User,
  edit db: State,
  edit tx: Tx,
  dispute_id: Text,
  number: Int,
  change: Edit<Point>,
) -> Point {
  spec was = saved_point(old db, dispute_id, number)
  spec typed = typed_over(was, change)
  claim succeeds
    == (may_fix(old db, PostId { dispute_id, number, place: 0 }, user.id, old tx.now)
      and typed is not none
      and typed != was)
  claim if succeeds {
    saved_point(db, dispute_id, number) == typed and keeps_turns(old db, db)
  }

  id = PostId { dispute_id, number, place: point_place }
  exchange = access.exchange_to_fix(db, user, id, tx.now)
  wording = change.over(exchange.point)
  check_changed(exchange.point, wording)
  save(edit db, id, Exchange { ..exchange, point: wording }, earlier: exchange.point)
  wording
}

export mutation summary(
  user: User,
  edit db: State,
  edit tx: Tx,
  id: PostId,
  change: Edit<Summary>,
) -> Summary {
  spec was = saved_summary(old db, id)
  spec typed = typed_over(was, change)
  claim succeeds
    == (may_fix(old db, id, user.id, old tx.now) and typed is not none and typed != was)
  claim if succeeds { saved_summary(db, id) == typed and keeps_turns(old db, db) }

  var exchange = access.exchange_to_fix(db, user, id, tx.now)
  earlier = exchange.summary_at(id.place) else fail calls.not_found("There's no such summary.")
  prove id.place == exchange.steps.size  // Only the last step has had no reply.
  wording = change.over(earlier)
  check_changed(earlier, wording)
  exchange.steps[exchange.steps.size - 1].act = :summarized(wording)
  save(edit db, id, exchange, earlier)
  wording
}

// The oldest comes first.
export query earlier_wordings(user: User, db: State, id: PostId) -> List<Text> {
  claim succeeds == (db.disputes.row(id.dispute_id) is not none)
  claim if succeeds {
    every revision: Int {
      if db.earlier_wordings.row((id.dispute_id, id.number, id.place, revision)) is some(kept) {
        result.has(kept)
      }
    }
  }

  access.earlier_wordings(db, user, id)
}

fn check_changed(earlier: Str, wording: Str) {
  if wording == earlier { fail calls.invalid("You haven't changed anything.") }
}

// The revision goes up, so that nobody decides on words that they haven't seen. Unlike a move, this
// leaves the reminder alone, and `changed_at`, by which the lists are ordered.
fn save(edit db: State, id: PostId, take exchange: Exchange, earlier: Text) {
  PostId { dispute_id, number, place } = id
  dispute = db.disputes.get(dispute_id) else panic("an exchange belongs to a dispute")
  db.earlier_wordings.insert((dispute_id, number, place, dispute.revision), earlier)
  db.exchanges.put((dispute_id, number), exchange)
  save_revised(edit db, dispute_id, dispute)
}
