// What's true of all the saved exchanges. A new release audits the rows that it finds, and every
// change is proved to keep them sound. The proofs about moves and summaries rest on that.
import ./dispute { Dispute }
import ./drafting { Drafting }
import ./exchange { Exchange }
import ./exchange_rules { is_accepted }
import ./state { State }

pub spec fn is_sound(db: State) -> Bool {
  every key: (Text, Int) { is_sound_at(db, key) }
}

spec fn is_sound_at(db: State, key: (Text, Int)) -> Bool {
  exchange = db.exchanges.row(key) else return true
  (id, number) = key
  1 <= number <= exchange_count(db, id)
    and latest(db, id) is not none
    and (number == 1 or answers(exchange, db.exchanges.row((id, number - 1))))
    and belongs_to(exchange, db.disputes.row(id))
}

pub proof fn new_state_is_sound() { claim is_sound(State {}) }

pub spec fn latest(db: State, id: Text) -> Exchange? {
  number = exchange_count(db, id)
  if number > Int.max_value() { return none }  // A proof's numbers have no limit, but a key's do.
  db.exchanges.row((id, number))
}

pub spec fn latest_drafting(db: State, id: Text) -> Drafting? {
  number = exchange_count(db, id)
  if number > Int.max_value() { return none }
  db.draftings.row((id, number))
}

pub spec fn exchange_count(db: State, id: Text) -> Int { db.exchanges.count_in(:under(id)) }

// This reads every exchange, so it's for a start and not for each change.
pub fn passes_audit(db: State) -> Bool {
  claim result == is_sound(db)

  db.exchanges.all().keys().all(key => is_in_place(db, key))
}

fn is_in_place(db: State, key: (Text, Int)) -> Bool {
  claim result == is_sound_at(db, key)

  exchange = db.exchanges.get(key) else return true
  (id, number) = key
  1 <= number <= db.exchanges.count_under(id)
    and db.latest_exchange(id) is not none
    and (number == 1 or answers(exchange, db.exchanges.get((id, number - 1))))
    and belongs_to(exchange, db.disputes.get(id))
}

fn answers(rebuttal: Exchange, previous: Exchange?) -> Bool {
  previous is some(earlier) and is_accepted(earlier) and earlier.speaker_id != rebuttal.speaker_id
}

fn belongs_to(exchange: Exchange, found: Dispute?) -> Bool {
  dispute = found else return false
  dispute.opponent_position is not none
    and dispute.has_side(exchange.speaker_id)
    and begins_with_summary(exchange)
}

pub fn begins_with_summary(exchange: Exchange) -> Bool {
  exchange.steps.first()?.act is none | some(:summarized(_))
}
