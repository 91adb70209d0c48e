// How well each member has listened, over all of their disputes.
import fields
import server/backend { User }
import ./access
import ./dispute { Dispute }
import ./exchange { Exchange }
import ./state { State }

pub data Record {
  name: Text,
  disputes: Int = 0,  // in which they've had a side
  accepted: Int = 0,  // of the summaries that they wrote
  first_tries: Int = 0,
  marks: Int = 0,
  rulings: Int = 0,
}

pub Record is fields.Fields

// An invitation counts for nobody until the other side is taken.
export query all(user: User, db: State) -> List<Record> {
  var records = Map<Text, Record>()
  for row in db.names.all() { records[row.key()] = Record { name: row.value() } }

  for row in access.disputes_by_activity(db, user) {
    (id, dispute) = (row.key(), row.value())
    if dispute.opponent_position is none { continue }
    record_of(edit records, dispute.opener_id).disputes += 1
    record_of(edit records, dispute.opponent_id).disputes += 1
    for (key, exchange) in access.exchanges(db, user, id) {
      count_exchange(edit records, dispute, exchange, marks: db.marks.count_under(key))
    }
  }

  records.values().filter(record => record.disputes > 0 or record.rulings > 0)
}

fn count_exchange(
  edit records: Map<Text, Record>,
  dispute: Dispute,
  exchange: Exchange,
  marks: Int,
) {
  for step in exchange.steps {
    if step.act is :ruled_fair(_) | :ruled_unfair(_) {
      record_of(edit records, step.author_id).rulings += 1
    }
  }

  if exchange.stage() is not :accepted { return }
  edit listener = record_of(edit records, dispute.listener_id(exchange))
  listener.accepted += 1
  listener.marks += marks
  if exchange.return_count() == 0 { listener.first_tries += 1 }
}

fn record_of(edit records: Map<Text, Record>, member_id: Str) -> edit Record {
  records.get(member_id) else panic("everyone who has had a part has a name")
}
