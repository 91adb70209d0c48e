// No release has saved such rows, so these tests make them by hand.
import ../share/posts { Act }
import ./dispute { bees }
import ./exchange { anns_exchange }

fn audit(rows: [(Int, Exchange)], dispute: Dispute? = bees()) -> Bool {
  var db = State {}
  if dispute is some(saved) { db.disputes.insert("bees", saved) }
  for (number, exchange) in rows { db.exchanges.insert(("bees", number), exchange) }
  passes_audit(db)
}

fn point_by(speaker_id: Str, acts: [Act] = []) -> Exchange {
  Exchange { ..anns_exchange(acts), speaker_id }
}

fn accepted_point() -> Exchange { point_by("ann", [:summarized("So"), :accepted]) }

test "exchanges are numbered from 1, with no gaps" {
  expect audit([]) and audit([(1, accepted_point()), (2, point_by("bo"))])
  expect not audit([(each(0, 2), accepted_point())])
  expect not audit([(1, accepted_point()), (3, point_by("bo"))])
}

test "each later point answers an accepted one by the other side" {
  expect not audit([(1, point_by("ann", [:summarized("So")])), (2, point_by("bo"))])
  expect not audit([(1, accepted_point()), (2, point_by("ann"))])
}

test "a point is a side's, in a dispute that has both of its sides" {
  expect not audit([(1, point_by("mo"))])
  expect not audit([(1, point_by("ann"))], none)
  expect not audit([(1, point_by("ann"))], Dispute { ..bees(), opponent_position: none })
}

test "no verdict comes before the first summary" {
  expect not audit([(1, point_by("ann", [:accepted]))])
}
