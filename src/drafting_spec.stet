// What the moves in agreements.stet have to do. Like move_spec.stet, this is never built.
import ../share/terms { Terms }
import ./drafting { Draft, Signers }
import ./history { latest, latest_drafting }
import ./move_spec { other_side, waits_on }
import ./state { State }

// How many drafts have been sent since a summary was last accepted.
pub spec fn drafts_sent(db: State, id: Text) -> Int {
  drafting = latest_drafting(db, id) else return 0
  drafting.earlier.size + 1
}

pub spec fn last_draft(db: State, id: Text) -> Draft? { latest_drafting(db, id)?.current }

// The terms are saved as typed, with just their sender's signature, and go to the other side.
pub spec fn sends_draft(
  before: State,
  after: State,
  id: Text,
  side_id: Text,
  terms: Terms,
) -> Bool {
  dispute = before.disputes.row(id) else return false
  signers: Signers = :only(if side_id == dispute.opener_id { :opener } else { :opponent })
  adds_draft(before, after, id, terms, signers)
    and waits_on(after, id, other_side(dispute, side_id), :answer_draft)
}

// The terms are saved as typed, with no signature, and go to the side who asked.
pub spec fn writes_draft(before: State, after: State, id: Text, terms: Terms) -> Bool {
  dispute = before.disputes.row(id) else return false
  asker = latest_drafting(before, id)?.asker else return false
  asker_id = if asker is :opener { dispute.opener_id } else { dispute.opponent_id }
  adds_draft(before, after, id, terms, :nobody) and waits_on(after, id, asker_id, :answer_draft)
}

spec fn adds_draft(before: State, after: State, id: Text, terms: Terms, signers: Signers) -> Bool {
  draft = last_draft(after, id) else return false
  identical(draft.terms, terms)
    and draft.signers == signers
    and drafts_sent(after, id) == drafts_sent(before, id) + 1
}

// A first signature sends the draft to the other side, and a second ends the dispute.
pub spec fn signs_draft(before: State, after: State, id: Text, side_id: Text) -> Bool {
  dispute = after.disputes.row(id) else return false
  if last_draft(before, id)?.signers == :nobody {
    waits_on(after, id, other_side(dispute, side_id), :answer_draft)
  } else {
    dispute.ending?.outcome == :agreed
  }
}

// The rebuttal is still that of the side who said the last point back.
pub spec fn returns_rebuttal(before: State, after: State, id: Text) -> Bool {
  dispute = before.disputes.row(id) else return false
  exchange = latest(before, id) else return false
  waits_on(after, id, other_side(dispute, exchange.speaker_id), :rebut)
}
