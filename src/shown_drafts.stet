// What a reader is sent of a dispute's drafts.
import ../share/terms { Terms }
import ../share/turns { Side, max_drafts }
import ./account { name_of }
import ./dispute { Dispute }
import ./drafting { Drafting, Signers }
import ./state { State }

pub data ShownDraft {
  key number: Int,  // from 1 in each drafting
  author: Text,
  side: Side?,  // the author's, or none for a moderator
  at: Moment,
  terms: Terms,
  signers: Signers,
  asker: Text?,  // who answered it by asking the moderator
  fate: Fate,
}

pub type Fate = awaited | replaced(by: Text) | set_aside(by: Text) | agreed | cut_short

pub fn drafts_of(db: State, dispute: Dispute, found: Drafting?) -> List<ShownDraft> {
  drafting = found else return []
  List.filled_by(drafting.draft_count(), i => shown_draft(db, dispute, drafting, i))
}

fn shown_draft(db: State, dispute: Dispute, drafting: Drafting, index: Int) -> ShownDraft {
  draft = drafting.draft_at(index)
  asker = if index + 1 == max_drafts { drafting.asker } else { none }
  ShownDraft {
    number: index + 1,
    author: name_of(db, draft.author_id),
    side: if dispute.has_side(draft.author_id) { dispute.side_of(draft.author_id) } else { none },
    at: draft.at,
    terms: draft.terms,
    signers: draft.signers,
    asker: asker.map(side => name_of(db, dispute.id_of(side))),
    fate: fate_of(db, dispute, drafting, index),
  }
}

fn fate_of(db: State, dispute: Dispute, drafting: Drafting, index: Int) -> Fate {
  if index < drafting.earlier.size {
    return :replaced(name_of(db, drafting.draft_at(index + 1).author_id))
  }

  if drafting.current.signers is :both { return :agreed }
  if drafting.set_aside_by is some(person_id) { return :set_aside(name_of(db, person_id)) }
  if dispute.ending is none { :awaited } else { :cut_short }
}

pub fn agreement_of(dispute: Dispute, latest: Drafting?) -> Terms? {
  if dispute.ending?.outcome != :agreed { return none }

  drafting = latest else panic("an agreement is its dispute's last draft")
  drafting.current.terms
}
