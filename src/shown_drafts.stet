// What a reader is sent of a dispute's drafts.
import ../share/terms { Terms }
import ../share/turns { Side, max_drafts }
import ./account { name_of, side_names }
import ./dispute { Dispute }
import ./drafting { Draft, Drafting, SideNames, Signers }
import ./state { State }
import ./transcript_spec { shows_drafts }

// A draft's terms, with the names that it takes to show them.
pub data NamedTerms {
  terms: Terms,
  // when it was sent, or the current ones if it's from before they were kept
  names_then: SideNames,
  names_now: SideNames,
}

pub data ShownDraft {
  key number: Int,  // from 1 in each drafting
  author: Text,
  side: Side?,  // the author's, or none for a moderator
  at: Moment,
  content: NamedTerms,
  signers: Signers,
  asker: Text?,  // who answered it by asking the moderator
  fate: Fate,
}

pub type Fate = awaited | replaced(by: Text) | set_aside(by: Text) | agreed | cut_short

pub fn drafts_of(db: State, dispute: Dispute, found: Drafting?) -> List<ShownDraft> {
  claim shows_drafts(db, dispute, found, result)

  drafting = found else return []
  people = Participants {
    sides: side_names(db, dispute),
    authors: drafting.earlier.map(draft => name_of(db, draft.author_id))
      + [name_of(db, drafting.current.author_id)],
    asker: drafting.asker.map(side => name_of(db, dispute.id_of(side))),
    set_aside_by: drafting.set_aside_by.map(person_id => name_of(db, person_id)),
  }

  shown_drafts(dispute, drafting, people)
}

// Their names are looked up first, since privacy.stet's proofs can't follow the State into
// `filled_by`.
data Participants { sides: SideNames, authors: List<Text>, asker: Text?, set_aside_by: Text? }

fn shown_drafts(dispute: Dispute, drafting: Drafting, people: Participants) -> List<ShownDraft> {
  List.filled_by(drafting.draft_count(), index => {
    draft = drafting.draft_at(index)
    ShownDraft {
      number: index + 1,
      author: people.authors[index],
      side: if dispute.has_side(draft.author_id) { dispute.side_of(draft.author_id) } else { none },
      at: draft.at,
      content: named_terms(draft, people.sides),
      signers: draft.signers,
      asker: if index + 1 == max_drafts { people.asker } else { none },
      fate: fate_of(dispute, drafting, people, index),
    }
  })
}

fn fate_of(dispute: Dispute, drafting: Drafting, people: Participants, index: Int) -> Fate {
  if people.authors.get(index + 1) is some(next_author) { return :replaced(next_author) }
  if drafting.current.signers is :both { return :agreed }
  if people.set_aside_by is some(name) { return :set_aside(name) }
  if dispute.ending is none { :awaited } else { :cut_short }
}

pub fn agreement_of(db: State, dispute: Dispute, latest: Drafting?) -> NamedTerms? {
  if dispute.ending?.outcome != :agreed { return none }

  drafting = latest else panic("an agreement is its dispute's last draft")
  named_terms(drafting.current, side_names(db, dispute))
}

fn named_terms(draft: Draft, names_now: SideNames) -> NamedTerms {
  NamedTerms { terms: draft.terms, names_then: draft.names else names_now, names_now }
}
