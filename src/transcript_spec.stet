// What a reader has to be shown of a dispute. The claims in transcript.stet are written with
// these, which share no helper with the code that they judge.
import ../share/terms { Terms }
import ./dispute { Dispute }
import ./drafting { Draft, Drafting, SideNames }
import ./exchange { Exchange, Step }
import ./history { latest_drafting }
import ./shown_drafts { ShownDraft }
import ./state { State }
import ./transcript { Acceptance, CutShort, ShownExchange }

// The point and each step are shown as they were saved, under the right names.
pub spec fn shows_words(
  db: State,
  dispute: Dispute,
  saved: Exchange,
  shown: ShownExchange,
) -> Bool {
  is_openers = saved.speaker_id == dispute.opener_id

  shown.point == saved.point
    and (shown.side is :opener) == is_openers
    and shown.speaker == name(db, saved.speaker_id)
    and shown.listener == name(db, if is_openers { dispute.opponent_id } else { dispute.opener_id })
    and shown.steps.size == saved.steps.size
    and every i, step in saved.steps {
      shown.steps[i].act == step.act and shown.steps[i].author == name(db, step.author_id)
    }
}

// A post is marked as fixed just if it has an earlier wording.
pub spec fn shows_fixes(db: State, id: Text, number: Int, shown: Set<Int>) -> Bool {
  every place: Int {
    shown.has(place) == any revision: Int {
      db.earlier_wordings.row((id, number, place, revision)) is not none
    }
  }
}

// There's an acceptance just if the last step accepted a summary. It has that summary, and says who
// gave the verdict.
pub spec fn shows_verdict(db: State, saved: Exchange, shown: Acceptance?) -> Bool {
  verdict = saved.steps.last() else return shown is none
  if verdict.act is not (:accepted | :ruled_fair(_)) { return shown is none }

  acceptance = shown else return false
  is_last_summary(saved.steps, acceptance.summary)
    and acceptance.accepted_by == name(db, verdict.author_id)
    and acceptance.is_ruling == (verdict.act is :ruled_fair(_))
}

// A point is marked as cut short just if its dispute has ended, and no summary of it was accepted.
pub spec fn shows_cut_short(dispute: Dispute, saved: Exchange, shown: CutShort?) -> Bool {
  is_accepted = saved.steps.last()?.act is some(:accepted | :ruled_fair(_))
  (shown is not none) == (dispute.ending is not none and not is_accepted)
}

// Each draft is shown once and in order, as it was saved, under its author's name.
pub spec fn shows_drafts(db: State, saved: Drafting?, shown: [ShownDraft]) -> Bool {
  drafting = saved else return shown.is_empty()
  shown.size == drafting.earlier.size + 1
    and shows_draft(db, drafting.current, shown[drafting.earlier.size])
    and every i, draft in drafting.earlier { shows_draft(db, draft, shown[i]) }
}

spec fn shows_draft(db: State, saved: Draft, shown: ShownDraft) -> Bool {
  identical(shown.terms, saved.terms)
    and shown.names == saved.names
    and shown.signers == saved.signers
    and shown.author == name(db, saved.author_id)
}

// There's an agreement just if the dispute ended in one. It's the last draft, word for word,
// with the names that were saved in it.
pub spec fn shows_agreement(db: State, id: Text, shown: Terms?, names: SideNames?) -> Bool {
  if db.disputes.row(id)?.ending?.outcome != :agreed { return shown is none }

  draft = latest_drafting(db, id)?.current else return false
  identical(shown, some(draft.terms)) and names == draft.names
}

spec fn is_last_summary(steps: [Step], text: Text) -> Bool {
  any at, step in steps {
    step.act is :summarized(summary)
      and summary == text
      and every later in at + 1..steps.size { steps[later].act is not :summarized(_) }
  }
}

spec fn name(db: State, member_id: Text) -> Text { db.names.row(member_id) else "" }
