// What a reader has to be shown of a dispute. The claims in transcript.stet are written with
// these, which share no helper with the code that they judge.
import ./dispute { Dispute }
import ./drafting { Draft, Drafting }
import ./exchange { Exchange, Step }
import ./history { latest_drafting }
import ./shown_drafts { NamedTerms, ShownDraft }
import ./state { State }
import ./transcript { Acceptance, CutShort, ShownExchange }

// The point and each step are shown as they were saved, under the right names.
pub spec fn shows_words(
  db: State,
  dispute: Dispute,
  saved: Exchange,
  shown: ShownExchange,
) -> Bool {
  is_openers = saved.speaker_id == dispute.opener_id

  shown.point == saved.point
    and (shown.side is :opener) == is_openers
    and shown.speaker == name(db, saved.speaker_id)
    and shown.listener == name(db, if is_openers { dispute.opponent_id } else { dispute.opener_id })
    and shown.steps.size == saved.steps.size
    and every i, step in saved.steps {
      shown.steps[i].act == step.act and shown.steps[i].author == name(db, step.author_id)
    }
}

// A post is marked as fixed just if it has an earlier wording.
pub spec fn shows_fixes(db: State, id: Text, number: Int, shown: Set<Int>) -> Bool {
  every place: Int {
    shown.has(place) == any revision: Int {
      db.earlier_wordings.row((id, number, place, revision)) is not none
    }
  }
}

// There's an acceptance just if the last step accepted a summary. It has that summary, and says who
// gave the verdict.
pub spec fn shows_verdict(db: State, saved: Exchange, shown: Acceptance?) -> Bool {
  verdict = saved.steps.last() else return shown is none
  if verdict.act is not (:accepted | :ruled_fair(_)) { return shown is none }

  acceptance = shown else return false
  is_last_summary(saved.steps, acceptance.summary)
    and acceptance.accepted_by == name(db, verdict.author_id)
    and acceptance.is_ruling == (verdict.act is :ruled_fair(_))
}

// A point is marked as cut short just if its dispute has ended, and no summary of it was accepted.
pub spec fn shows_cut_short(dispute: Dispute, saved: Exchange, shown: CutShort?) -> Bool {
  is_accepted = saved.steps.last()?.act is some(:accepted | :ruled_fair(_))
  (shown is not none) == (dispute.ending is not none and not is_accepted)
}

// Each draft is shown once and in order, as it was saved, under its author's name.
pub spec fn shows_drafts(
  db: State,
  dispute: Dispute,
  saved: Drafting?,
  shown: [ShownDraft],
) -> Bool {
  drafting = saved else return shown.is_empty()
  shown.size == drafting.earlier.size + 1
    and shows_draft(db, dispute, drafting.current, shown[drafting.earlier.size])
    and every i, draft in drafting.earlier { shows_draft(db, dispute, draft, shown[i]) }
}

spec fn shows_draft(db: State, dispute: Dispute, saved: Draft, shown: ShownDraft) -> Bool {
  shows_terms(db, dispute, saved, shown.content)
    and shown.signers == saved.signers
    and shown.author == name(db, saved.author_id)
}

// There's an agreement just if the dispute ended in one, and it's the last draft.
pub spec fn shows_agreement(db: State, id: Text, shown: NamedTerms?) -> Bool {
  dispute = db.disputes.row(id) else return shown is none
  if dispute.ending?.outcome != :agreed { return shown is none }

  draft = latest_drafting(db, id)?.current else return false
  shown is some(agreement) and shows_terms(db, dispute, draft, agreement)
}

// The terms are word for word, and come with the sides' current names and any that were saved.
spec fn shows_terms(db: State, dispute: Dispute, saved: Draft, shown: NamedTerms) -> Bool {
  identical(shown.terms, saved.terms)
    and shown.names_now.opener == name(db, dispute.opener_id)
    and shown.names_now.opponent == name(db, dispute.opponent_id)
    and shown.names_then == (saved.names else shown.names_now)
}

spec fn is_last_summary(steps: [Step], text: Text) -> Bool {
  any at, step in steps {
    step.act is :summarized(summary)
      and summary == text
      and every later in at + 1..steps.size { steps[later].act is not :summarized(_) }
  }
}

spec fn name(db: State, member_id: Text) -> Text { db.names.row(member_id) else "" }
