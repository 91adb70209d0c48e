// An ended dispute's record, for the group's minutes. It has no room for a point, or for any draft
// but the agreement.
import calls
import server/backend { Now, User }
import ./access
import ./overview { Overview }
import ./shown_drafts { NamedTerms }
import ./state { State }
import ./transcript { Acceptance }
import ./transcript_spec { shows_agreement }

pub data Minutes {
  overview: Overview,  // An ending is final, so `changed_at` is when it ended.
  agreement: NamedTerms?,
  summaries: List<AcceptedSummary>,
  cut_short_speaker: Text?,  // whose last point is missing
}

pub data AcceptedSummary { speaker: Text, listener: Text, acceptance: Acceptance }

export query read(user: User, db: State, now: Now, id: Text) -> Minutes {
  claim succeeds == (db.disputes.row(id)?.ending is not none)
  claim if succeeds { shows_agreement(db, id, result.agreement) }

  if access.dispute(db, user, id).ending is none {
    fail calls.not_found("This dispute is still open, so it has no record yet.")
  }

  said = transcript.read(user, db, now, id)
  Minutes {
    overview: said.overview,
    agreement: said.agreement,
    summaries: said.exchanges.filter_map(it => some(AcceptedSummary {
      speaker: it.speaker,
      listener: it.listener,
      acceptance: try it.acceptance,
    })),
    cut_short_speaker: said.exchanges.last_where(it => it.cut_short is not none)?.speaker,
  }
}
