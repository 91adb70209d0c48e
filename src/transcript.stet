// Everything that has been said in one dispute.
import time
import server/backend { Now, User }
import ../share/posts { ShownStep }
import ../share/turns { Side }
import ./access
import ./account { name_of }
import ./dispute { Dispute, Outcome }
import ./exchange { Exchange }
import ./history
import ./move_spec
import ./overview { Overview, overview_of }
import ./revisions { Version }
import ./shown_drafts { NamedTerms, ShownDraft, agreement_of, drafts_of }
import ./state { State }
import ./transcript_spec {
  shows_agreement, shows_cut_short, shows_drafts, shows_fixes, shows_verdict, shows_words,
}

pub data Transcript {
  version: Version,
  overview: Overview,
  agreement: NamedTerms?,
  exchanges: List<ShownExchange>,
  handovers: List<ShownHandover>,
  allowed_outcomes: List<Outcome>,
  bar_to_proposing: Text?,
  may_hand_over: Bool,
  is_moderator_disabled: Bool,  // false once the dispute has ended
}

pub data ShownExchange {
  key number: Int,
  side: Side,  // the speaker's
  speaker: Text,
  listener: Text,
  point: Text,
  made_at: Moment,
  steps: List<ShownStep>,
  fixed_places: Set<Int>,
  fixable: Fixable?,  // the last post, if this reader can still fix it
  return_count: Int,
  acceptance: Acceptance?,
  cut_short: CutShort?,
  drafts: List<ShownDraft>,  // sent in place of its rebuttal
}

// How far an exchange had got, if its dispute ended before a summary was accepted.
pub type CutShort = before_summary | before_ruling | before_acceptance

pub data Fixable { place: Int, time_left: time.Milliseconds }
pub data ShownHandover { author: Text, predecessor: Text, successor: Text, at: Moment }
pub data Acceptance { summary: Text, accepted_by: Text, is_ruling: Bool, marks: Marks }
pub data Marks { dispute_id: Text, number: Int, count: Int, is_mine: Bool, may_mark: Bool }

export query read(user: User, db: State, now: Now, id: Text) -> Transcript {
  claim succeeds == (db.disputes.row(id) is not none)
  claim if succeeds {
    move_spec.is_current(db, result.version) and result.version.dispute_id == id
  }

  claim if succeeds { shows_agreement(db, id, result.agreement) }

  // Each of the dispute's exchanges is shown once, in order, and nothing else is.
  claim if succeeds {
    every number: Int {
      if db.exchanges.row((id, number)) is not none {
        any it in result.exchanges { it.number == number }
      }
    }
  }

  claim if succeeds {
    every i in 1..result.exchanges.size {
      result.exchanges[i - 1].number < result.exchanges[i].number
    }
  }

  claim if succeeds and db.disputes.row(id) is some(found) {
    every it in result.exchanges {
      db.exchanges.row((id, it.number)) is some(saved)
        and shows_words(db, found, saved, it)
        and shows_fixes(db, id, it.number, it.fixed_places)
        and shows_cut_short(found, saved, it.cut_short)
        and shows_drafts(db, found, db.draftings.row((id, it.number)), it.drafts)
        and if history.is_sound(db) { shows_verdict(db, saved, it.acceptance) }
    }
  }

  dispute = access.dispute(db, user, id)
  exchanges = access.exchanges(db, user, id).map((((_, number), exchange)) => {
    marks = marks_of(db, user, id, number, may_mark: access.is_reader(user, dispute))
    drafts = drafts_of(db, dispute, access.drafting(db, user, id, number))
    fixed_places = access.fixed_places(db, user, id, number)
    fixable = fixable_in(user, dispute, exchange, now)
    shown(db, dispute, number, exchange, marks, drafts, fixed_places, fixable)
  })

  Transcript {
    version: Version { dispute_id: id, revision: dispute.revision },
    overview: overview_of(db, user, id, dispute),
    agreement: agreement_of(db, dispute, db.latest_drafting(id)),
    exchanges,
    handovers: dispute.handovers.map(handover => ShownHandover {
      author: name_of(db, handover.author_id),
      predecessor: name_of(db, handover.from_id),
      successor: name_of(db, handover.to_id),
      at: handover.at,
    }),
    allowed_outcomes: access.outcomes_for(db, user, id),
    bar_to_proposing: access.bar_to_proposing(db, id),
    may_hand_over: access.oversees(user, dispute),
    is_moderator_disabled: dispute.ending is none and db.disabled.has(dispute.moderator_id),
  }
}

fn shown(
  db: State,
  dispute: Dispute,
  number: Int,
  exchange: Exchange,
  marks: Marks,
  take drafts: List<ShownDraft>,
  take fixed_places: Set<Int>,
  fixable: Fixable?,
) -> ShownExchange {
  claim result.number == number and shows_words(db, dispute, exchange, result)
  claim shows_cut_short(dispute, exchange, result.cut_short) and identical(result.drafts, drafts)
  claim identical(result.fixed_places, fixed_places)
  claim if history.begins_with_summary(exchange) { shows_verdict(db, exchange, result.acceptance) }

  ShownExchange {
    number,
    side: if exchange.speaker_id == dispute.opener_id { :opener } else { :opponent },
    speaker: name_of(db, exchange.speaker_id),
    listener: name_of(db, dispute.listener_id(exchange)),
    point: exchange.point,
    made_at: exchange.made_at,
    steps: exchange.steps.map(step => ShownStep {
      author: name_of(db, step.author_id),
      at: step.at,
      act: step.act,
    }),
    fixed_places,
    fixable,
    return_count: exchange.return_count(),
    acceptance: acceptance_of(db, exchange, marks),
    cut_short: cut_short_of(dispute, exchange),
    drafts,
  }
}

// The page gets the time that's left and not a deadline, since a phone's clock may be wrong.
fn fixable_in(user: User, dispute: Dispute, exchange: Exchange, now: Moment) -> Fixable? {
  place = exchange.last_place()
  match access.permission_to_fix(user, dispute, exchange, place, now) {
    :granted(time_left) => Fixable { place, time_left }
    :refused(_) => none
  }
}

fn cut_short_of(dispute: Dispute, exchange: Exchange) -> CutShort? {
  if dispute.ending is none { return none }
  match exchange.stage() {
    :awaiting_summary if exchange.steps.is_empty() => :before_summary
    :awaiting_summary | :awaiting_speaker => :before_acceptance
    :awaiting_moderator => :before_ruling
    :accepted => none
  }
}

fn acceptance_of(db: State, exchange: Exchange, marks: Marks) -> Acceptance? {
  summary = (try exchange.accepted_summary()).text
  verdict = try exchange.steps.last()
  Acceptance {
    summary,
    accepted_by: name_of(db, verdict.author_id),
    is_ruling: verdict.act is :ruled_fair(_),
    marks,
  }
}

fn marks_of(db: State, user: User, dispute_id: Str, number: Int, may_mark: Bool) -> Marks {
  Marks {
    dispute_id,
    number,
    count: access.mark_count(db, user, dispute_id, number),
    is_mine: access.has_marked(db, user, dispute_id, number),
    may_mark,
  }
}
