// The moves by which two sides come to an agreement. Each is a turn like those in moves.stet.
import calls { Seen }
import server/backend { Tx, User }
import ../share/terms { Terms }
import ../share/turns { Task, max_drafts }
import ./access
import ./account { side_names }
import ./dispute { Dispute, Ending }
import ./drafting { Draft, Drafting }
import ./drafting_spec {
  drafts_sent, last_draft, returns_rebuttal, sends_draft, signs_draft, writes_draft,
}
import ./history { exchange_count, latest_drafting }
import ./move_spec { is_due, waits_on }
import ./revisions { Version, begin_move, finish_move }
import ./state { State }

export mutation propose(
  user: User,
  edit db: State,
  edit tx: Tx,
  seen: Seen<Version>,
  terms: Terms,
) {
  spec dispute_id = seen.value.dispute_id
  claim succeeds
    == (is_due(old db, seen.value, user.id, :rebut)
      and exchange_count(old db, dispute_id) >= 2
      and drafts_sent(old db, dispute_id) == 0)
  claim if succeeds { sends_draft(old db, db, dispute_id, user.id, terms) }

  id = seen.value.dispute_id
  access.check_not_barred(db, user, id)
  dispute = begin_move(db, user, seen, :rebut)
  draft = new_draft(db, dispute, user, terms, tx.now)
  save(edit db, id, dispute, Drafting { current: draft }, tx.now)
}

export mutation amend(user: User, edit db: State, edit tx: Tx, seen: Seen<Version>, terms: Terms) {
  spec dispute_id = seen.value.dispute_id
  spec is_changed = last_draft(old db, dispute_id) is some(last) and not terms.reads_as(last.terms)
  claim succeeds
    == (is_due(old db, seen.value, user.id, :answer_draft)
      and drafts_sent(old db, dispute_id) < 3
      and is_changed)

  // The store's rules let nobody ask the moderator before the third draft.
  claim if succeeds and latest_drafting(old db, dispute_id)?.asker is none {
    sends_draft(old db, db, dispute_id, user.id, terms)
  }

  id = seen.value.dispute_id
  dispute = begin_move(db, user, seen, :answer_draft)
  drafting = under_way(db, id)
  if drafting.draft_count() >= max_drafts {
    fail calls.forbidden("Only the first two drafts can be amended.")
  }

  if terms.reads_as(drafting.current.terms) {
    fail calls.invalid("You haven't changed the draft. Change it, or sign it as it is.")
  }

  draft = new_draft(db, dispute, user, terms, tx.now)
  save(edit db, id, dispute, drafting.followed_by(draft), tx.now)
}

export mutation ask_moderator(user: User, edit db: State, edit tx: Tx, seen: Seen<Version>) {
  spec dispute_id = seen.value.dispute_id
  claim succeeds
    == (is_due(old db, seen.value, user.id, :answer_draft) and drafts_sent(old db, dispute_id) == 3)
  claim if succeeds {
    db.disputes.row(dispute_id) is some(saved)
      and waits_on(db, dispute_id, saved.moderator_id, :write_draft)
  }

  id = seen.value.dispute_id
  dispute = begin_move(db, user, seen, :answer_draft)
  drafting = under_way(db, id)
  if drafting.draft_count() != max_drafts {
    fail calls.forbidden("You can only ask the moderator in answer to the third draft.")
  }

  save(edit db, id, dispute, Drafting { ..drafting, asker: dispute.side_of(user.id) }, tx.now)
}

export mutation write_draft(
  user: User,
  edit db: State,
  edit tx: Tx,
  seen: Seen<Version>,
  terms: Terms,
) {
  claim succeeds == is_due(old db, seen.value, user.id, :write_draft)
  claim if succeeds { writes_draft(old db, db, seen.value.dispute_id, terms) }

  id = seen.value.dispute_id
  dispute = begin_move(db, user, seen, :write_draft)
  draft = new_draft(db, dispute, user, terms, tx.now)
  save(edit db, id, dispute, under_way(db, id).followed_by(draft), tx.now)
}

export mutation sign(user: User, edit db: State, edit tx: Tx, seen: Seen<Version>) {
  claim succeeds == is_due(old db, seen.value, user.id, :answer_draft)
  claim if succeeds { signs_draft(old db, db, seen.value.dispute_id, user.id) }

  id = seen.value.dispute_id
  var dispute = begin_move(db, user, seen, :answer_draft)
  var drafting = under_way(db, id)
  if drafting.current.signers is :nobody {
    drafting.current.signers = :only(dispute.side_of(user.id))
  } else {
    drafting.current.signers = :both
    dispute.ending = Ending { outcome: :agreed, author_id: user.id }
  }

  save(edit db, id, dispute, drafting, tx.now)
}

// A side does this in place of answering a draft, and the moderator in place of writing one.
export mutation set_aside(user: User, edit db: State, edit tx: Tx, seen: Seen<Version>) {
  claim succeeds
    == (is_due(old db, seen.value, user.id, :answer_draft)
      or is_due(old db, seen.value, user.id, :write_draft))
  claim if succeeds { returns_rebuttal(old db, db, seen.value.dispute_id) }

  id = seen.value.dispute_id
  task: Task = if db.turn_in(id)?.task == :write_draft { :write_draft } else { :answer_draft }
  dispute = begin_move(db, user, seen, task)
  save(edit db, id, dispute, Drafting { ..under_way(db, id), set_aside_by: user.id }, tx.now)
}

// A side who sends a draft signs it by doing so.
fn new_draft(db: State, dispute: Dispute, user: User, terms: Terms, now: Moment) -> Draft {
  Draft {
    author_id: user.id,
    at: now,
    terms,
    signers: if dispute.has_side(user.id) { :only(dispute.side_of(user.id)) } else { :nobody },
    names: side_names(db, dispute),
  }
}

fn under_way(db: State, id: Str) -> Drafting {
  db.latest_drafting(id) else panic("these tasks only come up in a drafting")
}

fn save(edit db: State, id: Str, take dispute: Dispute, take drafting: Drafting, now: Moment) {
  db.draftings.put((id, db.exchanges.count_under(id)), drafting)
  finish_move(edit db, id, dispute, now)
}
