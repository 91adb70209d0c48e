// How a drafting may change. `State.rules` applies these to every change, whichever code made it.
// Apart from `moves_in_turn`, they don't use the code that works out stages and turns, so that a
// mistake there can't get past them.
import server/saved_state { Tx }
import ../share/turns { Side }
import ./dispute { Dispute }
import ./drafting { Draft, Drafting, Signers }
import ./exchange_rules { is_accepted }
import ./state { State }

pub inline fn apply(before: State, after: State, edit tx: Tx) {
  proposal_is_allowed = tx.keeps_rule(
    "a proposal takes the place of its author's rebuttal, once both sides have been said back",
    proposals_replace_rebuttals(before, after, tx.user_id),
  )
  proved require proposal_is_allowed

  answer_is_in_turn = tx.keeps_rule(
    "only the person whom a drafting waits on can add to it",
    moves_in_turn(before, after, tx.user_id),
  )
  proved require answer_is_in_turn

  signatures_are_own = tx.keeps_rule(
    "each side signs for themselves, and a draft is never changed or removed",
    drafts_are_kept(before, after, tx.user_id),
  )
  proved require signatures_are_own

  names_are_current = tx.keeps_rule(
    "a draft is saved with the names that the sides have when it's sent",
    new_drafts_have_current_names(before, after),
  )
  proved require names_are_current

  draft_count_is_allowed = tx.keeps_rule(
    "the sides send up to three drafts, and the moderator a fourth if they're asked",
    moderator_writes_the_fourth(before, after),
  )
  proved require draft_count_is_allowed

  agreement_ends_dispute = tx.keeps_rule(
    "a draft that both sides have signed ends its dispute",
    second_signatures_end_disputes(before, after),
  )
  proved require agreement_ends_dispute
}

// The sides listen in turn, so from the second exchange on, each has had a summary accepted.
fn proposals_replace_rebuttals(before: State, after: State, user_id: Str) -> Bool {
  after.draftings.all_changes(before.draftings, (key, was, _) => {
    if was is not none { return true }
    dispute = before.disputes.get(key.0) else return false
    exchange = before.exchanges.get(key) else return false
    key.1 >= 2 and is_accepted(exchange) and user_id == dispute.listener_id(exchange)
  })
}

// This counts the exchanges in `after`, so one change can't both draft and post a rebuttal.
fn moves_in_turn(before: State, after: State, user_id: Str) -> Bool {
  after.draftings.all_changes(before.draftings, (key, was, _) => {
    key.1 == after.exchanges.count_under(key.0)
      and was?.set_aside_by is none
      and before.turn_in(key.0)?.person_id == user_id
  })
}

// A change does one thing, as the user: it signs a draft, sends one, asks or sets aside.
fn drafts_are_kept(before: State, after: State, user_id: Str) -> Bool {
  after.draftings.all_changes(before.draftings, (key, was, now) => {
    Drafting { earlier, current, asker, set_aside_by } = now else return false
    dispute = before.disputes.get(key.0) else return false
    side = side_taken_by(dispute, user_id)
    is_sent = current.author_id == user_id and current.signers == with_signature(:nobody, side)
    kept = was else return is_sent and earlier.is_empty() and asker is none and set_aside_by is none

    var all_kept = copy kept.earlier
    all_kept.push(kept.current)
    signed = Draft { ..kept.current, signers: with_signature(kept.current.signers, side) }
    drafts_differ = earlier != kept.earlier or current != kept.current
    match (drafts_differ, asker != kept.asker, set_aside_by != kept.set_aside_by) {
      (true, false, false) if earlier == kept.earlier => current == signed
      (true, false, false) => is_sent and earlier == all_kept
      (false, true, false) => kept.asker is none and asker == side
      (false, false, true) => set_aside_by == user_id
      else => false
    }
  })
}

// `drafts_are_kept` then keeps them, with the rest of the draft.
fn new_drafts_have_current_names(before: State, after: State) -> Bool {
  after.draftings.all_changes(before.draftings, (key, was, now) => {
    drafting = now else return true
    if was?.earlier.size == drafting.earlier.size { return true }

    dispute = before.disputes.get(key.0) else return false
    names = drafting.current.names else return false
    names.opener == (before.names.get(dispute.opener_id) else "")
      and names.opponent == (before.names.get(dispute.opponent_id) else "")
  })
}

fn moderator_writes_the_fourth(before: State, after: State) -> Bool {
  after.draftings.all_changes(before.draftings, (key, was, now) => {
    kept = was else return true
    drafting = now else return true
    dispute = before.disputes.get(key.0) else return false
    count = drafting.earlier.size + 1
    if drafting.asker != kept.asker and count != 3 { return false }
    if drafting.earlier.size == kept.earlier.size { return true }

    if drafting.current.author_id == dispute.moderator_id {
      count == 4 and kept.asker is not none
    } else {
      count <= 3
    }
  })
}

// `right_person_ends` has the converse, and an ending is final, so there's only one such draft.
fn second_signatures_end_disputes(before: State, after: State) -> Bool {
  after.draftings.all_changes(before.draftings, (key, _, now) => {
    now?.current.signers != :both or after.disputes.get(key.0)?.ending?.outcome == :agreed
  })
}

fn side_taken_by(dispute: Dispute, user_id: Str) -> Side? {
  if user_id == dispute.opener_id { return :opener }
  if user_id == dispute.opponent_id { :opponent } else { none }
}

// Someone who has no side adds nothing, and nor does a side who has already signed.
fn with_signature(signers: Signers, side: Side?) -> Signers {
  signer = side else return signers
  if signers is :nobody or signers == :only(signer) { :only(signer) } else { :both }
}
