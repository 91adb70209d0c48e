// How a dispute's own row may change. `State.rules` applies these to every change. They don't use
// access.stet or the code that works out turns, so that a mistake there can't get past them.
import server/saved_state { Tx }
import ./dispute { Dispute, Handover }
import ./exchange_rules { holds_up_rebuttal, is_accepted }
import ./roles { Role }
import ./state { State }

pub inline fn apply(before: State, after: State, edit tx: Tx) {
  positions_are_own = tx.keeps_rule(
    "each side states their own position, and a dispute is never reworded or removed",
    sides_speak_for_themselves(before, after, tx.user_id),
  )
  proved require positions_are_own

  endings_stand = tx.keeps_rule(
    "an ending is in its author's name, and is final",
    endings_are_final(before, after) and endings_are_signed(before, after, tx.user_id),
  )
  proved require endings_stand

  ender_is_allowed = tx.keeps_rule(
    "a dispute is only ended by someone who may end it in that way",
    right_person_ends(before, after, tx.user_id, tx.role),
  )
  proved require ender_is_allowed

  replacer_is_allowed = tx.keeps_rule(
    "only the moderator, or staff who have no side, can replace the moderator",
    sides_keep_their_moderator(before, after, tx.user_id, tx.role),
  )
  proved require replacer_is_allowed

  handover_is_recorded = tx.keeps_rule(
    "each change of moderator is recorded in its author's name, and the record is kept",
    handovers_are_recorded(before, after, tx.user_id),
  )
  proved require handover_is_recorded

  revision_is_raised = tx.keeps_rule(
    "every change to a dispute, its exchanges or its drafts raises its revision",
    revisions_go_up(before, after),
  )
  proved require revision_is_raised
}

fn sides_speak_for_themselves(before: State, after: State, user_id: Str) -> Bool {
  after.disputes.all_changes(before.disputes, (_, was, now) => {
    dispute = now else return false
    earlier = was else return dispute.opener_id == user_id and dispute.opponent_position is none
    is_taking_side = earlier.opponent_position is none and user_id == earlier.opponent_id

    dispute.question == earlier.question
      and dispute.opener_id == earlier.opener_id
      and dispute.opponent_id == earlier.opponent_id
      and dispute.opener_position == earlier.opener_position
      and (dispute.opponent_position == earlier.opponent_position or is_taking_side)
  })
}

fn endings_are_final(before: State, after: State) -> Bool {
  after.disputes.all_old_rows(before.disputes, dispute => dispute.ending is none)
}

fn sides_keep_their_moderator(before: State, after: State, user_id: Str, rank: Int) -> Bool {
  after.disputes.all_changes(before.disputes, (_, was, now) => {
    earlier = was else return true
    dispute = now else return true
    dispute.moderator_id == earlier.moderator_id or is_in_charge(earlier, user_id, rank)
  })
}

// A change of moderator adds one true handover, in the user's name. Nothing else touches the list.
fn handovers_are_recorded(before: State, after: State, user_id: Str) -> Bool {
  after.disputes.all_changes(before.disputes, (_, was, now) => {
    dispute = now else return true
    earlier = was else return dispute.handovers.is_empty()
    (from_id, to_id) = (earlier.moderator_id, dispute.moderator_id)
    if to_id == from_id { return dispute.handovers == earlier.handovers }

    var expected = copy earlier.handovers
    expected.push(Handover { author_id: user_id, from_id, to_id, at: dispute.changed_at })
    dispute.handovers == expected
  })
}

// Nobody is shown as persuaded, or as having withdrawn, unless they said so.
fn endings_are_signed(before: State, after: State, user_id: Str) -> Bool {
  after.disputes.all_new_values(
    before.disputes,
    dispute => dispute.ending,
    ending => ending is none or ending?.author_id == user_id,
  )
}

// A side's ending is judged by where it leaves the dispute, so one change can't both take a side
// and decline, or both post a rebuttal and end in place of one.
fn right_person_ends(before: State, after: State, user_id: Str, rank: Int) -> Bool {
  after.disputes.all_changes(before.disputes, (id, was, now) => {
    dispute = now else return true
    ending = dispute.ending else return true
    earlier = was else return false
    is_only_invited = user_id == dispute.opponent_id and dispute.opponent_position is none
    match ending.outcome {
      :declined => is_only_invited
      :persuaded | :still_differ => {
        latest = after.latest_exchange(id) else return false
        is_accepted(latest)
          and user_id == dispute.listener_id(latest)
          and not holds_up_rebuttal(after.latest_drafting(id))
      }
      :withdrawn => is_a_side(dispute, user_id) and not is_only_invited
      :closed => is_in_charge(earlier, user_id, rank)
      :agreed => is_a_side(dispute, user_id) and after.latest_drafting(id)?.current.signers == :both
    }
  })
}

// So two screens that have the same revision show the same dispute, down to its last word.
fn revisions_go_up(before: State, after: State) -> Bool {
  after.disputes.all_changes(
    before.disputes,
    (id, was, _) => was is none or is_revised(before, after, id),
  )
    and after.exchanges.all_changes(
      before.exchanges,
      (key, _, _) => is_revised(before, after, key.0),
    )
    and after.draftings.all_changes(
      before.draftings,
      (key, _, _) => is_revised(before, after, key.0),
    )
}

fn is_revised(before: State, after: State, id: Str) -> Bool {
  earlier = before.disputes.get(id) else return false
  dispute = after.disputes.get(id) else return false
  dispute.revision > earlier.revision
}

fn is_a_side(dispute: Dispute, user_id: Str) -> Bool {
  user_id == dispute.opener_id or user_id == dispute.opponent_id
}

fn is_in_charge(dispute: Dispute, user_id: Str, rank: Int) -> Bool {
  (user_id == dispute.moderator_id or rank >= Role.staff.rank()) and not is_a_side(dispute, user_id)
}
