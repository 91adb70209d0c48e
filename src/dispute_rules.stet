// How a dispute's own row may change. `State.rules` asks these about every change.
import ./roles { Role }
import ./state { State }

pub fn sides_speak_for_themselves(before: State, after: State, user_id: Str) -> Bool {
  after.disputes.all_changes(before.disputes, (_, was, now) => {
    dispute = now else return false
    earlier = was else return dispute.opener_id == user_id and dispute.opponent_position is none
    is_taking_side = earlier.opponent_position is none and user_id == earlier.opponent_id

    dispute.question == earlier.question
      and dispute.opener_id == earlier.opener_id
      and dispute.opponent_id == earlier.opponent_id
      and dispute.opener_position == earlier.opener_position
      and (dispute.opponent_position == earlier.opponent_position or is_taking_side)
  })
}

pub fn endings_are_final(before: State, after: State) -> Bool {
  after.disputes.all_old_rows(before.disputes, dispute => dispute.ending is none)
}

pub fn sides_keep_their_moderator(before: State, after: State, user_id: Str, rank: Int) -> Bool {
  after.disputes.all_changes(before.disputes, (_, was, now) => {
    earlier = was else return true
    dispute = now else return true
    is_in_charge = user_id == earlier.moderator_id or rank >= Role.staff.rank()
    has_side = user_id == earlier.opener_id or user_id == earlier.opponent_id
    dispute.moderator_id == earlier.moderator_id or (is_in_charge and not has_side)
  })
}

// Nobody is shown as persuaded, or as having withdrawn, unless they said so.
pub fn endings_are_signed(before: State, after: State, user_id: Str) -> Bool {
  after.disputes.all_new_values(
    before.disputes,
    dispute => dispute.ending,
    ending => ending is none or ending?.author_id == user_id,
  )
}
