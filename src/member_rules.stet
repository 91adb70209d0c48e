// How what belongs to one member may change: their name, their account's settings, their marks and
// their notes. `State.rules` applies these to every change, whichever code made it.
import server/saved_state { Tx }
import ./exchange_rules { is_accepted }
import ./names { spelling_of }
import ./roles { Role }
import ./state { State }

pub inline fn apply(before: State, after: State, edit tx: Tx) {
  State { names, disabled, wants_mail, marks, notes, .. } = after

  only_own_name = names.all_changes(before.names, (member_id, _, _) => member_id == tx.user_id)
  namer_is_allowed = tx.keeps_rule(
    "only staff can set someone else's name",
    only_own_name or tx.role >= Role.staff.rank(),
  )
  proved require namer_is_allowed

  tx.guard_rule(
    "nobody takes a name that reads as someone else's",
    names.all_new_values(
      before.names,
      name => name,
      name => names.count_by(it => it.spelling, spelling_of(name)) == 1,
    ),
  )

  tx.guard_rule(
    "a change to the copy of who is disabled agrees with the account",
    disabled.all_changes(before.disabled, (member_id, _, row) => {
      (row is not none) == (tx.members.get(member_id)?.disabled == true)
    }),
  )

  mail_choice_is_own = tx.keeps_rule(
    "only a member can turn their own mail on or off",
    wants_mail.all_changes(before.wants_mail, (member_id, _, _) => member_id == tx.user_id),
  )
  proved require mail_choice_is_own

  marks_are_own = tx.keeps_rule(
    "a reader gives and takes back only their own marks",
    marks.all_changes(before.marks, (key, _, _) => key.2 == tx.user_id),
  )
  proved require marks_are_own

  marker_is_reader = tx.keeps_rule(
    "only a reader marks a summary, and only one that's accepted",
    readers_mark_accepted_summaries(before, after, tx.user_id),
  )
  proved require marker_is_reader

  notes_are_own = tx.keeps_rule(
    "only its owner can write, change or remove a note",
    notes.all_changes(before.notes, (key, _, note) => {
      key.0 == tx.user_id and (note is none or note?.owner == tx.user_id)
    }),
  )
  proved require notes_are_own
}

fn readers_mark_accepted_summaries(before: State, after: State, user_id: Str) -> Bool {
  after.marks.all_changes(before.marks, (key, _, now) => {
    if now is none { return true }
    dispute = before.disputes.get(key.0) else return false
    exchange = before.exchanges.get((key.0, key.1)) else return false
    is_accepted(exchange)
      and user_id != dispute.opener_id
      and user_id != dispute.opponent_id
      and user_id != dispute.moderator_id
  })
}
