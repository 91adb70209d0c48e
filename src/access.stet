// Who may see and do what. Every decision about that is made here, so a query or a mutation asks
// one of these functions before it reads or changes what's in a dispute.
import calls
import server/backend { Staff, Tx, User }
import server/members { Member }
import server/private_rows { Private }
import server/store
import ../share/turns { Task }
import ./account
import ./dispute { Dispute, Outcome, Turn }
import ./drafting { Drafting }
import ./exchange { Exchange, PostId }
import ./roles { Role }
import ./state { State }
import ./transcript_spec { shows_fixes }

const has_ended = "This dispute has ended."

// ## Reading

// Every member may read every dispute. A visitor has no User to ask with.
pub fn dispute(db: State, _user: User, id: Str) -> Dispute {
  db.disputes.get(id) else fail calls.not_found("There's no such dispute.")
}

pub fn disputes_by_activity(
  db: State,
  _user: User,
) -> store.Iter<Text, Dispute, store.InMemory, store.ByIndex<Moment>> {
  from db
  claim not result.has_started

  db.disputes.all_by(it => it.changed_at).reversed()
}

// The disputes under way in which the user has a part.
pub fn open_dispute_ids(db: State, user: User) -> List<Text> {
  db.disputes.all_with_key(it => it.open_for, user.id).keys()
}

// A dispute that was started since then has also changed since then, so older ones aren't read.
pub fn count_started_since(db: State, user: User, since: Moment) -> Int {
  recent = db.disputes.all_by(it => it.changed_at).after(since).values()
  recent.count(it => it.opener_id == user.id and it.started_at > since)
}

// Each exchange comes with its key, which ends in its number.
pub fn exchanges(db: State, _user: User, dispute_id: Str) -> List<((Text, Int), Exchange)> {
  claim every (key, exchange) in result {
    identical(db.exchanges.row((dispute_id, key.1)), some(exchange))
  }

  claim every number: Int {
    if db.exchanges.row((dispute_id, number)) is not none {
      any (key, _) in result { key.1 == number }
    }
  }

  claim every i in 1..result.size { result[i - 1].0.1 < result[i].0.1 }

  db.exchanges.all().under(dispute_id).to_list()
}

pub fn fixed_places(db: State, _user: User, dispute_id: Str, number: Int) -> Set<Int> {
  claim shows_fixes(db, dispute_id, number, result)

  keys = db.earlier_wordings.all().under((dispute_id, number)).keys()
  prove every key in keys {
    db.earlier_wordings.row((dispute_id, number, key.2, key.3)) is not none
  }

  Set.of(keys.map(key => key.2))
}

pub fn earlier_wordings(db: State, user: User, id: PostId) -> List<Text> {
  _ = dispute(db, user, id.dispute_id)
  db.earlier_wordings.all().under((id.dispute_id, id.number, id.place)).values()
}

// The drafting that follows the exchange with this number.
pub fn drafting(db: State, _user: User, dispute_id: Str, number: Int) -> Drafting? {
  db.draftings.get((dispute_id, number))
}

// ## Taking a turn

// Returns the dispute if it's waiting for this user to do this task.
pub fn dispute_to_move(db: State, user: User, id: Str, task: Task) -> Dispute {
  // The rules would all hold if every move were refused, so this says exactly when one isn't.
  claim succeeds == (db.turn_in(id) == Turn { person_id: user.id, task })

  found = dispute(db, user, id)
  turn = db.turn_in(id) else fail calls.invalid(has_ended)
  if turn == (Turn { person_id: user.id, task }) { return found }

  name: Text = if turn.person_id == user.id { "you" } else { account.name_of(db, turn.person_id) }
  var why: Text = "You can't do that now. We're waiting for {name} to {turn.task.phrase}."
  if db.disabled.has(turn.person_id) { why += " {name}'s account is disabled." }
  fail calls.forbidden(why)
}

// Why neither side may propose an agreement just now. They take turns to summarize, so two accepted
// summaries are one each.
pub fn bar_to_proposing(db: State, id: Str) -> Text? {
  if db.accepted_count(id) < 2 { return "You both have to be said back first." }
  if db.latest_drafting(id)?.stage() == :over {
    return "Nobody can propose again until another summary is accepted."
  }

  none
}

// A proposal takes the turn to rebut too, and that check refuses everyone else.
pub fn check_not_barred(db: State, user: User, id: Str) {
  found = dispute(db, user, id)
  if found.ending is none and found.has_side(user.id) and bar_to_proposing(db, id) is some(why) {
    fail calls.forbidden(why)
  }
}

// ## Fixing a post

const time_to_fix = 10m

pub type Permission = granted(time_left: Duration) | refused(why: Text)

// Whether the user may fix the post in this place. The page offers its button by this too.
pub fn permission_to_fix(
  user: User,
  found: Dispute,
  exchange: Exchange,
  place: Int,
  now: Moment,
) -> Permission {
  (author_id, at) =
    exchange.posting_at(place) else return :refused("Only a point or a summary can be fixed.")
  if author_id != user.id { return :refused("Only its author can fix a post.") }
  if now - at >= time_to_fix { return :refused("You can only fix a post for ten minutes.") }
  if found.ending is not none { return :refused(has_ended) }
  if exchange.accepted_summary()?.place == place {
    return :refused("A summary can't be fixed once it's accepted.")
  }

  // The reply would otherwise stand under words that its author never saw.
  if place != exchange.last_place() {
    return :refused("You can't fix a post once it has had a reply.")
  }

  :granted(time_to_fix - (now - at))
}

pub fn exchange_to_fix(db: State, user: User, id: PostId, now: Moment) -> Exchange {
  found = dispute(db, user, id.dispute_id)
  exchange =
    db.exchanges.get((id.dispute_id, id.number)) else fail calls.not_found("There's no such point.")
  if permission_to_fix(user, found, exchange, id.place, now) is :refused(why) {
    fail calls.forbidden(why)
  }

  exchange
}

// ## Marks

pub fn mark_count(db: State, _user: User, dispute_id: Str, number: Int) -> Int {
  db.marks.count_under((dispute_id, number))
}

pub fn has_marked(db: State, user: User, dispute_id: Str, number: Int) -> Bool {
  db.marks.has((dispute_id, number, user.id))
}

pub fn is_reader(user: User, found: Dispute) -> Bool { not found.has_part(user.id) }

// Someone who has been given a part since they marked a summary can still take that back.
pub fn check_may_mark(db: State, user: User, dispute_id: Str, number: Int, is_helpful: Bool) {
  found = dispute(db, user, dispute_id)
  if is_helpful and not is_reader(user, found) {
    fail calls.forbidden("Only readers who have no part in a dispute can mark its summaries.")
  }

  if db.exchanges.get((dispute_id, number))?.stage() != :accepted {
    fail calls.invalid("Only an accepted summary can be marked.")
  }
}

// ## Notes

// Returns none if the row is someone else's.
pub fn own<T>(user: User, stored: Private<T>) -> read T? {
  from stored

  claim if result is not none { stored.owner == user.id }

  stored.read(private_rows.read_as(user.id))
}

// ## Handing over and ending

// Staff can step in for a moderator who is away, but never in a dispute of their own.
pub fn oversees(user: User, found: Dispute) -> Bool {
  is_in_charge = user.id == found.moderator_id or user.role >= Role.staff.rank()
  is_in_charge and not found.has_side(user.id) and found.ending is none
}

pub fn dispute_to_hand_over(db: State, user: User, id: Str) -> Dispute {
  found = dispute(db, user, id)
  if found.ending is not none { fail calls.invalid(has_ended) }
  if not oversees(user, found) {
    fail calls.forbidden("Only the moderator, or staff who have no side, can hand a dispute over.")
  }

  found
}

// The page offers just these, so it never shows a button that the server would refuse.
pub fn outcomes_for(db: State, user: User, id: Str) -> List<Outcome> {
  found = dispute(db, user, id)
  turn = db.turn_in(id) else return []
  own_task = if turn.person_id == user.id { some(turn.task) } else { none }
  Outcome.all.filter(outcome => match outcome {
    :declined => own_task == :take_side
    :persuaded | :still_differ => own_task == :rebut
    :withdrawn => found.has_side(user.id) and own_task != :take_side
    :closed => oversees(user, found)
    :agreed => false
  })
}

pub fn dispute_to_end(db: State, user: User, id: Str, outcome: Outcome) -> Dispute {
  found = dispute(db, user, id)
  if found.ending is not none { fail calls.invalid(has_ended) }
  if not outcomes_for(db, user, id).has(outcome) { fail calls.forbidden(who_may_end(outcome)) }
  found
}

table who_may_end(outcome: Outcome) -> Str {
  :declined                   => "Only the person who was invited can decline, before they've taken a side."
  :persuaded or :still_differ => "You can only say that in place of your own rebuttal."
  :withdrawn                  => "Only someone who has taken a side can withdraw."
  :closed                     => "Only the moderator, or staff who have no side, can close a dispute."
  :agreed                     => "An agreement takes a draft that both sides have signed."
}

// ## Accounts

// One moderates an open dispute in which the other has a side. An invitation isn't a side yet.
pub spec fn moderates_for(db: State, moderator_id: Str, side_id: Str) -> Bool {
  any id: Text {
    db.disputes.row(id) is some(dispute)
      and dispute.ending is none
      and dispute.moderator_id == moderator_id
      and (dispute.opener_id == side_id
        or (dispute.opponent_id == side_id and dispute.opponent_position is not none))
  }
}

pub fn check_may_disable(db: State, staff: Staff, member_id: Str) {
  claim fails == moderates_for(db, member_id, staff.id)

  own_disputes = db.disputes.all_with_key(it => it.open_for, staff.id).values()
  if own_disputes.any(it => it.moderator_id == member_id and it.has_taken_side(staff.id)) {
    fail calls.forbidden(
      "You can't disable the moderator of a dispute that you have a side in. Ask other staff, or withdraw first."
    )
  }
}

pub fn is_active(member: Member) -> Bool { not member.disabled and not member.invited }

// A dispute would wait forever on someone who can't sign in.
pub fn check_available(tx: Tx, member_id: Str, field: Str) {
  if tx.members.get(member_id) is some(member) and is_active(member) { return }
  fail calls.invalid("That person isn't an active member of the group.", field: field)
}
