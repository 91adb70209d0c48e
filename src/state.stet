// What the server saves, and the rules that it follows. Rows are held in memory, and each change is
// synced to a log on disk before the reply is sent.
import server/members
import server/private_rows { Private }
import server/saved_state
import server/store
import ../share/words { NoteText, UserName }
import ./dispute { Dispute, Turn }
import ./dispute_rules
import ./drafting { Drafting }
import ./drafting_rules
import ./exchange { Exchange }
import ./exchange_rules
import ./fix_rules
import ./history
import ./names { spelling_of }
import ./roles { Role }

pub data NameIndexes { spelling: store.Index<Text> }

// A rule keeps new names distinct. A unique index would keep the server from starting if two saved
// names had the same spelling, as they may whenever `spelling_of` changes.
pub NameIndexes is store.Indexes<Text, UserName> {
  fn add_keys(edit self, _id: Text, name: UserName) { @spelling.add(spelling_of(name)) }
}

// `open_for` finds the disputes that haven't ended, by each person who has a part in them.
pub data DisputeIndexes { changed_at: store.Index<Moment>, open_for: store.Index<Text> }

pub DisputeIndexes is store.Indexes<Text, Dispute> {
  fn add_keys(edit self, _id: Text, dispute: Dispute) {
    @changed_at.add(dispute.changed_at)
    if dispute.ending is not none { return }
    @open_for.add(dispute.opener_id)
    @open_for.add(dispute.opponent_id)
    @open_for.add(dispute.moderator_id)
  }
}

pub data ReminderIndexes { due: store.Due }

pub ReminderIndexes is store.Indexes<Text, Moment> {
  fn add_keys(edit self, _id: Text, due: Moment) { @due.add(due) }
}

pub data Note { text: NoteText }

pub type State {
  // By user id. Show these to others, and not email addresses.
  pub names: store.Table<Text, UserName, store.InMemory, NameIndexes> = store.Table(),
  pub disputes: store.Table<Text, Dispute, store.InMemory, DisputeIndexes> = store.Table(),

  // By dispute id, and then by number, which counts from 1.
  pub exchanges: store.Table<(Text, Int), Exchange> = store.Table(),

  // What a post said before each fix. It's by its exchange's key, then by its place there
  // (share/posts.stet), and then by the dispute's revision before the fix.
  pub earlier_wordings: store.Table<(Text, Int, Int, Int), Text> = store.Table(),

  // By the key of the exchange whose rebuttal it takes the place of.
  pub draftings: store.Table<(Text, Int), Drafting> = store.Table(),

  // When a reader found a summary helpful, by its exchange's key and then by their id.
  pub marks: store.Table<(Text, Int, Text), Moment> = store.Table(),

  // By user id, and then by dispute id.
  pub notes: store.Table<(Text, Text), Private<Note>> = store.Table(),

  // When to mail the person whose turn it is, by dispute id.
  pub reminders: store.Table<Text, Moment, store.InMemory, ReminderIndexes> = store.Table(),
  pub wants_mail: store.Table<Text, Bool> = store.Table(),  // by user id, for those who have chosen

  // The ids of the disabled accounts. It's a copy, since a query that takes the State can't read
  // the accounts themselves. Each start fills it afresh.
  pub disabled: store.Table<Text, (), store.Unsaved> = store.Table(),
}

pub State is store.Tables

pub fn State.latest_exchange(self, dispute_id: Str) -> Exchange? {
  @exchanges.get((dispute_id, @exchanges.count_under(dispute_id)))
}

pub fn State.latest_drafting(self, dispute_id: Str) -> Drafting? {
  @draftings.get((dispute_id, @exchanges.count_under(dispute_id)))
}

// Only the latest exchange can be without an accepted summary.
pub fn State.accepted_count(self, dispute_id: Str) -> Int {
  latest = @latest_exchange(dispute_id) else return 0
  count = @exchanges.count_under(dispute_id)
  if latest.stage() is :accepted { count } else { count - 1 }
}

pub fn State.turn_in(self, dispute_id: Str) -> Turn? {
  (try @disputes.get(dispute_id)).turn(@latest_exchange(dispute_id), @latest_drafting(dispute_id))
}

pub const database = saved_state.Database<State>.new()

// Users sign in with an email address that they've shown is theirs. Their session is in a cookie.
pub const store_options: saved_state.Options = saved_state.Options {
  members: members.Options {
    token_transport: :cookie,
    names: :confirmed_emails,
    // So that an admin who leaves can be removed by another. Any admin can then demote or disable
    // the rest, so say that in your README.
    top_role: Role.admin.rank(),
  },
}

pub State is saved_state.Stored {
  keeps_members = true
  keeps_jobs = true
  staff_role = Role.staff.rank()  // The lowest rank for an export that takes `Staff`.

  // This runs after every change, whichever mutation, job or sign-up made it. If a rule is broken,
  // nothing is saved. `proved require` has `stet prove` show that no change can break one.
  fn rules(before: State, after: State, edit tx: saved_state.Tx) {
    // A new table won't compile until it's listed here. Give it a rule, or write `name: _`.
    State {
      names,
      disputes: _,
      exchanges: _,
      earlier_wordings: _,
      draftings: _,
      marks,
      notes,
      reminders: _,
      wants_mail,
      disabled,
    } = after

    only_own_name = names.all_changes(before.names, (member_id, _, _) => member_id == tx.user_id)
    kept_names = tx.keeps_rule(
      "only staff can set someone else's name",
      only_own_name or tx.role >= Role.staff.rank(),
    )
    proved require kept_names

    tx.guard_rule(
      "nobody takes a name that reads as someone else's",
      names.all_new_values(
        before.names,
        name => name,
        name => names.count_by(it => it.spelling, spelling_of(name)) == 1,
      ),
    )

    tx.guard_rule(
      "a change to the copy of who is disabled agrees with the account",
      disabled.all_changes(before.disabled, (member_id, _, row) => {
        (row is not none) == (tx.members.get(member_id)?.disabled == true)
      }),
    )

    kept_mail_choices = tx.keeps_rule(
      "only a member can turn their own mail on or off",
      wants_mail.all_changes(before.wants_mail, (member_id, _, _) => member_id == tx.user_id),
    )
    proved require kept_mail_choices

    kept_marks = tx.keeps_rule(
      "a reader gives and takes back only their own marks",
      marks.all_changes(before.marks, (key, _, _) => key.2 == tx.user_id),
    )
    proved require kept_marks

    kept_applause = tx.keeps_rule(
      "only a reader marks a summary, and only one that's accepted",
      exchange_rules.readers_mark_accepted_summaries(before, after, tx.user_id),
    )
    proved require kept_applause

    kept_notes = tx.keeps_rule(
      "only its owner can write, change or remove a note",
      notes.all_changes(before.notes, (key, _, note) => {
        key.0 == tx.user_id and (note is none or note?.owner == tx.user_id)
      }),
    )
    proved require kept_notes

    kept_sides = tx.keeps_rule(
      "each side states their own position, and a dispute is never reworded or removed",
      dispute_rules.sides_speak_for_themselves(before, after, tx.user_id),
    )
    proved require kept_sides

    kept_endings = tx.keeps_rule(
      "an ending is in its author's name, and is final",
      dispute_rules.endings_are_final(before, after)
        and dispute_rules.endings_are_signed(before, after, tx.user_id),
    )
    proved require kept_endings

    kept_outcomes = tx.keeps_rule(
      "a dispute is only ended by someone who may end it in that way",
      dispute_rules.right_person_ends(before, after, tx.user_id, tx.role),
    )
    proved require kept_outcomes

    kept_moderator = tx.keeps_rule(
      "only the moderator, or staff who have no side, can replace the moderator",
      dispute_rules.sides_keep_their_moderator(before, after, tx.user_id, tx.role),
    )
    proved require kept_moderator

    kept_handovers = tx.keeps_rule(
      "each change of moderator is recorded in its author's name, and the record is kept",
      dispute_rules.handovers_are_recorded(before, after, tx.user_id),
    )
    proved require kept_handovers

    kept_revisions = tx.keeps_rule(
      "every change to a dispute, its exchanges or its drafts raises its revision",
      dispute_rules.revisions_go_up(before, after),
    )
    proved require kept_revisions

    kept_decider = tx.keeps_rule(
      "only the speaker decides on a summary until the third return, and then only the moderator",
      exchange_rules.right_person_decides(before, after, tx.user_id),
    )
    proved require kept_decider

    kept_listener = tx.keeps_rule(
      "only the listener writes a summary, and they never decide on it",
      exchange_rules.listener_only_summarizes(before, after, tx.user_id),
    )
    proved require kept_listener

    kept_verdicts = tx.keeps_rule(
      "nothing is accepted or returned unless a summary awaits a verdict",
      exchange_rules.verdicts_follow_summaries(before, after),
    )
    proved require kept_verdicts

    kept_turns = tx.keeps_rule(
      "only the person whom an exchange waits on can add to it",
      exchange_rules.moves_in_turn(before, after, tx.user_id),
    )
    proved require kept_turns

    kept_rebuttals = tx.keeps_rule(
      "a rebuttal comes from the listener, once their summary is accepted and any draft set aside",
      exchange_rules.rebuttals_follow_acceptance(before, after, tx.user_id),
    )
    proved require kept_rebuttals

    kept_words = tx.keeps_rule(
      "what's posted is in its author's name, is never removed, and is only changed by a fix",
      exchange_rules.words_are_kept(before, after, tx.user_id),
    )
    proved require kept_words

    kept_fixes = tx.keeps_rule(
      "a fix only rewords a point or a summary, and only for its author, within ten minutes",
      fix_rules.only_authors_fix(before, after, tx.user_id, tx.now),
    )
    proved require kept_fixes

    kept_replies = tx.keeps_rule(
      "once a post has had a reply, its words never change",
      fix_rules.posts_with_replies_are_final(before, after),
    )
    proved require kept_replies

    kept_wordings = tx.keeps_rule(
      "each wording that a fix replaces is kept for good, and no other is made up",
      fix_rules.earlier_wordings_are_kept(before, after),
    )
    proved require kept_wordings

    kept_proposals = tx.keeps_rule(
      "a proposal takes the place of its author's rebuttal, once both sides have been said back",
      drafting_rules.proposals_replace_rebuttals(before, after, tx.user_id),
    )
    proved require kept_proposals

    kept_drafting_turns = tx.keeps_rule(
      "only the person whom a drafting waits on can add to it",
      drafting_rules.moves_in_turn(before, after, tx.user_id),
    )
    proved require kept_drafting_turns

    kept_drafts = tx.keeps_rule(
      "each side signs for themselves, and a draft is never changed or removed",
      drafting_rules.drafts_are_kept(before, after, tx.user_id),
    )
    proved require kept_drafts

    kept_draft_names = tx.keeps_rule(
      "a draft is saved with the names that the sides have when it's sent",
      drafting_rules.new_drafts_have_current_names(before, after),
    )
    proved require kept_draft_names

    kept_draft_counts = tx.keeps_rule(
      "the sides send up to three drafts, and the moderator a fourth if they're asked",
      drafting_rules.moderator_writes_the_fourth(before, after),
    )
    proved require kept_draft_counts

    kept_agreements = tx.keeps_rule(
      "a draft that both sides have signed ends its dispute",
      drafting_rules.second_signatures_end_disputes(before, after),
    )
    proved require kept_agreements

    if not tx.skips_proof {
      proved require if history.is_sound(before) { history.is_sound(after) }
    }
  }

  // A new release runs this with an empty `before`, and doesn't start on rows that fail it.
  fn invariants(before: State, after: State, edit checks: saved_state.Checks) {
    checks.guard_rule(
      "exchanges are numbered from 1, and each answers an accepted one by the other side",
      before.exchanges.size() > 0 or history.passes_audit(after),
    )
  }
}
