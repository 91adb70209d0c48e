// What the server saves, and the rules that it follows. Rows are held in memory, and each change is
// synced to a log on disk before the reply is sent.
import server/members
import server/private_rows { Private }
import server/saved_state
import server/store
import ../share/words { NoteText, UserName }
import ./dispute { Dispute, Turn }
import ./dispute_rules
import ./drafting { Drafting }
import ./drafting_rules
import ./exchange { Exchange }
import ./exchange_rules
import ./fix_rules
import ./history
import ./member_rules
import ./names { spelling_of }
import ./roles { Role }

pub data NameIndexes { spelling: store.Index<Text> }

// A rule keeps new names distinct. A unique index would keep the server from starting if two saved
// names had the same spelling, as they may whenever `spelling_of` changes.
pub NameIndexes is store.Indexes<Text, UserName> {
  fn add_keys(edit self, _id: Text, name: UserName) { @spelling.add(spelling_of(name)) }
}

// `open_for` finds the disputes that haven't ended, by each person who has a part in them.
pub data DisputeIndexes { changed_at: store.Index<Moment>, open_for: store.Index<Text> }

pub DisputeIndexes is store.Indexes<Text, Dispute> {
  fn add_keys(edit self, _id: Text, dispute: Dispute) {
    @changed_at.add(dispute.changed_at)
    if dispute.ending is not none { return }
    @open_for.add(dispute.opener_id)
    @open_for.add(dispute.opponent_id)
    @open_for.add(dispute.moderator_id)
  }
}

pub data ReminderIndexes { due: store.Due }

pub ReminderIndexes is store.Indexes<Text, Moment> {
  fn add_keys(edit self, _id: Text, due: Moment) { @due.add(due) }
}

pub data Note { text: NoteText }

pub type State {
  // By user id. Show these to others, and not email addresses.
  pub names: store.Table<Text, UserName, store.InMemory, NameIndexes> = store.Table(),
  pub disputes: store.Table<Text, Dispute, store.InMemory, DisputeIndexes> = store.Table(),

  // By dispute id, and then by number, which counts from 1.
  pub exchanges: store.Table<(Text, Int), Exchange> = store.Table(),

  // What a post said before each fix. It's by its exchange's key, then by its place there
  // (share/posts.stet), and then by the dispute's revision before the fix.
  pub earlier_wordings: store.Table<(Text, Int, Int, Int), Text> = store.Table(),

  // By the key of the exchange whose rebuttal it takes the place of.
  pub draftings: store.Table<(Text, Int), Drafting> = store.Table(),

  // When a reader found a summary helpful, by its exchange's key and then by their id.
  pub marks: store.Table<(Text, Int, Text), Moment> = store.Table(),

  // By user id, and then by dispute id.
  pub notes: store.Table<(Text, Text), Private<Note>> = store.Table(),

  // When to mail the person whose turn it is, by dispute id.
  pub reminders: store.Table<Text, Moment, store.InMemory, ReminderIndexes> = store.Table(),
  pub wants_mail: store.Table<Text, Bool> = store.Table(),  // by user id, for those who have chosen

  // The ids of the disabled accounts. It's a copy, since a query that takes the State can't read
  // the accounts themselves. Each start fills it afresh.
  pub disabled: store.Table<Text, (), store.Unsaved> = store.Table(),
}

pub State is store.Tables

pub fn State.latest_exchange(self, dispute_id: Str) -> Exchange? {
  @exchanges.get((dispute_id, @exchanges.count_under(dispute_id)))
}

pub fn State.latest_drafting(self, dispute_id: Str) -> Drafting? {
  @draftings.get((dispute_id, @exchanges.count_under(dispute_id)))
}

// Only the latest exchange can be without an accepted summary.
pub fn State.accepted_count(self, dispute_id: Str) -> Int {
  latest = @latest_exchange(dispute_id) else return 0
  count = @exchanges.count_under(dispute_id)
  if latest.stage() is :accepted { count } else { count - 1 }
}

pub fn State.turn_in(self, dispute_id: Str) -> Turn? {
  (try @disputes.get(dispute_id)).turn(@latest_exchange(dispute_id), @latest_drafting(dispute_id))
}

pub const database = saved_state.Database<State>.new()

// Users sign in with an email address that they've shown is theirs. Their session is in a cookie.
pub const store_options: saved_state.Options = saved_state.Options {
  members: members.Options {
    token_transport: :cookie,
    names: :confirmed_emails,
    // So that an admin who leaves can be removed by another. Any admin can then demote or disable
    // the rest, so say that in your README.
    top_role: Role.admin.rank(),
  },
}

pub State is saved_state.Stored {
  keeps_members = true
  keeps_jobs = true
  staff_role = Role.staff.rank()  // The lowest rank for an export that takes `Staff`.

  // This runs after every change, whichever mutation, job or sign-up made it. If a rule is broken,
  // nothing is saved. Each file's `apply` begins with its rules in plain words, and a rule's
  // `proved require` has `stet prove` show that no change can break it.
  fn rules(before: State, after: State, edit tx: saved_state.Tx) {
    // A new table won't compile until it's listed here. Give it a rule in one of the files below.
    State {
      names: _,
      disputes: _,
      exchanges: _,
      earlier_wordings: _,
      draftings: _,
      marks: _,
      notes: _,
      reminders: _,  // Any change may schedule one.
      wants_mail: _,
      disabled: _,
    } = after

    member_rules.apply(before, after, edit tx)
    dispute_rules.apply(before, after, edit tx)
    exchange_rules.apply(before, after, edit tx)
    fix_rules.apply(before, after, edit tx)
    drafting_rules.apply(before, after, edit tx)

    if not tx.skips_proof {
      proved require if history.is_sound(before) { history.is_sound(after) }
    }
  }

  // A new release runs this with an empty `before`, and doesn't start on rows that fail it.
  fn invariants(before: State, after: State, edit checks: saved_state.Checks) {
    checks.guard_rule(
      "exchanges are numbered from 1, and each answers an accepted one by the other side",
      before.exchanges.size() > 0 or history.passes_audit(after),
    )
  }
}
