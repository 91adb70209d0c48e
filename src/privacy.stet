// Proves that a member's notes make no difference to these replies to others. Nothing calls this.
import calls { CallError, Edit }
import server/backend { Now, User }
import server/private_rows { Private }
import ../share/words { NoteText }
import ./exchange { PostId }
import ./fixes
import ./listeners
import ./lists { Shelf }
import ./minutes
import ./notes
import ./state { Note, State }
import ./transcript

// Someone writes, changes or removes their notes on a dispute.
pub data Secret { owner_id: Text, dispute_id: Text, text: NoteText? }

fn plant(edit db: State, secret: Secret) {
  key: (Text, Text) = (secret.owner_id, secret.dispute_id)
  if secret.text is some(text) {
    db.notes.put(key, Private(secret.owner_id, Note { text }))
  } else {
    db.notes.remove(key)
  }
}

// A refusal can give a secret away too.
type Reply<T, E> = answered(T) | refused(E)

fn reply_of<T: Owned, E>(call: fn() -> T fails E) -> Reply<T, E> {
  :answered(call() catch refusal { return :refused(refusal) })
}

pub fn reading_notes_reveals_nothing(
  edit db: State,
  secret: Secret,
  user: User,
  id: Text,
) -> ProofOnly<Bool> fails nothing {
  claim result

  if user.id == secret.owner_id { return proof_only(true) }
  before = reply_of(() => notes.mine(user, db, id))
  plant(edit db, secret)
  after = reply_of(() => notes.mine(user, db, id))
  proof_only(identical(before, after))
}

pub fn saving_notes_reveals_nothing(
  edit db: State,
  secret: Secret,
  user: User,
  id: Text,
  change: Edit<NoteText>,
) -> ProofOnly<Bool> fails nothing {
  claim result

  if user.id == secret.owner_id { return proof_only(true) }
  var untouched = copy db

  // allow(lost-edit): only the reply is compared
  before = reply_of(() => notes.save(user, edit untouched, id, change))
  plant(edit db, secret)
  after = reply_of(() => notes.save(user, edit db, id, change))
  proof_only(identical(before, after))
}

pub fn reading_a_dispute_reveals_nothing(
  edit db: State,
  secret: Secret,
  user: User,
  now: Now,
  id: Text,
) -> ProofOnly<Bool> fails nothing {
  claim result

  if user.id == secret.owner_id { return proof_only(true) }
  before = reply_of(() => transcript.read(user, db, now, id))
  plant(edit db, secret)
  after = reply_of(() => transcript.read(user, db, now, id))
  proof_only(identical(before, after))
}

pub fn reading_a_record_reveals_nothing(
  edit db: State,
  secret: Secret,
  user: User,
  now: Now,
  id: Text,
) -> ProofOnly<Bool> fails nothing {
  claim result

  if user.id == secret.owner_id { return proof_only(true) }
  before = reply_of(() => minutes.read(user, db, now, id))
  plant(edit db, secret)
  after = reply_of(() => minutes.read(user, db, now, id))
  proof_only(identical(before, after))
}

pub fn reading_earlier_wordings_reveals_nothing(
  edit db: State,
  secret: Secret,
  user: User,
  id: PostId,
) -> ProofOnly<Bool> fails nothing {
  claim result

  if user.id == secret.owner_id { return proof_only(true) }
  before = reply_of(() => fixes.earlier_wordings(user, db, id))
  plant(edit db, secret)
  after = reply_of(() => fixes.earlier_wordings(user, db, id))
  proof_only(identical(before, after))
}

pub fn listing_turns_reveals_nothing(edit db: State, secret: Secret, user: User) -> ProofOnly<Bool>
    fails nothing {
  claim result

  if user.id == secret.owner_id { return proof_only(true) }
  before = reply_of(() => lists.my_turns(user, db))
  plant(edit db, secret)
  after = reply_of(() => lists.my_turns(user, db))
  proof_only(identical(before, after))
}

pub fn browsing_reveals_nothing(
  edit db: State,
  secret: Secret,
  user: User,
  shelf: Shelf,
  search: Text,
  cursor: Text?,
) -> ProofOnly<Bool> fails nothing {
  claim result

  if user.id == secret.owner_id { return proof_only(true) }
  before = reply_of(() => lists.browse(user, db, shelf, search, cursor))
  plant(edit db, secret)
  after = reply_of(() => lists.browse(user, db, shelf, search, cursor))
  proof_only(identical(before, after))
}

pub fn listing_listeners_reveals_nothing(
  edit db: State,
  secret: Secret,
  user: User,
) -> ProofOnly<Bool> fails nothing {
  claim result

  if user.id == secret.owner_id { return proof_only(true) }
  before = reply_of(() => listeners.all(user, db))
  plant(edit db, secret)
  after = reply_of(() => listeners.all(user, db))
  proof_only(identical(before, after))
}
