// A member's private notes on a dispute, where an answer can wait while it's locked.
import calls { Edit }
import server/backend { User }
import server/private_rows { Private }
import ../share/words { NoteText }
import ./access
import ./state { Note, State }

export query mine(user: User, db: State, dispute_id: Text) -> NoteText {
  _ = access.dispute(db, user, dispute_id)
  stored = db.notes.get((user.id, dispute_id)) else return ""
  access.own(user, stored)?.text else panic("a note is kept under its owner's id")
}

export mutation save(
  user: User,
  edit db: State,
  dispute_id: Text,
  change: Edit<NoteText>,
) -> NoteText {
  text = change.over(mine(user, db, dispute_id))
  db.notes.put((user.id, dispute_id), Private(user.id, Note { text }))
  text
}
