// Joining, signing in, and a user's own account.
import calls { Edit }
import error
import server/backend { Password, Session, User }
import ../share/joining { anyone_may_join }
import ../share/words { UserName }
import ./account_mail
import ./dispute { Dispute }
import ./drafting { SideNames }
import ./names { sets_direction, spelling_of }
import ./roles { Role }
import ./state { database, State }

pub fn name_of(db: State, user_id: Str) -> Text { db.names.get(user_id) else "" }

pub fn side_names(db: State, dispute: Dispute) -> SideNames {
  SideNames { opener: name_of(db, dispute.opener_id), opponent: name_of(db, dispute.opponent_id) }
}

pub fn holders_of(db: State, name: Str) -> List<Text> {
  db.names.all_with_key(it => it.spelling, spelling_of(name)).keys()
}

// These checks aren't part of UserName, since a name that was saved without them still has to load.
pub fn set_name(edit db: State, user_id: Str, name: UserName) {
  if name.chars.any(sets_direction) {
    fail bad_name("That name has hidden characters. Type it afresh.")
  }

  if spelling_of(name).is_empty() { fail bad_name("A name needs at least one letter or digit.") }

  if holders_of(db, name).any(holder => holder != user_id) {
    fail bad_name("Someone in the group already goes by that name.")
  }

  db.names.put(user_id, name)
}

fn bad_name(why: error.Sentence) -> error.Error { error.with_field(error.bad_request(why), "name") }

export query my_name(user: User, db: State) -> UserName {
  db.names.get(user.id) else panic("every account is made with a name")
}

export mutation rename(user: User, edit db: State, name: Edit<UserName>) -> UserName {
  new_name = name.over(my_name(user, db))
  set_name(edit db, user.id, new_name)
  new_name
}

export query is_staff(user: User) -> Bool { user.role >= Role.staff.rank() }
export query is_admin(user: User) -> Bool { user.role >= Role.admin.rank() }

// The page calls this twice: the first call mails a code, and the second brings it. Without that, a
// stranger could take someone's address, and be given their records by staff who go by it. The
// function that's passed last runs in the transaction that adds the user. It can refuse them or
// save rows.
export mutation join(
  edit session: Session,
  name: UserName,
  email: Text,
  password: Password,
  code: Text?,
) by anyone {
  safe to repeat

  if not anyone_may_join { fail calls.forbidden("You need an invitation to join.") }
  account_mail.check_can_send()
  backend.sign_up_with_code(edit session, email, password, code, database, (draft, user) => {
    set_name(edit draft.state, user.id, name)
  })
}

export mutation sign_in(edit session: Session, email: Text, password: Password) by anyone {
  safe to repeat

  backend.sign_in(edit session, email, password, database)
}

export mutation change_password(
  edit session: Session,
  user: User,
  old_password: Password,
  new_password: Password,
) {
  backend.change_password(edit session, user, old_password, new_password, database, (_, _) => {})
}
