// Signing in, and a user's own account. Accounts are made in people.stet, by invitation.
import calls
import server/backend { Password, Session, User }
import ./access
import ./names { key_of }
import ./records
import ./roles { Role }
import ./state { database, State }

pub type UserName = records.UserName

pub fn name_of(db: State, user_id: Str) -> Text { db.names.get(user_id) else "" }

// Visits are signed with names, so a new one has to be free. A failure takes the change back.
pub fn give_name(edit db: State, user_id: Str, name: UserName) {
  if db.names.get(user_id) == name { return }
  db.names.put(user_id, name)
  if db.names.count_by(it => it.name, key_of(name)) > 1 {
    fail calls.invalid("That name is taken. Add a surname or an initial.")
  }
}

export query my_name(user: User, db: State) -> Text { name_of(db, user.id) }

export query is_lead(user: User) -> Bool { access.is_lead(user) }
export query is_admin(user: User) -> Bool { user.role >= Role.admin.rank() }

// The page has no form for this. It's here to tell anyone who calls it why they can't join, so it
// still takes the fields that they'd send.
export mutation join(name: UserName, email: Text, password: Password, code: Text?) by anyone {
  _ = (name, email, password, code)
  fail calls.forbidden("You need an invitation to join.")
}

export mutation sign_in(edit session: Session, email: Text, password: Password) by anyone {
  safe to repeat

  backend.sign_in(edit session, email, password, database)
}

export mutation change_password(
  edit session: Session,
  user: User,
  old_password: Password,
  new_password: Password,
) {
  backend.change_password(edit session, user, old_password, new_password, database, (_, _) => {})
}
