// Signing in, and a user's own account. Nobody joins by themselves, since a stranger's ratings
// would sway the findings.
import server/backend { Password, Session, User }
import ./access { Duty }
import ./roles { Role }
import ./state { database, State }

pub type UserName = state.UserName

pub data Me { name: Text, role: Role, duties: List<Duty>, area: Text? }

pub fn name_of(db: State, user_id: Str) -> Text { db.names.get(user_id) else "" }

export query me(user: User, db: State) -> Me {
  Me {
    name: name_of(db, user.id),
    role: roles.with_rank(user.role),
    duties: Duty.all.filter(duty => access.may(user.role, duty)),
    area: access.own_area(db, user),
  }
}

export mutation sign_in(edit session: Session, email: Text, password: Password) by anyone {
  safe to repeat

  backend.sign_in(edit session, email, password, database)
}

export mutation change_password(
  edit session: Session,
  user: User,
  old_password: Password,
  new_password: Password,
) {
  backend.change_password(edit session, user, old_password, new_password, database, (_, _) => {})
}
