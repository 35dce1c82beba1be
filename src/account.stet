// Signing in, and a user's own account. Nobody can join by themselves, and people.stet has the
// invitations.
import server/backend { Now, Password, Session, User }
import ./questions
import ./roles
import ./state { database, State }

pub data Me {
  id: Text,
  name: Text,
  is_secretary: Bool,
  is_on_board: Bool,
  unanswered: Int,
  board_has_zone: Bool,
}

export query me(user: User, db: State, now: Now) -> Me {
  Me {
    id: user.id,
    name: db.name_of(user.id),
    is_secretary: roles.is_secretary(user.role),
    is_on_board: db.is_on_board(user.id),
    unanswered: questions.unanswered_names(db, user.id, now).size,
    board_has_zone: db.time_zone is not none,
  }
}

export mutation sign_in(edit session: Session, email: Text, password: Password) by anyone {
  safe to repeat

  backend.sign_in(edit session, email, password, database)
}

export mutation change_password(
  edit session: Session,
  user: User,
  old_password: Password,
  new_password: Password,
) {
  backend.change_password(edit session, user, old_password, new_password, database, (_, _) => {})
}
