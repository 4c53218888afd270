// Signing in, and a person's own account.
import calls { Edit }
import server/backend { Password, Session, User }
import ./access
import ./rows
import ./state { database, State }

// All of a profile is its owner's to edit, so the page can use the saved type.
pub type Profile = rows.Profile

pub data Me { profile: Profile, is_member: Bool, is_coordinator: Bool }

export query me(user: User, db: State) -> Me {
  Me {
    profile: access.own_person(db, user).profile,
    is_member: db.standing(user.id) is :member,
    is_coordinator: access.is_coordinator(user),
  }
}

// A server that has never been given a coordinator has nobody who can sign in, so the page says so.
export query is_set_up(_user: User?, db: State) -> Bool by anyone { db.people.size() > 0 }

export mutation edit_profile(user: User, edit db: State, change: Edit<Profile>) -> Profile {
  var person = access.own_person(db, user)
  person.profile = change.over(person.profile)
  db.people.put(user.id, person)
  person.profile
}

export mutation sign_in(edit session: Session, email: Text, password: Password) by anyone {
  safe to repeat

  backend.sign_in(edit session, email, password, database)
}

export mutation change_password(
  edit session: Session,
  user: User,
  old_password: Password,
  new_password: Password,
) {
  backend.change_password(edit session, user, old_password, new_password, database, (_, _) => {})
}
