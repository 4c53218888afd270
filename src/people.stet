// The directory that members see.
import server/backend { User }
import ./access { Member }
import ./account { Profile }
import ./roles
import ./rows { Person }
import ./state { database, State }

pub type Standing = state.Standing

pub data Entry {
  key id: Text,
  profile: Profile,
  standing: Standing,
  is_me: Bool,
  is_coordinator: Bool,
  has_accepted: Bool,
  email: Text?,  // Only a coordinator is sent this.
}

// A query that's given the State can't read the accounts too, so these fetch both themselves.
export query list(user: User) -> List<Entry> {
  db = database.state()
  member = access.as_member(db, user)
  access.people(db, member).map(((id, person)) => entry(db, member, id, person))
}

export query one(user: User, id: Text) -> Entry {
  db = database.state()
  member = access.as_member(db, user)
  entry(db, member, id, access.person(db, member, id))
}

fn entry(db: State, member: Member, id: Str, person: Person) -> Entry {
  their_account = database.members().get(id)
  Entry {
    id,
    profile: person.profile,
    standing: db.standing(id),
    is_me: id == member.id,
    is_coordinator: their_account?.role == roles.coordinator,
    has_accepted: their_account?.invited == false,
    email: if member.is_coordinator { their_account?.name } else { none },
  }
}
