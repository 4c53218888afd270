// Concerns about a guest, which only members see.
import calls
import server/backend { Tx, User }
import server/private_rows { Private }
import ./access
import ./names { Named }
import ./rows { Concern }
import ./state { State }
import ./terms

// How many concerns one member may have open about one guest.
const max_open = 5

pub data OpenConcern { key id: Text, author: Named, text: Text, raised_at: Moment, is_mine: Bool }

export query about(user: User, db: State, guest_id: Text) -> List<OpenConcern> {
  // A member is sent as many as are open, and none that's about someone else.
  claim if succeeds { result.size == db.concerns.count_under(guest_id) }
  claim if succeeds {
    every shown in result { db.concerns.has((guest_id, shown.id)) }
  }

  access.concerns_about(db, user, guest_id).map(((id, concern)) => OpenConcern {
    id,
    author: names.person(db, concern.author_id),
    text: concern.text,
    raised_at: concern.raised_at,
    is_mine: concern.author_id == user.id,
  })
}

export mutation raise(
  user: User,
  edit db: State,
  edit tx: Tx,
  guest_id: Text,
  text: rows.ConcernText,
) -> Text {
  claim succeeds
    == (db.standing(user.id) is :member
      and db.standing(guest_id) is :guest
      and terms.concerns_by(old db, user.id, guest_id).size < 5)
  claim if succeeds {
    terms.concerns_by(db, user.id, guest_id).has((guest_id, result))
  }

  claim if succeeds { terms.concerns_by(db, user.id, guest_id).size <= 5 }

  candidacy = access.candidacy(db, user, guest_id)
  if access.own_concern_count(db, user, guest_id) >= max_open {
    fail calls.invalid(
      "You already have {max_open} or more open concerns about {db.name_of(guest_id)}. Withdraw one before you add another."
    )
  }

  concern = Concern { author_id: candidacy.member_id, text, raised_at: tx.now }
  id = tx.new_id()
  spec earlier = terms.concerns_by(db, user.id, guest_id)
  db.concerns.insert((guest_id, id), Private(state.concerns_owner, concern))
  proof pigeonhole(
    terms.concerns_by(db, user.id, guest_id),
    key => key,
    earlier + [(Text(guest_id), id)],
  )
  id
}

// This deletes the concern, so that it isn't there for the guest to read once they're a member. A
// concern never changes, so its id is enough to say what its author saw.
export mutation withdraw(user: User, edit db: State, guest_id: Text, id: Text) {
  // One that's withdrawn by mistake would let an admission through, so no other goes with it.
  claim if succeeds {
    every key: (Text, Text) {
      db.concerns.has(key) == ((old db.concerns).has(key) and key != (guest_id, id))
    }
  }

  access.check_own_concern(db, user, guest_id, id)
  db.concerns.remove((guest_id, id))
}
