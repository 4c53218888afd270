// What the words in the rules and the claims mean. These are written apart from the code that they
// judge, such as tally.stet, so that one slip can't change both.
import server/private_rows
import ./matching { Link }
import ./state { State }
import ./tally

// Whether a current member has vouched for this guest by citing a project that both worked on.
pub fn stands(db: State, guest_id: Str, link: Link) -> Bool {
  vouch = db.vouches.get((guest_id, link.member_id)) else return false
  project = db.projects.get(link.project_id) else return false
  db.standing(link.member_id) is :member
    and vouch.project_ids.has(link.project_id)
    and project.team.has(link.member_id)
    and project.team.has(guest_id)
}

// Whether these are vouches from three different members on three different projects.
pub fn are_enough(db: State, guest_id: Str, a: Link, b: Link, c: Link) -> Bool {
  all_differ(a.member_id, b.member_id, c.member_id)
    and all_differ(a.project_id, b.project_id, c.project_id)
    and stands(db, guest_id, a)
    and stands(db, guest_id, b)
    and stands(db, guest_id, c)
}

fn all_differ(a: Str, b: Str, c: Str) -> Bool { a != b and a != c and b != c }

pub spec fn deserves_notice(db: State, id: Str) -> Bool {
  db.standing(id) is :guest and tally.has_three(db, id)
}

// The keys of the concerns that this member has open about this guest.
pub spec fn concerns_by(db: State, author_id: Str, guest_id: Str) -> [(Text, Text)] {
  claim result.all_distinct(key => key)
  claim every key: (Text, Text) {
    result.has(key) == (key.0 == guest_id and is_by(db, author_id, key))
  }

  db.concerns.contents().keys().filter(key => key.0 == guest_id and is_by(db, author_id, key))
}

pub spec fn is_by(db: State, author_id: Str, key: (Text, Text)) -> Bool {
  db.concerns.row(key) is some(stored)
    and stored.read(private_rows.read_as(state.concerns_owner))?.author_id == author_id
}
