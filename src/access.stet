// Who may see and do what. An export that's only for coordinators says so by taking `Staff`, and
// others have their caller checked here. Many then read the tables themselves, so only a
// concern's text and author are out of reach without these functions.
import calls
import codec
import sha256
import extra/text_order
import server/backend { Staff, User }
import server/private_rows { Private }
import ./roles
import ./rows { Admission, Concern, Notice, Person, Project, Vouch }
import ./state { State }
import ./terms

// A caller who is a member. Only `find_member` can make one, so an export can't skip the test.
pub check Member { pub readonly id: Text, pub readonly is_coordinator: Bool }

pub fn find_member(db: State, user: User) -> Member? {
  claim (result is not none) == (db.standing(user.id) is :member)

  if db.standing(user.id) is not :member { return none }
  Member { id: user.id, is_coordinator: is_coordinator(user) }
}

pub fn as_member(db: State, user: User) -> Member {
  find_member(db, user) else fail calls.forbidden("That's only for members.")
}

pub fn as_coordinator(db: State, staff: Staff) -> Member { as_member(db, User.of_staff(staff)) }

pub fn is_coordinator(user: User) -> Bool { user.role >= roles.coordinator }

// ## People

pub fn own_person(db: State, user: User) -> Person {
  db.people.get(user.id) else fail calls.not_found()
}

pub fn people(db: State, _: Member) -> List<(Text, Person)> {
  var everyone = db.people.all().to_list()
  text_order.sort_by(edit everyone, ((_, it)) => it.profile.name)
  everyone
}

pub fn person(db: State, _: Member, id: Str) -> Person {
  db.people.get(id) else fail calls.not_found("We can't find that person.")
}

// ## Projects

// The latest year comes first, and within a year, the last to be recorded.
fn all_projects(db: State) -> List<(Text, Project)> {
  claim every row in result { db.projects.row(row.0) == row.1 }

  db.projects.all().reversed().to_list().sorted_by(((_, it)) => -it.year)
}

pub fn projects(db: State, _: Member) -> List<(Text, Project)> { all_projects(db) }

pub fn project(db: State, _: Member, id: Str) -> Project {
  db.projects.get(id)
    else fail calls.not_found("We can't find that project. It may have been deleted.")
}

pub fn own_projects(db: State, user: User) -> List<(Text, Project)> {
  claim every own in result { own.1.team.has(user.id) and db.projects.row(own.0) == own.1 }

  all_projects(db).filter(((_, it)) => it.team.has(user.id))
}

// What a guest's page knows a project by. An id begins with a counter, which this hides.
pub fn handle_of(project_id: Str) -> Text { codec.hex(sha256.sha256(project_id)) }

// The project that a guest asks about, with its id. Someone else's is refused as if it didn't
// exist.
pub fn guests_project(db: State, user: User, handle: Str) -> (Text, Project) {
  claim succeeds
    == (db.standing(user.id) is :guest
      and any id: Text { db.is_on_team(user.id, id) and handle_of(id) == handle })
  claim if succeeds {
    handle_of(result.0) == handle
      and db.projects.row(result.0) == result.1
      and result.1.team.has(user.id)
  }

  if db.standing(user.id) is not :guest {
    fail calls.forbidden("Only a guest can ask for a vouch.")
  }

  id = db.projects_of(user.id).first_where(it => handle_of(it) == handle)
    else fail calls.not_found("That isn't one of your projects.")
  (id, db.projects.get(id) else panic("each key has a row"))
}

// ## Guests and their vouches

pub fn guest_ids(db: State, _: Member) -> List<Text> {
  db.people.all().keys().filter(id => db.standing(id) is :guest)
}

// A guest's vouches, with the id of each one's member.
pub fn vouches_for(db: State, _: Member, guest_id: Str) -> List<(Text, Vouch)> {
  db.vouches.all().under(guest_id).map(row => (row.key().1, row.value()))
}

pub fn admission(db: State, _: Member, id: Str) -> Admission? { db.admissions.get(id) }

pub fn notice(db: State, _: Member, guest_id: Str) -> Notice? { db.notices.get(guest_id) }

// Today's members who were due the first mail about a guest's notice, which the relay hasn't taken.
pub fn unmailed_members(db: State, _: Member, guest_id: Str) -> List<Text> {
  claim result.all_distinct(id => id)
  claim every id: Text {
    result.has(id) == (db.unmailed.row((guest_id, id)) is not none and db.standing(id) is :member)
  }

  db.unmailed.all()
    .under(guest_id)
    .keys()
    .map(key => key.1)
    .filter(id => db.standing(id) is :member)
}

// A member's right to weigh in on someone who is still a guest.
pub check Candidacy { pub readonly member_id: Text, pub readonly guest_id: Text }

pub fn candidacy(db: State, user: User, guest_id: Str) -> Candidacy {
  claim succeeds == (db.standing(user.id) is :member and db.standing(guest_id) is :guest)

  name = person(db, as_member(db, user), guest_id).profile.name
  match db.standing(guest_id) {
    :guest => Candidacy { member_id: user.id, guest_id }
    :member => fail calls.invalid("{name} is already a member.")
    :left => fail calls.invalid("{name} has left the collective.")
  }
}

pub fn own_vouch(db: State, of: Candidacy) -> Vouch? { db.vouches.get((of.guest_id, of.member_id)) }

// ## Concerns

// This is the only way for an export to look inside a concern. See the claim in main.stet.
pub fn read_concern(db: State, user: User, stored: Private<Concern>) -> Concern {
  claim succeeds == (db.standing(user.id) is :member)

  _ = as_member(db, user)
  stored.read(private_rows.read_as(state.concerns_owner))
    else panic("the members own every concern")
}

// The open concerns about a guest with their ids, oldest first.
pub fn concerns_about(db: State, user: User, guest_id: Str) -> List<(Text, Concern)> {
  claim succeeds == (db.standing(user.id) is :member)
  claim if succeeds { result.size == db.concerns.count_under(guest_id) }

  // A guest is refused even if there are none, since a refusal would otherwise tell them of one.
  _ = as_member(db, user)
  stored = db.concerns.all().under(guest_id).to_list()
  stored.map((((_, id), concern)) => (id, read_concern(db, user, concern)))
}

pub fn concern_count(db: State, _: Member, guest_id: Str) -> Int {
  db.concerns.count_under(guest_id)
}

// How many of the open concerns about a guest are the caller's. An earlier release may have saved
// thousands, so this reads them one at a time.
pub fn own_concern_count(db: State, user: User, guest_id: Str) -> Int {
  claim succeeds == (db.standing(user.id) is :member)
  claim if succeeds { result == terms.concerns_by(db, user.id, guest_id).size }

  _ = as_member(db, user)
  keys = db.concerns.keys_in(:under(guest_id))
  var count = 0
  for at, key in keys {
    invariant count == keys[..at].filter(it => terms.is_by(db, user.id, it)).size

    stored = db.concerns.get(key) else panic("each key has a row")
    if read_concern(db, user, stored).author_id == user.id { count += 1 }
  }

  // What was counted has just the keys that the claim speaks of, and neither has one twice.
  spec counted = keys.filter(it => terms.is_by(db, user.id, it))
  spec own = terms.concerns_by(db, user.id, guest_id)
  proof pigeonhole(counted, key => key, own)
  proof pigeonhole(own, key => key, counted)
  count
}

pub fn check_own_concern(db: State, user: User, guest_id: Str, id: Str) {
  _ = as_member(db, user)
  stored = db.concerns.get((guest_id, id))
    else fail calls.not_found("That concern has already been withdrawn.")
  if read_concern(db, user, stored).author_id != user.id {
    fail calls.forbidden("Only the member who raised a concern can withdraw it.")
  }
}
