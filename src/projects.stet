// The projects and who worked on each. Members read them, and coordinators record them.
import calls { Edit, Seen }
import server/backend { Staff, Tx, User }
import ./access
import ./names { Named }
import ./notices
import ./rows { Project }
import ./state { database, State }
import ./titles

pub data Details {
  title: rows.Title,
  client: rows.Line = "",
  year: rows.Year,
  summary: rows.Paragraph = "",
  team: rows.Team = [],
}

fn Details.new(project: Project) -> Details {
  Project { title, client, year, summary, team } = project
  Details { title, client, year, summary, team }
}

pub data Listing { key id: Text, details: Details, team: List<Named> }

pub fn Listing.new(db: State, id: Str, project: Project) -> Listing {
  team = project.team.map(person_id => names.person(db, person_id))
  Listing { id, details: Details(project), team }
}

export query list(user: User, db: State) -> List<Listing> {
  access.projects(db, access.as_member(db, user)).map(((id, project)) => Listing(db, id, project))
}

export query one(user: User, db: State, id: Text) -> Listing {
  Listing(db, id, access.project(db, access.as_member(db, user), id))
}

// Two people may have one name, but never one address.
pub data TeamChoice { key id: Text, name: Text, email: Text }

// Those who have left are offered too, since they may have worked on an old project. A query that's
// given the State can't read the accounts too, so this fetches both itself.
export query team_choices(staff: Staff) -> List<TeamChoice> {
  db = database.state()
  access.people(db, access.as_coordinator(db, staff)).filter_map(((id, person)) => {
    account = try database.members().get(id)  // Their invitation may just have been deleted.
    TeamChoice { id, name: person.profile.name, email: account.name }
  })
}

export mutation record(_: Staff, edit db: State, edit tx: Tx, details: Details) -> Text {
  id = tx.new_id()
  save(edit db, id, details)
  id
}

export mutation correct(staff: Staff, edit db: State, id: Text, change: Edit<Details>) -> Details {
  saved = access.project(db, access.as_coordinator(db, staff), id)
  details = change.over(Details(saved))
  save(edit db, id, details)
  details
}

export mutation delete(staff: Staff, edit db: State, id: Text, seen: Seen<Details>) {
  saved = access.project(db, access.as_coordinator(db, staff), id)
  seen.check_unchanged(Details(saved))
  db.projects.remove(id)
  _ = db.asks.remove_range(:under(id))
  notices.remove_lapsed(edit db)
}

fn save(edit db: State, id: Str, details: Details) {
  Details { title, client, year, summary, team } = details

  // A project that was recorded twice could count twice.
  namesakes = db.projects.all_with_key(it => it.title, titles.title_key(title)).keys()
  if namesakes.first_where(other_id => other_id != id) is some(other_id) {
    fail calls.invalid("There's already a project called {db.title_of(other_id)}.", field: "title")
  }

  if not team.all(person_id => db.people.has(person_id)) {
    fail calls.invalid("Someone on this team is no longer listed. Remove them, and save again.")
  }

  db.projects.put(id, Project { title, client, year, summary, team })
  notices.remove_lapsed(edit db)
}
