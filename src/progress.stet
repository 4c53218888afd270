// All that a guest is shown. It has no ids, since a gap between two could show that a concern had
// been saved.
import server/backend { User }
import ./access
import ./asks
import ./rows { Project }
import ./state { State }
import ./tally

pub data OwnProject {
  key handle: Text,
  title: Text,
  client: Text,
  year: Int,
  teammates: List<Text>,
  can_ask: Bool,
  ask: asks.Shown?,
}

pub data Progress { count: Int, projects: List<OwnProject> }

export query mine(user: User, db: State) -> Progress {
  claim succeeds and result.count == tally.true_count(db, user.id)
  claim succeeds and every shown in result.projects { is_own(db, user.id, shown) }

  count = tally.counted(db, user.id).size
  projects = access.own_projects(db, user).map(((id, it)) => OwnProject(db, user.id, count, id, it))
  Progress { count, projects }
}

fn OwnProject.new(db: State, own_id: Str, count: Int, id: Str, project: Project) -> OwnProject {
  proved require count == tally.true_count(db, own_id)
  proved require db.projects.row(id) == project and project.team.has(own_id)
  claim describes(db, project, result) and describes_asking(db, own_id, id, result)

  OwnProject {
    handle: access.handle_of(id),
    title: project.title,
    client: project.client,
    year: project.year,
    teammates: project.team.filter(it => it != own_id).map(it => db.name_of(it)),
    can_ask: asks.is_offered(db, own_id, count, id, project),
    ask: db.asks.get((id, own_id)).map(it => asks.Shown(db, project, it)),
  }
}

// ## What the claims mean

spec fn is_own(db: State, person_id: Str, shown: OwnProject) -> Bool {
  any id: Text {
    db.projects.row(id) is some(project)
      and project.team.has(person_id)
      and describes(db, project, shown)
      and describes_asking(db, person_id, id, shown)
  }
}

// Whether this has the project's own details, and names only people who were on it.
spec fn describes(db: State, project: Project, shown: OwnProject) -> Bool {
  opaque

  (project.title, project.client, project.year) == (shown.title, shown.client, shown.year)
    and every name in shown.teammates {
      any id in project.team { name == db.name_of(id) }
    }
}

// Whether this offers an ask just when one is allowed, and shows this person's own if they made
// one.
spec fn describes_asking(db: State, person_id: Str, project_id: Str, shown: OwnProject) -> Bool {
  opaque

  shown.handle == access.handle_of(project_id)
    and shown.can_ask == asks.may_ask(db, person_id, project_id)
    and match db.asks.row((project_id, person_id)) {
      some(saved) => shown.ask is some(ask) and asks.tells_of(db, saved, ask)
      none => shown.ask is none
    }
}
