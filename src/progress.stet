// All that a guest is shown. It has no ids, since a gap between two could show that a concern had
// been saved.
import server/backend { User }
import ./access
import ./rows { Project }
import ./state { State }
import ./tally

pub data OwnProject { key title: Text, client: Text, year: Int, teammates: List<Text> }
pub data Progress { count: Int, projects: List<OwnProject> }

export query mine(user: User, db: State) -> Progress {
  claim succeeds and result.count == tally.true_count(db, user.id)
  claim succeeds and every shown in result.projects { is_own(db, user.id, shown) }

  projects = access.own_projects(db, user).map(project => OwnProject(db, user.id, project))
  Progress { count: tally.counted(db, user.id).size, projects }
}

fn OwnProject.new(db: State, own_id: Str, project: Project) -> OwnProject {
  claim describes(db, project, result)

  OwnProject {
    title: project.title,
    client: project.client,
    year: project.year,
    teammates: project.team.filter(id => id != own_id).map(id => db.name_of(id)),
  }
}

// ## What the claims mean

spec fn is_own(db: State, person_id: Str, shown: OwnProject) -> Bool {
  any id: Text {
    db.projects.row(id) is some(project)
      and project.team.has(person_id)
      and describes(db, project, shown)
  }
}

// Whether this has the project's own details, and names only people who were on it.
spec fn describes(db: State, project: Project, shown: OwnProject) -> Bool {
  opaque

  (project.title, project.client, project.year) == (shown.title, shown.client, shown.year)
    and every name in shown.teammates {
      any id in project.team { name == db.name_of(id) }
    }
}
