// All that a guest is shown. It has no ids, since a gap between two could show that a concern had
// been saved.
import server/backend { User }
import ./access
import ./state { State }
import ./tally

pub data OwnProject { key title: Text, client: Text, year: Int, teammates: List<Text> }
pub data Progress { count: Int, projects: List<OwnProject> }

export query mine(user: User, db: State) -> Progress {
  claim succeeds and result.count == tally.true_count(db, user.id)

  projects = access.own_projects(db, user).map(project => OwnProject {
    title: project.title,
    client: project.client,
    year: project.year,
    teammates: project.team.filter(id => id != user.id).map(id => db.name_of(id)),
  })

  Progress { count: tally.counted(db, user.id).size, projects }
}
