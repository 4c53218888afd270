// A guest asks the members who worked on one of their projects for a vouch.
//
// A guest must never learn who vouched. So nothing here looks at who has cited the project, and a
// member who has is asked like any other. Only their mail is left out, by ask_mail.stet.
import calls
import server/backend { Tx, User }
import ./access
import ./ask_mail
import ./matching { needed }
import ./rows { Ask, AskedMember, Project }
import ./state { State }
import ./tally

export mutation ask(user: User, edit db: State, edit tx: Tx, handle: Text) {
  (project_id, project) = access.guests_project(db, user, handle)
  if db.asks.has((project_id, user.id)) {
    fail calls.invalid("You've already asked about {project.title}.")
  }

  if tally.counted(db, user.id).size == needed {
    fail calls.invalid("You already have all three vouches.")
  }

  members = project.team
    .filter(id => db.standing(id) is :member)
    .map(id => AskedMember { id, name: db.name_of(id) })
  if members.is_empty() {
    fail calls.invalid("There's no member to ask about {project.title}.")
  }

  ask_mail.add(db, edit tx, user.id, project_id, members)
  db.asks.insert((project_id, user.id), Ask { members, asked_at: tx.now })
}

// Whether someone who has `count` vouches is offered the button on this project of theirs.
pub fn is_offered(db: State, own_id: Str, count: Int, project_id: Str, project: Project) -> Bool {
  count < needed
    and db.standing(own_id) is :guest
    and not db.asks.has((project_id, own_id))
    and project.team.any(id => db.standing(id) is :member)
}

// An ask as its guest sees it.
pub data Shown { names: List<Text>, asked_at: Moment }

// The names are in the team's order, and then come those who have since been taken off it.
pub fn Shown.new(db: State, project: Project, saved: Ask) -> Shown {
  (asked, team) = (Set.of(saved.members.map(it => it.id)), Set.of(project.team))
  teammates = project.team.filter(id => asked.has(id)).map(id => db.name_of(id))
  others = saved.members.filter(it => not team.has(it.id)).map(it => it.name)
  Shown { names: teammates + others, asked_at: saved.asked_at }
}
