// A guest asks the members who worked on one of their projects for a vouch.
//
// A guest must never learn who vouched. So nothing here looks at who has cited the project, and a
// member who has is asked like any other. Only their mail is left out, by ask_mail.stet.
import calls
import server/backend { Tx, User }
import ./access
import ./ask_mail
import ./matching { needed }
import ./rows { Ask, AskedMember, Project }
import ./state { State }
import ./tally
import ./terms

export mutation ask(user: User, edit db: State, edit tx: Tx, handle: Text) {
  claim succeeds == (decide(old db, user, handle, old tx.now) returns _)
  claim if decide(old db, user, handle, old tx.now) returns decided {
    db.asks.row((decided.0, user.id)) == decided.1
  }

  claim every id: Text { tally.true_count(db, id) == tally.true_count(old db, id) }

  // This follows from the claim above, but `State.rules` needs it in this form, to prove that an
  // ask leaves every notice deserved.
  claim every id: Text { tally.has_three(db, id) == tally.has_three(old db, id) }

  (project_id, made) = decide(db, user, handle, tx.now)
  ask_mail.add(db, edit tx, user.id, project_id, made.members)
  db.asks.insert((project_id, user.id), made)
  prove every id: Text { tally.true_count(db, id) == tally.true_count(old db, id) } by {
    matching.same_links_same_most(
      link => terms.stands(db, id, link),
      link => terms.stands(old db, id, link),
    )
  }
}

// Returns the project's id and the ask to save, or says why there can't be one.
pub fn decide(db: State, user: User, handle: Str, now: Moment) -> (Text, Ask) {
  claim succeeds
    == (access.guests_project(db, user, handle) returns found and may_ask(db, user.id, found.0))
  claim if succeeds { access.handle_of(result.0) == handle }
  claim if succeeds {
    db.projects.row(result.0) is some(chosen)
      and result.1.members
        == chosen.team
          .filter(id => db.standing(id) is :member)
          .map(id => AskedMember { id, name: db.name_of(id) })
  }

  (project_id, project) = access.guests_project(db, user, handle)
  if db.asks.has((project_id, user.id)) {
    fail calls.invalid("You've already asked about {project.title}.")
  }

  if tally.counted(db, user.id).size == needed {
    fail calls.invalid("You already have all three vouches.")
  }

  ids = project.team.filter(id => db.standing(id) is :member)
  if ids.is_empty() {
    fail calls.invalid("There's no member to ask about {project.title}.")
  }

  prove db.standing(ids[0]) is :member and db.is_on_team(ids[0], project_id)
  members = ids.map(id => AskedMember { id, name: db.name_of(id) })
  (project_id, Ask { members, asked_at: now })
}

// Whether someone who has `count` vouches is offered the button on this project of theirs.
pub fn is_offered(db: State, own_id: Str, count: Int, project_id: Str, project: Project) -> Bool {
  count < needed
    and db.standing(own_id) is :guest
    and not db.asks.has((project_id, own_id))
    and project.team.any(id => db.standing(id) is :member)
}

// An ask as its guest sees it.
pub data Shown { names: List<Text>, asked_at: Moment }

// The names are in the team's order, and then come those who have since been taken off it.
pub fn Shown.new(db: State, project: Project, saved: Ask) -> Shown {
  claim tells_of(db, saved, result)

  (asked, team) = (Set.of(saved.members.map(it => it.id)), Set.of(project.team))
  teammates = project.team.filter(id => asked.has(id)).map(id => db.name_of(id))
  others = saved.members.filter(it => not team.has(it.id)).map(it => it.name)
  Shown { names: teammates + others, asked_at: saved.asked_at }
}

// ## What the claims mean

pub spec fn may_ask(db: State, guest_id: Str, project_id: Str) -> Bool {
  db.standing(guest_id) is :guest
    and tally.true_count(db, guest_id) < 3
    and db.is_on_team(guest_id, project_id)
    and db.asks.row((project_id, guest_id)) is none
    and any id: Text { db.standing(id) is :member and db.is_on_team(id, project_id) }
}

// Whether this has the ask's own date, and names only those who were asked.
pub spec fn tells_of(db: State, saved: Ask, shown: Shown) -> Bool {
  shown.asked_at == saved.asked_at and every name in shown.names {
    any member in saved.members { name == member.name or name == db.name_of(member.id) }
  }
}
