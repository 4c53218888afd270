// Why a guest's count is what it is, and who could raise it.
import ./access { Member }
import ./matching { Link, needed }
import ./names { Named }
import ./state { State }
import ./tally

// A spare citation is sound, but its member or its project is counted already, or it isn't needed.
pub type Weight = counted | spare | lapsed

pub data Citation { project: Named, weight: Weight }
pub data GivenVouch { member: Named, citations: List<Citation>, note: Text, given_at: Moment }

// A member who would raise the count by citing any one of these projects.
pub data Opening { member: Named, projects: List<Named> }

pub fn vouches_for(db: State, reader: Member, guest_id: Str) -> List<GivenVouch> {
  (sound, counted) = (tally.links(db, guest_id), tally.counted(db, guest_id))
  access.vouches_for(db, reader, guest_id).map(((member_id, vouch)) => {
    citations = vouch.project_ids.map(project_id => {
      link = Link { member_id, project_id }
      Citation {
        project: names.project(db, project_id),
        weight: weight(sound.has(link), counted.has(link)),
      }
    })

    GivenVouch {
      member: names.person(db, member_id),
      citations,
      note: vouch.note,
      given_at: vouch.given_at,
    }
  })
}

table weight(is_sound: Bool, is_counted: Bool) -> Weight {
  false | _     => :lapsed
  true  | false => :spare
  true  | true  => :counted
}

pub fn openings(db: State, _: Member, guest_id: Str) -> List<Opening> {
  links = tally.links(db, guest_id)
  db.teammates(guest_id).filter_map(member_id => {
    projects = helpful_projects(db, guest_id, member_id, links).map(id => names.project(db, id))
    if projects.is_empty() {
      none
    } else {
      some(Opening { member: names.person(db, member_id), projects })
    }
  })
}

// The projects on which one more citation by this member would add to the guest's `links`.
pub fn helpful_projects(db: State, guest_id: Str, member_id: Str, links: List<Link>) -> List<Text> {
  count = matching.best_set(links).size
  if count == needed or db.standing(member_id) is not :member { return [] }
  db.shared_projects(member_id, guest_id).filter(project_id => {
    // The search tries each link of the first member's, and this one usually has no others.
    var with_theirs: List<Link> = [Link { member_id, project_id }]
    with_theirs.extend(links)
    matching.best_set(with_theirs).size > count
  })
}

// The count that the guest would have if every member cited every project that they shared.
pub fn most_possible(db: State, _: Member, guest_id: Str) -> Int {
  members = db.teammates(guest_id).filter(id => db.standing(id) is :member)
  possible = members.flat_map(member_id => {
    db.shared_projects(member_id, guest_id).map(project_id => Link { member_id, project_id })
  })

  matching.best_set(possible).size
}
