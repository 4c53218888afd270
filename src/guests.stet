// A guest's case for joining, as members see it.
import server/backend { User }
import ./access
import ./admissions { Readiness }
import ./advice { Outlook }
import ./concerns { OpenConcern }
import ./evidence { GivenVouch, Opening }
import ./names { Named }
import ./state { State }
import ./vouches { OwnVouch }

pub data Case {
  readiness: Readiness,
  unmailed_count: Int,  // of the members who are still due the first mail about the notice
  own_vouch: OwnVouch,
  concerns: List<OpenConcern>,
  projects: List<Named>,
  vouches: List<GivenVouch>,
  openings: List<Opening>,
  outlook: Outlook,
}

// This is none for someone who isn't a guest.
export query case_for(user: User, db: State, id: Text) -> Case? {
  claim succeeds == (db.standing(user.id) is :member)
  claim if succeeds { (result is not none) == (db.standing(id) is :guest) }
  claim if succeeds and result is some(case) { admissions.is_true_of(db, id, case.readiness) }
  claim if succeeds and result is some(case) {
    case.outlook.most_possible == evidence.count_if_all_cited(db, id)
  }

  claim if succeeds and result is some(case) { advice.is_sound(db, id, case.outlook.advice) }
  claim if succeeds and result is some(case) { evidence.are_the_openings(db, id, case.openings) }
  claim if succeeds and result is some(case) and access.as_member(db, user) returns reader {
    case.unmailed_count == access.unmailed_members(db, reader, id).size
  }

  member = access.as_member(db, user)
  if not access.guest_ids(db, member).has(id) { return none }
  Case {
    readiness: admissions.readiness(user, db, id),
    unmailed_count: access.unmailed_members(db, member, id).size,
    own_vouch: vouches.mine(user, db, id),
    concerns: concerns.about(user, db, id),
    projects: db.projects_of(id).map(project_id => names.project(db, project_id)),
    vouches: evidence.vouches_for(db, member, id),
    openings: evidence.openings(db, member, id),
    outlook: advice.outlook(db, member, id),
  }
}
