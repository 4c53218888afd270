// A guest's case for joining, as members see it.
import server/backend { User }
import ./access
import ./admissions { Readiness }
import ./concerns { OpenConcern }
import ./state { State }
import ./vouches { OwnVouch }

pub data Case { readiness: Readiness, own_vouch: OwnVouch, concerns: List<OpenConcern> }

// This is none for someone who isn't a guest.
export query case_for(user: User, db: State, id: Text) -> Case? {
  if not access.guest_ids(db, access.as_member(db, user)).has(id) { return none }
  Case {
    readiness: admissions.readiness(user, db, id),
    own_vouch: vouches.mine(user, db, id),
    concerns: concerns.about(user, db, id),
  }
}
