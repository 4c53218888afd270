// What someone has worked on, and how they joined or where they had got to when they left.
import server/backend { User }
import ./access { Member }
import ./admissions { Pairing }
import ./concerns { OpenConcern }
import ./evidence { GivenVouch }
import ./names { Named }
import ./notices
import ./projects { Listing }
import ./state { State }

pub data Joining {
  counted: List<Pairing>,
  vouches: List<GivenVouch>,
  admitted_by: Text,
  admitted_at: Moment,
  notice: notices.Shown?,
}

// What was said of a guest who then left. It all applies again if they come back.
pub data ShelvedCase { vouches: List<GivenVouch>, concerns: List<OpenConcern> }

pub data History {
  is_founder: Bool,
  joining: Joining?,      // only for someone who has been admitted
  shelved: ShelvedCase?,  // only for someone who left as a guest
  projects: List<Listing>,
}

export query of(user: User, db: State, id: Text) -> History {
  member = access.as_member(db, user)
  theirs = access.projects(db, member).filter(((_, it)) => it.team.has(id))
  is_founder = access.person(db, member, id).invited_as is :founder
  joining = joining_of(db, member, id)
  left_as_guest = db.standing(id) is :left and not is_founder and joining is none
  History {
    is_founder,
    joining,
    shelved: if left_as_guest { shelved_case(db, user, id) } else { none },
    projects: theirs.map(((project_id, project)) => Listing(db, project_id, project)),
  }
}

fn joining_of(db: State, reader: Member, id: Str) -> Joining? {
  admission = try access.admission(db, reader, id)
  counted = admission.vouches.map(it => Pairing {
    member: names.person(db, it.link.member_id),
    project: Named { id: it.link.project_id, name: it.project_title },
  })

  vouches = what_was_said(db, reader, id)
  admitted_by = db.name_of(admission.admitted_by)
  notice = admission.notice.map(it => notices.Shown(db, it))
  Joining { counted, vouches, admitted_by, admitted_at: admission.admitted_at, notice }
}

fn shelved_case(db: State, user: User, id: Str) -> ShelvedCase {
  vouches = what_was_said(db, access.as_member(db, user), id)
  ShelvedCase { vouches, concerns: concerns.about(user, db, id) }
}

// Whether a citation would count only matters for a guest, so this leaves the citations out.
fn what_was_said(db: State, reader: Member, id: Str) -> List<GivenVouch> {
  evidence.vouches_for(db, reader, id).map(it => GivenVouch { ..it, citations: [] })
}
