// What someone has worked on, and how they joined.
import server/backend { User }
import ./access { Member }
import ./admissions { Pairing }
import ./evidence { GivenVouch }
import ./names { Named }
import ./projects { Listing }
import ./state { State }

pub data Joining {
  counted: List<Pairing>,
  vouches: List<GivenVouch>,
  admitted_by: Text,
  admitted_at: Moment,
}

// `joining` is none for a founding member, and for anyone who hasn't been admitted.
pub data History { is_founder: Bool, joining: Joining?, projects: List<Listing> }

export query of(user: User, db: State, id: Text) -> History {
  member = access.as_member(db, user)
  theirs = access.projects(db, member).filter(((_, it)) => it.team.has(id))
  History {
    is_founder: access.person(db, member, id).invited_as is :founder,
    joining: joining_of(db, member, id),
    projects: theirs.map(((project_id, project)) => Listing(db, project_id, project)),
  }
}

fn joining_of(db: State, reader: Member, id: Str) -> Joining? {
  admission = try access.admission(db, reader, id)
  counted = admission.vouches.map(it => Pairing {
    member: names.person(db, it.link.member_id),
    project: Named { id: it.link.project_id, name: it.project_title },
  })

  // Whether a citation would still count no longer matters, so this keeps just what was said.
  vouches = evidence.vouches_for(db, reader, id).map(it => GivenVouch { ..it, citations: [] })
  admitted_by = db.name_of(admission.admitted_by)
  Joining { counted, vouches, admitted_by, admitted_at: admission.admitted_at }
}
