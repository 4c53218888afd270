// Admitting a guest.
import calls { Seen }
import server/backend { Staff, Tx, User }
import ./access
import ./matching { Link, needed }
import ./names { Named }
import ./rows { Admission, CountedVouch }
import ./state { State }
import ./tally
import ./welcome_mail

pub type Stage = ready | gathering | on_hold

// A member, and the project on which their vouch counts.
pub data Pairing { member: Named, project: Named }

pub fn Pairing.new(db: State, link: Link) -> Pairing {
  Pairing { member: names.person(db, link.member_id), project: names.project(db, link.project_id) }
}

pub data Readiness { stage: Stage, counted: List<Pairing>, open_concerns: Int }

export query readiness(user: User, db: State, guest_id: Text) -> Readiness {
  open_concerns = access.concerns_about(db, user, guest_id).size
  counted = tally.counted(db, guest_id).map(link => Pairing(db, link))
  Readiness { stage: stage_of(open_concerns, counted.size), counted, open_concerns }
}

table stage_of(open_concerns: Int, vouch_count: Int) -> Stage {
  0 | 3 => :ready
  0 | _ => :gathering
  _ | _ => :on_hold
}

// Changes are saved one at a time, so a concern either comes before this and stops it, or comes
// after and is told that it's too late. `seen` is the three that the coordinator was shown.
export mutation admit(
  staff: Staff,
  edit db: State,
  edit tx: Tx,
  guest_id: Text,
  seen: Seen<List<Pairing>>,
) {
  _ = access.candidacy(db, User.of_staff(staff), guest_id)
  links = grounds(db, guest_id)
  seen.check_unchanged(links.map(link => Pairing(db, link)))
  vouches = links.map(link => CountedVouch { link, project_title: db.title_of(link.project_id) })
  db.admissions.insert(guest_id, Admission { vouches, admitted_by: staff.id, admitted_at: tx.now })
  welcome_mail.add(edit tx, guest_id)
}

// Returns the three vouches on which a guest can be admitted, or says why they can't be.
fn grounds(db: State, guest_id: Str) -> List<Link> {
  // The store's rules would all hold if everyone were refused, so this claims exactly who isn't.
  claim succeeds == (db.concerns.count_under(guest_id) == 0 and tally.has_three(db, guest_id))

  name = db.name_of(guest_id)
  if db.concerns.count_under(guest_id) > 0 {
    fail calls.invalid("{name} wasn't admitted, because a member has an open concern.")
  }

  links = tally.counted(db, guest_id)
  if links.size < needed {
    fail calls.invalid(
      "{name} wasn't admitted, because they have {links.size} of the 3 separate vouches."
    )
  }

  links
}
