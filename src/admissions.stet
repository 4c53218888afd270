// Admitting a guest.
import calls { Seen }
import server/backend { Staff, Tx, User }
import ./access
import ./matching { Link, needed }
import ./names { Named }
import ./notices
import ./rows { Admission, Notice }
import ./state { State }
import ./tally
import ./terms
import ./welcome_mail

pub type Stage = ready | on_notice | needs_notice | gathering | on_hold

// A member, and the project on which their vouch counts.
pub data Pairing { member: Named, project: Named }

pub fn Pairing.new(db: State, link: Link) -> Pairing {
  Pairing { member: names.person(db, link.member_id), project: names.project(db, link.project_id) }
}

fn pairings(db: State, links: [Link]) -> List<Pairing> { links.map(link => Pairing(db, link)) }

pub data Readiness {
  stage: Stage,
  counted: List<Pairing>,
  open_concerns: Int,
  notice: notices.Shown?,
}

export query readiness(user: User, db: State, guest_id: Text) -> Readiness {
  claim succeeds == (db.standing(user.id) is :member)
  claim if succeeds { is_true_of(db, guest_id, result) }
  claim if succeeds { result.counted.map(link_of) == tally.counted(db, guest_id) }

  member = access.as_member(db, user)
  open_concerns = access.concern_count(db, member, guest_id)
  notice = access.notice(db, member, guest_id).map(it => notices.Shown(db, it))
  counted = pairings(db, tally.counted(db, guest_id))
  stage = stage_of(open_concerns, counted.size, notice?.has_ended)
  Readiness { stage, counted, open_concerns, notice }
}

table stage_of(open_concerns: Int, vouch_count: Int, has_notice_ended: Bool?) -> Stage {
  0 | 3 | some(true)  => :ready
  0 | 3 | some(false) => :on_notice
  0 | 3 | none        => :needs_notice
  0 | _ | _           => :gathering
  _ | _ | _           => :on_hold
}

// Changes are saved one at a time, so a concern either comes before this and stops it, or comes
// after and is told that it's too late. `seen` is the three that the coordinator was shown.
export mutation admit(
  staff: Staff,
  edit db: State,
  edit tx: Tx,
  guest_id: Text,
  seen: Seen<List<Pairing>>,
) {
  claim succeeds
    == (old db.standing(User.of_staff(staff).id) is :member
      and old db.standing(guest_id) is :guest
      and old db.concerns.count_under(guest_id) == 0
      and tally.has_three(old db, guest_id)
      and seen.value == pairings(old db, tally.counted(old db, guest_id))
      and (old db).notices.get(guest_id) is some(given)
      and given.ends_at <= old tx.now)

  // This guest and nobody else becomes a member, on the three that the coordinator saw.
  claim if succeeds { db.standing(guest_id) is :member }
  claim if succeeds {
    db.admissions.get(guest_id) is some(record)
      and record.admitted_by == staff.id
      and record.vouches.map(it => it.link) == seen.value.map(link_of)
  }

  claim if fails { identical(db, old db) }
  claim every id: Text { id == guest_id or db.standing(id) == (old db).standing(id) }

  _ = access.candidacy(db, User.of_staff(staff), guest_id)
  links = grounds(db, guest_id)
  seen.check_unchanged(pairings(db, links))
  notice = close_notice(edit db, edit tx, guest_id)
  vouches = tally.with_titles(db, links)
  admission = Admission { vouches, admitted_by: staff.id, admitted_at: tx.now, notice }
  db.admissions.insert(guest_id, admission)
  welcome_mail.add(edit tx, guest_id)
}

// Returns the three vouches on which a guest can be admitted, or says why they can't be.
fn grounds(db: State, guest_id: Str) -> List<Link> {
  // The store's rules would all hold if everyone were refused, so this claims exactly who isn't.
  claim succeeds == (db.concerns.count_under(guest_id) == 0 and tally.has_three(db, guest_id))

  name = db.name_of(guest_id)
  if db.concerns.count_under(guest_id) > 0 {
    fail calls.invalid("{name} wasn't admitted, because a member has an open concern.")
  }

  links = tally.counted(db, guest_id)
  if links.size < needed {
    fail calls.invalid(
      "{name} wasn't admitted, because they have {links.size} of the 3 separate vouches."
    )
  }

  links
}

// Removes a guest's notice and returns it for the record, or says why they have to wait.
fn close_notice(edit db: State, edit tx: Tx, guest_id: Str) -> Notice {
  name = db.name_of(guest_id)
  notice = db.notices.get(guest_id)
    else fail calls.invalid("{name} wasn't admitted, because members haven't been given notice.")
  if tx.now < notice.ends_at {
    fail calls.invalid("{name} wasn't admitted, because the notice hasn't ended.")
  }

  notices.mark_end(edit db, edit tx, guest_id)  // in case the job hasn't yet
  notices.remove(edit db, guest_id)
  Notice { ..notice, has_ended: true }
}

// ## What the claims mean

// Whether everything that a member reads here about this guest is so.
pub spec fn is_true_of(db: State, guest_id: Str, shown: Readiness) -> Bool {
  open_concerns = db.concerns.count_under(guest_id)
  is_clear = open_concerns == 0 and tally.has_three(db, guest_id)
  notice = db.notices.row(guest_id)
  shown.open_concerns == open_concerns
    and (shown.stage is :on_hold) == (open_concerns > 0)
    and (shown.stage is :needs_notice) == (is_clear and notice is none)
    and (shown.stage is :on_notice) == (is_clear and notice?.has_ended == false)
    and (shown.stage is :ready) == (is_clear and notice?.has_ended == true)
    and shown.notice?.id == notice?.id
    and shown.notice?.ends_at == notice?.ends_at
    and shown.counted.size == tally.true_count(db, guest_id)
    and matching.repeats_nothing(shown.counted.map(link_of))
    and every pairing in shown.counted {
      terms.stands(db, guest_id, link_of(pairing))
        and db.people.get(pairing.member.id)?.profile.name == pairing.member.name
        and db.projects.get(pairing.project.id)?.title == pairing.project.name
    }
}

spec fn link_of(pairing: Pairing) -> Link {
  Link { member_id: pairing.member.id, project_id: pairing.project.id }
}
