// Every guest at a glance, for a member's first screen.
import server/backend { User }
import ./access { Member }
import ./account { Profile }
import ./admissions { Readiness }
import ./evidence
import ./matching { Link }
import ./state { State }
import ./tally

// Where the member who is looking stands with a guest.
pub type OwnPart = would_count | has_vouched | could_vouch | no_shared_work

pub data Card {
  key id: Text,
  profile: Profile,
  invited_at: Moment,
  readiness: Readiness,
  own_part: OwnPart,
  has_own_concern: Bool,
}

// Those with the most vouches come first, and then those who have waited longest. A guest's first
// screen asks for this too, and gets none.
export query cards(user: User, db: State) -> List<Card>? {
  // A member gets a card for every guest and for nobody else, and each card is about its own guest.
  claim succeeds and (result is not none) == (db.standing(user.id) is :member)
  claim if succeeds and result is some(shown) {
    every id: Text {
      shown.any(card => card.id == id) == (db.standing(id) is :guest)
    }
  }

  claim if succeeds and result is some(shown) {
    every card in shown { admissions.is_true_of(db, card.id, card.readiness) }
  }

  claim if succeeds and result is some(shown) {
    every card in shown {
      (card.own_part is :would_count) == could_add_one(db, card.id, user.id)
    }
  }

  // An earlier release may have saved more concerns than a request has the memory to list.
  claim never uses access.concerns_about

  member = try access.find_member(db, user)
  unsorted = access.guest_ids(db, member).map(id => {
    person = access.person(db, member, id)
    Card {
      id,
      profile: person.profile,
      invited_at: person.invited_at,
      readiness: admissions.readiness(user, db, id),
      own_part: own_part(db, member, id),
      has_own_concern: access.own_concern_count(db, user, id) > 0,
    }
  })

  unsorted.sorted_by(card => (-Int(card.readiness.counted.size), card.invited_at))
}

fn own_part(db: State, member: Member, guest_id: Str) -> OwnPart {
  claim (result is :would_count) == could_add_one(db, guest_id, member.id)

  limits = evidence.bottleneck(db, guest_id)
  if not evidence.helpful_projects(db, guest_id, member.id, limits).is_empty() {
    return :would_count
  }

  if tally.links(db, guest_id).any(link => link.member_id == member.id) { return :has_vouched }
  if db.shared_projects(member.id, guest_id).is_empty() { :no_shared_work } else { :could_vouch }
}

spec fn could_add_one(db: State, guest_id: Str, member_id: Str) -> Bool {
  any project_id: Text {
    evidence.would_raise(db, guest_id, Link { member_id, project_id })
  }
}
