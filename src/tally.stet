// Counts a guest's vouches. Nothing is stored, so the count follows every change to a vouch, a team
// or the roll.
import ./matching { Link }
import ./rows { CountedVouch }
import ./state { State }
import ./terms

// Every citation that can count for this guest now.
pub fn links(db: State, guest_id: Str) -> List<Link> {
  claim every link in result { terms.stands(db, guest_id, link) }
  claim every link: Link {
    if terms.stands(db, guest_id, link) { result.has(link) }
  }

  keys = db.vouches.all().under(guest_id).keys()
  var found = List<Link>()
  for done, (_, member_id) in keys {
    invariant every link in found { terms.stands(db, guest_id, link) }
    invariant every i in 0..done {
      every link: Link {
        if link.member_id == keys[i].1 and terms.stands(db, guest_id, link) { found.has(link) }
      }
    }

    found.append(links_from(db, guest_id, member_id))
  }

  found
}

fn links_from(db: State, guest_id: Str, member_id: Str) -> List<Link> {
  claim every link in result { terms.stands(db, guest_id, link) }
  claim every link: Link {
    if link.member_id == member_id and terms.stands(db, guest_id, link) { result.has(link) }
  }

  vouch = db.vouches.get((guest_id, member_id)) else return []
  if db.standing(member_id) is not :member { return [] }
  shared = vouch.project_ids.filter(id => db.worked_together(member_id, guest_id, id))
  shared.map(project_id => Link { member_id, project_id })
}

// The vouches that count toward the three.
pub fn counted(db: State, guest_id: Str) -> List<Link> {
  claim every link in result { terms.stands(db, guest_id, link) }
  claim result.size <= 3 and matching.repeats_nothing(result)
  claim (result.size == 3) == has_three(db, guest_id)
  claim result.size == true_count(db, guest_id)

  sound = links(db, guest_id)
  proof matching.same_links_same_most(
    link => sound.has(link),
    link => terms.stands(db, guest_id, link),
  )
  set = matching.best_set(sound)
  prove if set.size == 3 { terms.are_enough(db, guest_id, set[0], set[1], set[2]) }
  set
}

// Links as they're kept in a notice or an admission.
pub fn with_titles(db: State, set: [Link]) -> List<CountedVouch> {
  set.map(link => CountedVouch { link, project_title: db.title_of(link.project_id) })
}

// ## What the claims mean

// The most vouches that stand for this guest with no member or project twice, up to three.
pub spec fn true_count(db: State, guest_id: Str) -> Int {
  matching.most_separate(link => terms.stands(db, guest_id, link))
}

pub spec fn has_three(db: State, guest_id: Str) -> Bool {
  any a: Link {
    any b: Link {
      any c: Link { terms.are_enough(db, guest_id, a, b, c) }
    }
  }
}
