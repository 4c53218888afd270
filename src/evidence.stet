// Why a guest's count is what it is, and who could raise it.
import ./access { Member }
import ./matching { Bottleneck, Link }
import ./names { Named }
import ./state { State }
import ./tally
import ./terms

// A spare citation is sound, but its member or its project is counted already, or it isn't needed.
pub type Weight = counted | spare | lapsed

pub data Citation { project: Named, weight: Weight }
pub data GivenVouch { member: Named, citations: List<Citation>, note: Text, given_at: Moment }

// A member who would raise the count by citing any one of these projects.
pub data Opening { member: Named, projects: List<Named> }

pub fn vouches_for(db: State, reader: Member, guest_id: Str) -> List<GivenVouch> {
  (sound, counted) = (Set.of(tally.links(db, guest_id)), tally.counted(db, guest_id))
  access.vouches_for(db, reader, guest_id).map(((member_id, vouch)) => {
    citations = vouch.project_ids.map(project_id => {
      link = Link { member_id, project_id }
      Citation {
        project: names.project(db, project_id),
        weight: weight(sound.has(link), counted.has(link)),
      }
    })

    GivenVouch {
      member: names.person(db, member_id),
      citations,
      note: vouch.note,
      given_at: vouch.given_at,
    }
  })
}

table weight(is_sound: Bool, is_counted: Bool) -> Weight {
  false | _     => :lapsed
  true  | false => :spare
  true  | true  => :counted
}

pub fn openings(db: State, _: Member, guest_id: Str) -> List<Opening> {
  claim are_the_openings(db, guest_id, result)

  limits = bottleneck(db, guest_id)
  everyone = db.teammates(guest_id).map(member_id => opening_for(db, guest_id, member_id, limits))
  prove every link: Link { offers(everyone, link) == would_raise(db, guest_id, link) }
  everyone.filter(opening => not opening.projects.is_empty())
}

fn opening_for(db: State, guest_id: Str, member_id: Str, limits: Bottleneck) -> Opening {
  proved require is_the_bottleneck(db, guest_id, limits)
  claim result.member.id == member_id
  claim every project_id: Text {
    lists(result, project_id) == would_raise(db, guest_id, Link { member_id, project_id })
  }

  projects = helpful_projects(db, guest_id, member_id, limits).map(id => names.project(db, id))
  Opening { member: names.person(db, member_id), projects }
}

pub fn bottleneck(db: State, guest_id: Str) -> Bottleneck {
  claim is_the_bottleneck(db, guest_id, result)

  links = tally.links(db, guest_id)
  proof matching.same_links_same_most(
    link => links.has(link),
    link => terms.stands(db, guest_id, link),
  )
  prove every added: Link {
    matching.most_separate(link => link == added or links.has(link))
      == count_if_cited(db, guest_id, added)
  } by {
    matching.same_links_same_most(
      link => link == added or links.has(link),
      link => link == added or terms.stands(db, guest_id, link),
    )
  }

  matching.bottleneck(links)
}

// The projects on which one more citation by this member would add to the guest's count.
pub fn helpful_projects(
  db: State,
  guest_id: Str,
  member_id: Str,
  limits: Bottleneck,
) -> List<Text> {
  proved require is_the_bottleneck(db, guest_id, limits)
  claim every project_id: Text {
    result.has(project_id) == would_raise(db, guest_id, Link { member_id, project_id })
  }

  if db.standing(member_id) is not :member { return [] }
  db.shared_projects(member_id, guest_id)
    .filter(project_id => limits.is_eased_by(Link { member_id, project_id }))
}

// Every citation that a member could make for this guest.
pub fn citable(db: State, guest_id: Str) -> List<Link> {
  claim every link: Link { result.has(link) == could_be_cited(db, guest_id, link) }

  members = db.teammates(guest_id).filter(id => db.standing(id) is :member)
  var found = List<Link>()
  for done, member_id in members {
    invariant every link: Link {
      found.has(link)
        == (members[..done].has(link.member_id) and could_be_cited(db, guest_id, link))
    }

    found.append(citable_by(db, guest_id, member_id))
  }

  found
}

fn citable_by(db: State, guest_id: Str, member_id: Str) -> List<Link> {
  proved require db.standing(member_id) is :member
  claim every link: Link {
    result.has(link) == (link.member_id == member_id and could_be_cited(db, guest_id, link))
  }

  db.shared_projects(member_id, guest_id).map(project_id => Link { member_id, project_id })
}

// ## What the claims mean

pub spec fn could_be_cited(db: State, guest_id: Str, link: Link) -> Bool {
  db.standing(link.member_id) is :member
    and db.is_on_team(link.member_id, link.project_id)
    and db.is_on_team(guest_id, link.project_id)
}

pub spec fn would_raise(db: State, guest_id: Str, added: Link) -> Bool {
  could_be_cited(db, guest_id, added)
    and count_if_cited(db, guest_id, added) > tally.true_count(db, guest_id)
}

spec fn is_the_bottleneck(db: State, guest_id: Str, limits: Bottleneck) -> Bool {
  every added: Link {
    limits.is_eased_by(added)
      == (count_if_cited(db, guest_id, added) > tally.true_count(db, guest_id))
  }
}

spec fn count_if_cited(db: State, guest_id: Str, added: Link) -> Int {
  matching.most_separate(link => link == added or terms.stands(db, guest_id, link))
}

pub spec fn count_if_all_cited(db: State, guest_id: Str) -> Int {
  matching.most_separate(link => could_be_cited(db, guest_id, link))
}

// Whether these name every citation that would raise the count, no other, and no member who has
// none.
pub spec fn are_the_openings(db: State, guest_id: Str, shown: [Opening]) -> Bool {
  (every link: Link { offers(shown, link) == would_raise(db, guest_id, link) })
    and every opening in shown { not opening.projects.is_empty() }
}

spec fn offers(shown: [Opening], link: Link) -> Bool {
  any opening in shown {
    opening.member.id == link.member_id and lists(opening, link.project_id)
  }
}

spec fn lists(opening: Opening, project_id: Str) -> Bool {
  any project in opening.projects { project.id == project_id }
}
