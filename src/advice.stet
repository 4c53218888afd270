// How far a guest's work could take them, and what more they need. This goes by who worked on what,
// and never by vouches or concerns.
import extra/text_order
import ./access { Member }
import ./evidence
import ./matching { Link, most_without_member, needed }
import ./names { Named }
import ./state { State }

// `no_help` has each member with whom alone a new project wouldn't raise what the guest could
// reach.
pub type Advice = enough_work | too_few_members | more_projects(count: Int, no_help: List<Named>)

// `most_possible` is the guest's count if every member cited every project that they shared.
pub data Outlook { most_possible: Int, advice: Advice }

pub fn outlook(db: State, _: Member, guest_id: Str) -> Outlook {
  claim result.most_possible == evidence.count_if_all_cited(db, guest_id)
  claim is_sound(db, guest_id, result.advice)

  possible = evidence.citable(db, guest_id)
  proof matching.same_links_same_most(
    link => possible.has(link),
    link => evidence.could_be_cited(db, guest_id, link),
  )
  most_possible = matching.best_set(possible).size
  if most_possible == needed { return Outlook { most_possible, advice: :enough_work } }
  members = db.member_ids()
  if members.size < needed { return Outlook { most_possible, advice: :too_few_members } }

  // A new project counts once at most, and does count if it's with a member that a best set omits.
  proof the_shortfall_is_enough(db, guest_id, members)
  proof nothing_less_would_do(db, guest_id)

  no_help = irreplaceable(db, possible)
  proof helps_if_replaceable(db, guest_id, possible)
  prove are_no_help(db, guest_id, no_help)
  Outlook { most_possible, advice: :more_projects(needed - most_possible, no_help) }
}

// The members without whom the guest could reach less, in the order of their names. To count on a
// new project, one of them would have to give up a place that nobody else can fill.
fn irreplaceable(db: State, possible: [Link]) -> List<Named> {
  claim every id: Text {
    result.any(person => person.id == id)
      == (most_without_member(id, possible) != matching.most_in(possible))
  }

  claim every person in result {
    person.name == db.name_of(person.id) and possible.any(link => link.member_id == person.id)
  }

  people = matching.irreplaceable_members(possible).map(id => names.person(db, id))
  people.sorted_by(it => text_order.sort_key(it.name))
}

// Nothing calls this, but it's proved that any other vouches and concerns give the same outlook.
pub fn ignores_vouches_and_concerns(
  edit db: State,
  reader: Member,
  guest_id: Str,
  other: State,
) -> Bool {
  claim result

  before = outlook(db, reader, guest_id)
  db.vouches = copy other.vouches
  db.concerns = copy other.concerns
  outlook(db, reader, guest_id) == before
}

// ## What the claims mean

pub spec fn is_sound(db: State, guest_id: Str, advice: Advice) -> Bool {
  falls_short = evidence.count_if_all_cited(db, guest_id) < 3
  match advice {
    :enough_work => not falls_short
    :too_few_members => falls_short and not has_three_members(db)
    :more_projects(count, no_help) => falls_short
      and has_three_members(db)
      and could_be_enough(db, guest_id, count)
      and no_fewer_could(db, guest_id, count)
      and are_no_help(db, guest_id, no_help)
  }
}

spec fn has_three_members(db: State) -> Bool {
  any a: Text {
    any b: Text {
      any c: Text { are_three_members(db, a, b, c) }
    }
  }
}

spec fn are_three_members(db: State, a: Str, b: Str, c: Str) -> Bool {
  db.standing(a) is :member
    and db.standing(b) is :member
    and db.standing(c) is :member
    and a != b
    and a != c
    and b != c
}

// What the guest could reach if they had also shared the work that `is_added` picks.
spec fn reach_with(db: State, guest_id: Str, is_added: fn(Link) -> Bool) -> Int {
  matching.most_separate(link => could_be_cited_with(db, guest_id, link, is_added(link)))
}

spec fn could_be_cited_with(db: State, guest_id: Str, link: Link, is_added: Bool) -> Bool {
  evidence.could_be_cited(db, guest_id, link)
    or (is_added and db.standing(link.member_id) is :member)
}

// This many new projects would bring the guest to three, if every member were on them.
spec fn could_be_enough(db: State, guest_id: Str, count: Int) -> Bool {
  count > 0 and every ids: List<Text> {
    if ids.size == count and are_new(db, ids) {
      reach_with(db, guest_id, link => ids.has(link.project_id)) == 3
    }
  }
}

// Fewer wouldn't, whoever was on them.
spec fn no_fewer_could(db: State, guest_id: Str, count: Int) -> Bool {
  every ids: List<Text> {
    every work: List<Link> {
      if ids.size < count {
        reach_with(db, guest_id, link => ids.has(link.project_id) and work.has(link)) < 3
      }
    }
  }
}

spec fn are_new(db: State, ids: [Text]) -> Bool {
  every i in 0..ids.size {
    not db.projects.has(ids[i]) and every j in 0..i { ids[i] != ids[j] }
  }
}

// Whether these are just the members with whom alone a new project would change nothing.
spec fn are_no_help(db: State, guest_id: Str, shown: [Named]) -> Bool {
  (every person in shown { db.people.get(person.id)?.profile.name == person.name })
    and every added: Link {
      if not db.projects.has(added.project_id) {
        shown.any(person => person.id == added.member_id)
          == (db.standing(added.member_id) is :member
            and reach_with(db, guest_id, link => link == added)
              <= evidence.count_if_all_cited(db, guest_id))
      }
    }
}

// ## Why they hold

// A new project with one member helps just when the work so far reaches as far without them.
proof fn helps_if_replaceable(db: State, guest_id: Str, possible: [Link]) {
  spec reach = evidence.count_if_all_cited(db, guest_id)

  require reach < 3
  require every link: Link {
    possible.has(link) == evidence.could_be_cited(db, guest_id, link)
  }

  claim every added: Link {
    if not db.projects.has(added.project_id) and db.standing(added.member_id) is :member {
      (reach_with(db, guest_id, link => link == added) > reach)
        == (most_without_member(added.member_id, possible) == reach)
    }
  }
}

proof fn the_shortfall_is_enough(db: State, guest_id: Str, members: [Text]) {
  require members.size >= 3 and are_three_members(db, members[0], members[1], members[2])
  require evidence.count_if_all_cited(db, guest_id) < 3
  claim could_be_enough(db, guest_id, 3 - evidence.count_if_all_cited(db, guest_id))

  prove every ids: List<Text> {
    if are_new(db, ids) {
      reach_with(db, guest_id, link => ids.has(link.project_id))
        >= min(3, evidence.count_if_all_cited(db, guest_id) + ids.size)
    }
  } by {
    each_project_adds_one(db, guest_id, members, ids)
  }
}

proof fn each_project_adds_one(db: State, guest_id: Str, members: [Text], ids: [Text]) {
  require members.size >= 3 and are_three_members(db, members[0], members[1], members[2])
  require are_new(db, ids)
  claim reach_with(db, guest_id, link => ids.has(link.project_id))
    >= min(3, evidence.count_if_all_cited(db, guest_id) + ids.size)

  if ids.last() is some(project_id) {
    earlier = ids[..ids.size - 1]
    each_project_adds_one(db, guest_id, members, earlier)
    matching.new_project_adds_one(
      link => could_be_cited_with(db, guest_id, link, earlier.has(link.project_id)),
      link => could_be_cited_with(db, guest_id, link, ids.has(link.project_id)),
      Link { member_id: members[0], project_id },
      Link { member_id: members[1], project_id },
      Link { member_id: members[2], project_id },
    )
  }
}

proof fn nothing_less_would_do(db: State, guest_id: Str) {
  claim no_fewer_could(db, guest_id, 3 - evidence.count_if_all_cited(db, guest_id))
}
