// Picks the vouches that count. A vouch may cite several projects, so taking each member's first
// would miss sets: if Ann cites Atlas and Birch, and Bo cites only Atlas, Ann has to count for
// Birch.

pub const needed = 3

// One way for a vouch to count: this member, on this project.
pub data Link { member_id: Text, project_id: Text }

fn are_separate(a: Link, b: Link) -> Bool {
  a.member_id != b.member_id and a.project_id != b.project_id
}

// Returns as many links as can count together, up to the three that are needed.
pub fn best_set(links: [Link]) -> List<Link> {
  // Nothing is made up, and no member or project counts twice.
  claim every link in result { links.has(link) }
  claim repeats_nothing(result)

  // No larger set is missed.
  claim result.size == most_separate(link => links.has(link))

  firsts = worth_trying(links)
  var best = List<Link>()
  for done, first in firsts {
    invariant every i in 0..done { best.size >= most_with(firsts[i], links) }

    found = best_set_with(first, links)
    if found.size == needed { return found }
    if found.size > best.size { best = found }
  }

  best
}

fn best_set_with(first: Link, links: [Link]) -> List<Link> {
  claim result.size >= most_with(first, links)

  others = links.filter(link => are_separate(first, link))
  for second in worth_trying(others) {
    if others.first_where(link => are_separate(second, link)) is some(third) {
      return [first, second, third]
    }
  }

  if others.first() is some(second) { [first, second] } else { [first] }
}

// Some largest set has one of these in it. Any member can be swapped into a set that lacks them, in
// place of whoever has their project, so only the first member's links need trying. And three of
// those are enough, since the rest of a set takes up two projects at most.
fn worth_trying(links: [Link]) -> List<Link> {
  claim result.size <= needed
    and every link in result { links.has(link) and link.member_id == links[0].member_id }

  claim if result.size == needed {
    result[0] != result[1] and result[0] != result[2] and result[1] != result[2]
  } else {
    every link in links {
      if link.member_id == links[0].member_id { result.has(link) }
    }
  }

  var found = List<Link>()
  for link in links {
    if link.member_id == links[0].member_id and not found.has(link) { found.push(link) }
    if found.size == needed { break }
  }

  found
}

// What stops a largest set from growing: it's complete, or can't do without these members and
// projects. Finding that once saves a search for each link that might be added.
pub data Bottleneck { is_complete: Bool, member_ids: List<Text>, project_ids: List<Text> }

pub fn Bottleneck.is_eased_by(self, added: Link) -> Bool {
  not (@is_complete or @member_ids.has(added.member_id) or @project_ids.has(added.project_id))
}

pub fn bottleneck(links: [Link]) -> Bottleneck {
  claim every added: Link { result.is_eased_by(added) == would_grow(links, added) }

  prove every added: Link { would_grow(links, added) == has_room_for(links, added) } by {
    grows_if_there_is_room(links, added)
  }

  Bottleneck {
    is_complete: best_set(links).size == needed,
    member_ids: irreplaceable_members(links),
    project_ids: irreplaceable_projects(links),
  }
}

// The members without whom no set is as large. Only those in the best set can be among them.
pub fn irreplaceable_members(links: [Link]) -> List<Text> {
  claim every id: Text {
    result.has(id) == (most_without_member(id, links) != most_in(links))
  }

  best = best_set(links)
  prove every id: Text { most_without_member(id, links) <= best.size }
  prove every id: Text {
    best.any(link => link.member_id == id) or most_without_member(id, links) == best.size
  }

  best.map(link => link.member_id).filter(id => count_without_member(id, links) < best.size)
}

fn irreplaceable_projects(links: [Link]) -> List<Text> {
  claim every id: Text {
    result.has(id) == (most_without_project(id, links) != most_in(links))
  }

  best = best_set(links)
  prove every id: Text { most_without_project(id, links) <= best.size }
  prove every id: Text {
    best.any(link => link.project_id == id) or most_without_project(id, links) == best.size
  }

  best.map(link => link.project_id).filter(id => count_without_project(id, links) < best.size)
}

fn count_without_member(id: Str, links: [Link]) -> Int {
  claim result == most_without_member(id, links)

  best_set(links.filter(link => link.member_id != id)).size
}

fn count_without_project(id: Str, links: [Link]) -> Int {
  claim result == most_without_project(id, links)

  best_set(links.filter(link => link.project_id != id)).size
}

// ## What the claims mean
// These don't call `are_separate`, so a slip in that can't change the claims as well.

spec fn differ(a: Link, b: Link) -> Bool {
  not (a.member_id == b.member_id or a.project_id == b.project_id)
}

pub spec fn repeats_nothing(set: [Link]) -> Bool {
  every i in 0..set.size {
    every j in 0..i { differ(set[i], set[j]) }
  }
}

spec fn is_one_of_two(a: Link, links: [Link]) -> Bool {
  any b in links { differ(a, b) }
}

spec fn is_one_of_three(a: Link, links: [Link]) -> Bool {
  any b in links {
    any c in links { differ(a, b) and differ(a, c) and differ(b, c) }
  }
}

spec fn most_with(link: Link, links: [Link]) -> Int {
  if is_one_of_three(link, links) { 3 } else if is_one_of_two(link, links) { 2 } else { 1 }
}

// The size of the largest set of allowed links that has no member or project twice, up to three.
pub spec fn most_separate(is_allowed: fn(Link) -> Bool) -> Int {
  opaque

  claim 0 <= result <= 3

  has_one = any a: Link { is_allowed(a) }
  has_two = any a: Link {
    any b: Link { is_allowed(a) and is_allowed(b) and differ(a, b) }
  }

  has_three = any a: Link {
    any b: Link {
      any c: Link {
        is_allowed(a)
          and is_allowed(b)
          and is_allowed(c)
          and differ(a, b)
          and differ(a, c)
          and differ(b, c)
      }
    }
  }

  if has_three { 3 } else if has_two { 2 } else if has_one { 1 } else { 0 }
}

pub spec fn most_in(links: [Link]) -> Int { most_separate(link => links.has(link)) }

pub spec fn most_without_member(id: Str, links: [Link]) -> Int {
  most_separate(link => links.has(link) and link.member_id != id)
}

spec fn most_without_project(id: Str, links: [Link]) -> Int {
  most_separate(link => links.has(link) and link.project_id != id)
}

spec fn would_grow(links: [Link], added: Link) -> Bool {
  most_separate(link => link == added or links.has(link)) > most_in(links)
}

spec fn has_room_for(links: [Link], added: Link) -> Bool {
  most_in(links) < 3
    and most_without_member(added.member_id, links) == most_in(links)
    and most_without_project(added.project_id, links) == most_in(links)
}

// If one largest set does without a member, and another without a project, one does without both.
proof fn grows_if_there_is_room(links: [Link], added: Link) {
  claim would_grow(links, added) == has_room_for(links, added)
}

// Only which links are allowed matters, and not how that's worked out.
pub proof fn same_links_same_most(one: fn(Link) -> Bool, other: fn(Link) -> Bool) {
  require every link: Link { one(link) == other(link) }
  claim most_separate(one) == most_separate(other)
}

// A project that's new, and has three members on it, has one whom the best set so far leaves out.
pub proof fn new_project_adds_one(
  before: fn(Link) -> Bool,
  after: fn(Link) -> Bool,
  a: Link,
  b: Link,
  c: Link,
) {
  require every link: Link {
    if before(link) { after(link) and link.project_id != a.project_id }
  }

  require after(a) and after(b) and after(c) and a.project_id == b.project_id == c.project_id
  require a.member_id != b.member_id and a.member_id != c.member_id and b.member_id != c.member_id
  claim most_separate(after) >= min(3, most_separate(before) + 1)
}
