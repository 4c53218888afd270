// Picks the vouches that count. A vouch may cite several projects, so taking each member's first
// would miss sets: if Ann cites Atlas and Birch, and Bo cites only Atlas, Ann has to count for
// Birch.

pub const needed = 3

// One way for a vouch to count: this member, on this project.
pub data Link { member_id: Text, project_id: Text }

pub fn are_separate(a: Link, b: Link) -> Bool {
  a.member_id != b.member_id and a.project_id != b.project_id
}

// Returns as many links as can count together, up to the three that are needed.
pub fn best_set(links: [Link]) -> List<Link> {
  // Nothing is made up, and no member or project counts twice.
  claim result.size <= needed and every link in result { links.has(link) }
  claim repeats_nothing(result)

  // No larger set is missed.
  claim links.is_empty() or result.size >= 1
  claim every link in links {
    if is_one_of_two(link, links) { result.size >= 2 }
  }

  claim every link in links {
    if is_one_of_three(link, links) { result.size == 3 }
  }

  claim result.size == most_separate(link => links.has(link))

  // Any member can be swapped into a set that lacks them, in place of whoever has their project. So
  // it's enough to try the sets that have the first member in them.
  anchor = links.first() else return []
  var best: List<Link> = [anchor]
  for done, first in links {
    invariant every i in 0..done {
      if links[i].member_id == anchor.member_id { best.size >= most_with(links[i], links) }
    }

    if first.member_id != anchor.member_id { continue }
    found = best_set_with(first, links)
    if found.size == needed { return found }
    if found.size > best.size { best = found }
  }

  best
}

fn best_set_with(first: Link, links: [Link]) -> List<Link> {
  claim result.size >= most_with(first, links)

  var best: List<Link> = [first]
  for second in links {
    if not are_separate(first, second) { continue }
    if best.size == 1 { best = [first, second] }
    for third in links {
      if are_separate(first, third) and are_separate(second, third) {
        return [first, second, third]
      }
    }
  }

  best
}

// ## What the claims mean
// These don't call `are_separate`, so a slip in that can't change the claims as well.

spec fn differ(a: Link, b: Link) -> Bool {
  not (a.member_id == b.member_id or a.project_id == b.project_id)
}

pub spec fn repeats_nothing(set: [Link]) -> Bool {
  every i in 0..set.size {
    every j in 0..i { differ(set[i], set[j]) }
  }
}

spec fn is_one_of_two(a: Link, links: [Link]) -> Bool {
  any b in links { differ(a, b) }
}

pub spec fn is_one_of_three(a: Link, links: [Link]) -> Bool {
  any b in links {
    any c in links { differ(a, b) and differ(a, c) and differ(b, c) }
  }
}

spec fn most_with(link: Link, links: [Link]) -> Int {
  if is_one_of_three(link, links) { 3 } else if is_one_of_two(link, links) { 2 } else { 1 }
}

// The size of the largest set of allowed links that has no member or project twice, up to three.
pub spec fn most_separate(is_allowed: fn(Link) -> Bool) -> Int {
  opaque

  claim 0 <= result <= 3

  has_one = any a: Link { is_allowed(a) }
  has_two = any a: Link {
    any b: Link { is_allowed(a) and is_allowed(b) and differ(a, b) }
  }

  has_three = any a: Link {
    any b: Link {
      any c: Link {
        is_allowed(a)
          and is_allowed(b)
          and is_allowed(c)
          and differ(a, b)
          and differ(a, c)
          and differ(b, c)
      }
    }
  }

  if has_three { 3 } else if has_two { 2 } else if has_one { 1 } else { 0 }
}

// Only which links are allowed matters, and not how that's worked out.
pub proof fn same_links_same_most(one: fn(Link) -> Bool, other: fn(Link) -> Bool) {
  require every link: Link { one(link) == other(link) }
  claim most_separate(one) == most_separate(other)
}

// A project that's new, and has three members on it, has one whom the best set so far leaves out.
pub proof fn new_project_adds_one(
  before: fn(Link) -> Bool,
  after: fn(Link) -> Bool,
  a: Link,
  b: Link,
  c: Link,
) {
  require every link: Link {
    if before(link) { after(link) and link.project_id != a.project_id }
  }

  require after(a) and after(b) and after(c) and a.project_id == b.project_id == c.project_id
  require a.member_id != b.member_id and a.member_id != c.member_id and b.member_id != c.member_id
  claim most_separate(after) >= min(3, most_separate(before) + 1)
}
