// Reads links such as "ann:atlas bo:birch".
pub fn links_in(text: Str) -> List<Link> {
  text.words().list().map(word => {
    (member_id, project_id) = word.cut(':')
    Link { member_id, project_id: project_id else panic("a link has a colon") }
  })
}

fn count(text: Str) -> Int { best_set(links_in(text)).size }

expect count("") == 0

test "one close team counts once, and so does one keen member" {
  expect count("ann:atlas bo:atlas cy:atlas") == 1
  expect count("ann:atlas ann:birch ann:coral") == 1
}

test "three members and three projects aren't always three vouches" {
  expect count("ann:atlas ann:birch ann:coral bo:atlas cy:atlas") == 2
}

test "earlier vouches move to other projects to make room" {
  expect best_set(links_in("ann:atlas ann:birch bo:birch bo:coral cy:atlas"))
    == links_in("ann:birch bo:coral cy:atlas")
}

test "a fourth vouch isn't needed" { expect count("ann:atlas bo:birch cy:coral di:dune") == 3 }

test "hundreds of members on the same two projects count twice" {
  var text = ""
  for member in 0..300 { text.add("{member}:atlas {member}:birch ") }
  expect count(text) == 2
}

// The slow way, which tries every set: each link is either left out or taken.
fn most_that_fit(links: [Link]) -> Int {
  taken = links.first() else return 0
  others = links.filter(it => it.member_id != taken.member_id and it.project_id != taken.project_id)
  max(most_that_fit(links[1..]), 1 + most_that_fit(others))
}

type Few = Int where 0 <= it <= 3

test "it finds as many as trying every set does" (pairs: List<(Few, Few)>) {
  links = pairs.map(pair => Link { member_id: "{pair.0}", project_id: "{pair.1}" })
  expect best_set(links).size == min(3, most_that_fit(links))
}
