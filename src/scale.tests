// Works out a guest's screen in a large collective. A search can stop once it has three vouches, so
// the costly cases are those that fall short. Then two members, two projects or one of each are in
// every link, and these tests try all three. They keep the usual time limit, so slow code fails.
import ./access
import ./advice
import ./evidence
import ./rows { InvitedAs, Person, Profile, Project, Vouch }
import ./state { State }
import ./tally

const member_count = 500
const project_count = 1_000

type Shape = two_members | two_projects | one_of_each

// Whether these two, who are known by their numbers, went together.
fn Shape.joins(self, member: Int, project: Int) -> Bool {
  match self {
    :two_members => member < 2
    :two_projects => project < 2
    :one_of_each => (member == 0) != (project == 0)
  }
}

// Gil is on every project. The first `voucher_count` members cite all that they shared with him.
fn collective(shape: Shape, voucher_count: Int) -> State {
  var db = State {}
  var teams = List.filled_by(project_count, _ => List<Text>())
  db.people.put("gil", person("Gil", :guest))
  for member in 0..member_count {
    id = "m{member.zero_pad(3)}"
    db.people.put(id, person(id, :founder))
    var project_ids = List<Text>()
    for project in 0..project_count {
      if not shape.joins(member, project) { continue }
      teams[project].push(id)
      project_ids.push("p{project}")
    }

    if member < voucher_count and not project_ids.is_empty() {
      db.vouches.put(("gil", id), Vouch { project_ids, note: "", given_at: Moment.epoch() })
    }
  }

  for project, team in teams {
    db.projects.put("p{project}", Project { title: "p{project}", year: 2026, team: team + ["gil"] })
  }

  db
}

fn person(name: Str, invited_as: InvitedAs) -> Person {
  Person { profile: Profile { name }, invited_as, invited_at: Moment.epoch() }
}

test "a guest's count and who could raise it are found quickly, however the work falls short" {
  (shape, voucher_count, count, citation_count, helpful_count) = each(
    (Shape.two_members, 0, 0, 0, 2_000),
    (Shape.two_members, 1, 1, 1_000, 1_000),
    (Shape.two_members, 500, 2, 2_000, 0),
    (Shape.two_projects, 0, 0, 0, 1_000),
    (Shape.two_projects, 1, 1, 2, 998),
    (Shape.two_projects, 500, 2, 1_000, 0),
    (Shape.one_of_each, 0, 0, 0, 1_498),
    (Shape.one_of_each, 1, 1, 999, 499),
    (Shape.one_of_each, 500, 2, 1_498, 0),
  )
  (db, reader) = (collective(shape, voucher_count), access.some_member())
  expect tally.counted(db, "gil").size == count
  expect evidence.vouches_for(db, reader, "gil").sum(it => it.citations.size) == citation_count
  expect evidence.openings(db, reader, "gil").sum(it => it.projects.size) == helpful_count
}

test "what a guest still needs is found quickly, however the work falls short" {
  (shape, named) =
    each((Shape.two_members, "m000 m001"), (Shape.two_projects, ""), (Shape.one_of_each, "m000"))
  outlook = advice.outlook(collective(shape, 0), access.some_member(), "gil")
  expect outlook.most_possible == 2
  expect outlook.advice is :more_projects(1, no_help)
    and no_help.map(it => it.name).join(" ") == named
}
