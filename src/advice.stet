// How far a guest's work could take them, and what more they need. This goes by who worked on what,
// and never by vouches or concerns.
import extra/text_order
import ./access { Member }
import ./evidence
import ./matching { Link, needed }
import ./names { Named }
import ./state { State }

// `no_help` has each member with whom alone a new project wouldn't raise what the guest could
// reach.
pub type Advice = enough_work | too_few_members | more_projects(count: Int, no_help: List<Named>)

// `most_possible` is the guest's count if every member cited every project that they shared.
pub data Outlook { most_possible: Int, advice: Advice }

pub fn outlook(db: State, _: Member, guest_id: Str) -> Outlook {
  claim result.most_possible == evidence.count_if_all_cited(db, guest_id)

  possible = evidence.citable(db, guest_id)
  proof matching.same_links_same_most(
    link => possible.has(link),
    link => evidence.could_be_cited(db, guest_id, link),
  )
  best = matching.best_set(possible)
  Outlook { most_possible: best.size, advice: advise(db, possible, best) }
}

fn advise(db: State, possible: [Link], best: [Link]) -> Advice {
  if best.size == needed { return :enough_work }
  if member_count(db) < needed { return :too_few_members }

  // A new project counts once at most, and does count if it's with a member that `best` leaves out.
  irreplaceable = best.filter(link => not is_replaceable(link.member_id, possible, best.size))
  no_help = irreplaceable.map(link => names.person(db, link.member_id))
  :more_projects(needed - best.size, no_help.sorted_by(it => text_order.sort_key(it.name)))
}

fn member_count(db: State) -> Int {
  db.people.all().keys().count(id => db.standing(id) is :member)
}

// Whether a set of one or two could be just as large without this member. If not, then to count on
// a new project they'd have to give up a place that nobody else can fill.
fn is_replaceable(member_id: Str, possible: [Link], size: Int) -> Bool {
  others = possible.filter(link => link.member_id != member_id)
  others.any(first => size == 1 or others.any(second => matching.are_separate(first, second)))
}
