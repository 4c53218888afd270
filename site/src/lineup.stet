// A drawing with a line from each member who has vouched to each project that they cite. The lines
// that count are in their seat's color, and no two of those share an end.
import ../../src/admissions { Pairing }
import ../../src/evidence { GivenVouch }
import ../../src/names { Named }
import ./marks { Mark }

// `from` and `to` are rows of the drawing, and `place` is the seat that the line fills, if any.
data Thread { from: Int, to: Int, place: Int? }

fn threads_of(vouches: [GivenVouch], projects: [Named], counted: [Pairing]) -> List<Thread> {
  var threads = List<Thread>()
  for from, vouch in vouches {
    for citation in vouch.citations.filter(it => it.weight is not :lapsed) {
      to = projects.find(citation.project) else continue
      place = counted.find(Pairing { member: vouch.member, project: citation.project })
      threads.push(Thread { from, to, place })
    }
  }

  // Those that count are drawn last, so that they're on top.
  threads.sorted_by(it => it.place is not none)
}

pub view Lineup(vouches: [GivenVouch], projects: [Named], counted: [Pairing]) {
  live rows = max(vouches.size, projects.size)

  <div class="lineup">
    <small class="members">"Members"</small>
    <small class="projects">"Projects"</small>
    <ul class="members">
      for vouch in vouches key vouch.member.id {
        <End
          name={vouch.member.name}
          place={counted.find_where(it => it.member == vouch.member)}
          href="/people/{vouch.member.id}"
        />
      }
    </ul>
    // Each row is 2 units high, so its middle is at an odd number.
    <svg
      class="threads"
      viewBox="0 0 2 {@rows * 2}"
      preserveAspectRatio="none"
      style.height="{@rows * 3}rem"
      aria-hidden="true"
    >
      for i, thread in threads_of(vouches, projects, counted) key i {
        (start, end) = (thread.from * 2 + 1, thread.to * 2 + 1)
        <path
          class="place-{thread.place else 0}"
          class.counted={thread.place is not none}
          d="M0 {start} C1 {start} 1 {end} 2 {end}"
        />
      }
    </svg>
    <ul class="projects">
      for project in projects {
        <End
          name={project.name}
          place={counted.find_where(it => it.project == project)}
          href="/projects/{project.id}"
        />
      }
    </ul>
  </div>
}

view End(name: Str, place: Int?, ...a) {
  <li>
    <a class="place-{place else 0}" class.counted={place is not none} title={name} ...>
      if place is some(seat) { <Mark place={seat} is_filled={true}/> }
      <span>{name}</span>
    </a>
  </li>
}
