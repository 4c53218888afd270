// The part of a guest's screen where members weigh in, and a coordinator gives notice and
// admits them.
import locale
import ../../src/advice { Advice }
import ../../src/guests { Case }
import ../../src/names { Named }
import ./concerns_panel { ConcernsPanel }
import ./lineup { Lineup }
import ./parts { PersonLink }
import ./seats { Seats }
import ./verdict { Verdict }
import ./vouch_list { VouchList }
import ./vouch_panel { VouchPanel }

pub view GuestCase(guest: Named, case: Case, is_coordinator: Bool) {
  live counted = case.readiness.counted

  <Seats counted={@counted}/>
  <Verdict
    guest={guest}
    readiness={case.readiness}
    unmailed_count={case.unmailed_count}
    is_coordinator={is_coordinator}
  />
  <div class="case">
    <div class="stack actions">
      <VouchPanel guest={guest} own={case.own_vouch}/>
      <ConcernsPanel guest={guest} open={case.concerns}/>
    </div>
    <div class="stack evidence">
      if not case.vouches.is_empty() {
        <div class="stack">
          <hgroup>
            <h2>"How the vouches line up"</h2>
            <p>
              "Each line is a citation. The bold ones count, and no two of them can share an end."
            </p>
          </hgroup>
          <Lineup vouches={case.vouches} projects={case.projects} counted={@counted}/>
        </div>
      }
      if @counted.size < 3 { <NextSteps guest={guest} case={case}/> }
      if not case.vouches.is_empty() {
        <div><h2>"What members say"</h2><VouchList vouches={case.vouches}/></div>
      }
    </div>
  </div>
}

// Who could add the next vouch, and what work the guest still needs.
view NextSteps(guest: Named, case: Case) {
  advice = wording(guest, case.outlook.advice)

  <div class="openings">
    if not case.openings.is_empty() {
      <h2>"Who could add the next vouch"</h2>
      <ul class="list">
        for opening in case.openings key opening.member.id {
          titles = opening.projects.map(it => it.name)
          <li>
            <PersonLink id={opening.member.id} name={opening.member.name}/>
            <span class="muted">"by citing {locale.list(titles, :disjunction)}"</span>
          </li>
        }
      </ul>
    } else if advice is none {
      <h2>"Who could add the next vouch"</h2>
      <p class="muted">
        "No single vouch would help yet. Someone who has vouched has to cite more of their projects first."
      </p>
    }
    if advice is some(sentence) {
      <h2>"Work still needed"</h2>
      <p class="muted">
        "Even if everyone vouched, the work so far would give {case.outlook.most_possible} of 3. {sentence}"
      </p>
    }
  </div>
}

fn wording(guest: Named, advice: Advice) -> Text? {
  match advice {
    :enough_work => none
    :too_few_members => "Nobody can be admitted until the collective has three members."
    :more_projects(count, no_help) => {
      projects = count.with_noun("more project", "more projects")
      excepted = locale.list(no_help.map(it => it.name), :disjunction)
      partner = if no_help.is_empty() { "any member" } else { "any member but {excepted}" }
      "{guest.name} needs {projects}. The next project can be with {partner}."
    }
  }
}
