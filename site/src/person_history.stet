// The parts of a person's screen that say how they joined or left, and what they've worked on.
import locale
import ../../src/history { Joining, ShelvedCase }
import ../../src/names { Named }
import ../../src/projects { Listing }
import ./concerns_panel { ConcernCard }
import ./notice_parts
import ./parts { byline }
import ./seats { Seats }
import ./vouch_list { VouchList }

pub view HowTheyJoined(joining: Joining) {
  <section>
    <hgroup>
      <h2>"Vouched in"</h2>
      <p>"Admitted by {joining.admitted_by} on {locale.moment_date(joining.admitted_at)}"</p>
      if joining.notice is some(notice) { <p class="notice">{notice_parts.account_of(notice)}</p> }
    </hgroup>
    <Seats counted={joining.counted}/>
    <VouchList vouches={joining.vouches}/>
  </section>
}

pub view BeforeTheyLeft(guest: Named, case: ShelvedCase) {
  <section class="stack" tabindex="-1">
    <hgroup>
      <h2>"Left as a guest"</h2>
      <p>"If they come back, their vouches and concerns will be as they are now."</p>
    </hgroup>
    if case.concerns.is_empty() {
      <p class="muted">"No concerns are open."</p>
    } else {
      <h3>"Open concerns"</h3>
    }
    for concern in case.concerns { <ConcernCard guest={guest} concern={concern}/> }
    if not case.vouches.is_empty() {
      <h3>"Vouches"</h3>
      <VouchList vouches={case.vouches}/>
    }
  </section>
}

pub view TheirProjects(listings: [Listing]) {
  <section class="their-projects">
    <h2>"Projects"</h2>
    if listings.is_empty() { <p class="muted">"None have been recorded yet."</p> }
    <ul class="list">
      for listing in listings {
        details = listing.details
        <li>
          <div><a href="/projects/{listing.id}">{details.title}</a></div>
          <span class="muted">{byline([details.client, "{details.year}"])}</span>
        </li>
      }
    </ul>
  </section>
}
