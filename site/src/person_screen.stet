// One person, as members see them.
import avatar { Avatar }
import ../../src/account
import ../../src/guests
import ../../src/history
import ../../src/names { Named }
import ../../src/people { Entry }
import ./guest_case { GuestCase }
import ./layout { Shell }
import ./parts { byline, standing_of }
import ./person_history { BeforeTheyLeft, HowTheyJoined, TheirProjects }
import ./roll_menu { RollMenu }

view PersonScreen(id: Text) at "/people/{id}" in Shell {
  live me = await Server.account.me()
  live person = await Server.people.one(id)
  live case = await Server.guests.case_for(id)
  live past = await Server.history.of(id)
  live guest = Named { id, name: @person.profile.name }

  <title>{@person.profile.name}</title>
  <header>
    <Introduction person={@person}/>
    if @past.is_founder { <span class="badge">"Founding member"</span> }
    if @person.is_me {
      <a class="button" href="/account">"Edit profile"</a>
    } else if @me.is_coordinator {
      <RollMenu person={@person}/>
    }
  </header>
  if not @person.profile.about.is_blank() { <p class="written">{@person.profile.about}</p> }
  if @case is some(case) {
    <GuestCase guest={@guest} case={case} is_coordinator={@me.is_coordinator}/>
  }
  if @past.shelved is some(shelved) { <BeforeTheyLeft guest={@guest} case={shelved}/> }
  if @past.joining is some(joining) { <HowTheyJoined joining={joining}/> }
  <TheirProjects listings={@past.projects}/>
}

view Introduction(person: Entry) {
  profile = person.profile

  <div class="introduction">
    <Avatar name={profile.name} class="portrait" aria-hidden="true"/>
    <hgroup>
      <h1>{profile.name}</h1>
      <p>
        {byline([standing_of(person), profile.craft, profile.place, person.email else ""])}
        if not person.has_accepted { " · Invitation not accepted yet" }
      </p>
    </hgroup>
  </div>
}
