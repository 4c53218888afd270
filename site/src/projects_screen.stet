// The table of projects, and the screen for one of them.
import calls
import fields
import icons { Icon }
import router
import extra/data_table { DataTable }
import widgets/dialog
import ../../src/account
import ../../src/people
import ../../src/projects { Listing }
import ./layout { Shell }
import ./parts { PersonLink, byline, standing_of }

data Row { id: Text, title: Text, client: Text, year: Text, team: Text }

Row is fields.Fields

fn Row.new(listing: Listing) -> Row {
  details = listing.details
  team = listing.team.map(it => it.name).join(", ")
  Row { id: listing.id, title: details.title, client: details.client, year: "{details.year}", team }
}

view ProjectsScreen() at "/projects" in Shell {
  live me = await Server.account.me()
  live listings = await Server.projects.list()
  live columns = [
    data_table.column("title", "Project"),
    data_table.column("client", "Client"),
    data_table.column("year", "Year", filter: true),
    data_table.column("team", "Team", sortable: false),
  ]
  live table = data_table.table(@listings.map(it => Row(it)), row => row.id, @columns)

  <title>"Projects"</title>
  <header>
    <hgroup>
      <h1>"Projects"</h1>
      <p>"Who worked on what. A vouch can only cite a project that's recorded here."</p>
    </hgroup>
    if @me.is_coordinator {
      <a class="button primary" href="/new-project"><Icon name={icons.plus}/>"Record a project"</a>
    }
  </header>
  if @listings.is_empty() {
    <p class="empty">"No projects have been recorded yet."</p>
  } else {
    <DataTable table={@table} label="Projects">
      view cell(row, field) {
        match field {
          "title" => <a class="row-link" href="/projects/{row.id}">{row.title}</a>
          else => "{@table.cell_text(row, field)}"
        }
      }
    </DataTable>
  }
}

view ProjectScreen(id: Text) at "/projects/{id}" in Shell {
  live me = await Server.account.me()
  live listing = await Server.projects.one(id)
  live everyone = await Server.people.list()
  live details = @listing.details
  live team = @everyone.filter(person => @details.team.has(person.id))

  <title>{@details.title}</title>
  <header>
    <hgroup><h1>{@details.title}</h1><p>{byline([@details.client, "{@details.year}"])}</p></hgroup>
    if @me.is_coordinator {
      <a class="button" href="/projects/{id}/edit">"Edit"</a>
      <DeleteButton listing={@listing}/>
    }
  </header>
  if not @details.summary.is_blank() { <p class="written">{@details.summary}</p> }
  <section>
    <h2>"Who worked on it"</h2>
    if @team.is_empty() { <p class="empty">"Nobody is on the team yet."</p> }
    <ul class="list">
      for person in @team {
        <li>
          <div><PersonLink id={person.id} name={person.profile.name}/></div>
          <span class="muted">{byline([person.profile.craft, standing_of(person)])}</span>
        </li>
      }
    </ul>
  </section>
}

view DeleteButton(listing: Listing) {
  live decision = calls.deciding_on(listing.details)

  fn delete() {
    question = "Delete {listing.details.title}?"
    detail =
      "Vouches will no longer count on this project. Anyone who has been admitted stays a member."
    if await dialog.confirm(question, detail, accept: "Delete project", is_destructive: true) {
      await Server.projects.delete(listing.id, @decision.seen)
      router.replace("/projects")
    }
  }

  <button class="ghost" on.click={await delete()}>"Delete"</button>
}
