// The screens on which a coordinator records a project or corrects one.
import editing { Draft }
import router
import text_search
import widgets/combobox { MultiSelect, Option }
import ../../src/projects { Details, TeamChoice }
import ./layout { Field, Shell, TextBox }

view NewProject() at "/new-project" in Shell {
  live choices = await Server.projects.team_choices()
  var draft = Draft<Details>.blank()

  <title>"Record a project"</title>
  <h1>"Record a project"</h1>
  <form
    edits={edit @draft}
    key={1}
    on.submit={
      id = await Server.projects.record(form)
      router.push("/projects/{id}")
    }
  >
    <ProjectFields project={edit @draft} choices={@choices}/>
    <footer>
      <button type="button" on.click={router.push("/projects")}>"Cancel"</button>
      <button class="primary">"Save project"</button>
    </footer>
  </form>
}

view EditProject(id: Text) at "/projects/{id}/edit" in Shell {
  live choices = await Server.projects.team_choices()
  live listing = await Server.projects.one(id)
  var draft = Draft.of(@listing.details)

  <title>"Edit {@listing.details.title}"</title>
  <h1>"Edit {@listing.details.title}"</h1>
  <form
    edits={edit @draft}
    key={id}
    on.submit={
      await Server.projects.correct(id, form)
      router.push("/projects/{id}")
    }
  >
    <ProjectFields project={edit @draft} choices={@choices}/>
    <p class="muted">
      "If you take someone off the team, vouches by or for them stop counting on this project."
    </p>
    <footer>
      <button type="button" on.click={router.push("/projects/{id}")}>"Cancel"</button>
      <button class="primary">"Save project"</button>
    </footer>
  </form>
}

view ProjectFields(edit project: Draft<Details>, choices: [TeamChoice]) {
  <Field label="Title" value={edit @project.title} required/>
  <div class="client-and-year">
    <Field label="Client" value={edit @project.client} placeholder="Optional"/>
    <Field label="Year" inputmode="numeric" value={edit @project.year} required/>
  </div>
  <TextBox label="What was made" value={edit @project.summary} placeholder="Optional"/>
  <TeamPicker
    team={@project.team.value() else []}
    choices={choices}
    on.change={@project.team.set(value)}
  />
}

view TeamPicker(team: [Text], choices: [TeamChoice], on.change: List<Text>) {
  var typed = ""
  live by_id = Map.of(choices, it => (it.id, it))
  live options = choices.map(it => Option { value: it.id, label: label_of(it) })
  live chosen = team.map(id => Option {
    value: id,
    label: @by_id.get(id).map(label_of) else "No longer listed",
  })

  <div class="team">
    <label for="team">"Who worked on it"</label>
    <MultiSelect
      id="team"
      placeholder="Type a name or an address"
      no_options="Nobody has that name or address."
      chosen={@chosen}
      options={@options.filter(it => text_search.contains(it.label, @typed))}
      on.search={@typed = value}
      on.change={on.change(value.map(it => it.value))}
    >
      view row(option) { <Teammate option={option} by_id={@by_id}/> }
      view chip(option) { <Teammate option={option} by_id={@by_id}/> }
    </MultiSelect>
  </div>
}

// This is what typing searches, and what a screen reader calls someone who has been chosen.
fn label_of(choice: TeamChoice) -> Text { "{choice.name} {choice.email}" }

// People choose their own names, so the address is set apart, where a name can't pass for it.
view Teammate(option: Option, by_id: Map<Text, TeamChoice>) {
  if by_id.get(option.value) is some(choice) {
    <span class="teammate">
      <bdi>{choice.name}</bdi> " " <small class="muted">{choice.email}</small>
    </span>
  } else {
    {option.label}
  }
}
