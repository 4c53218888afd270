// Where a member gives, changes or withdraws their own vouch.
import calls
import editing { Draft }
import locale
import widgets/dialog
import ../../src/names { Named }
import ../../src/vouches { OwnVouch }
import ./layout { TextBox }

pub view VouchPanel(guest: Named, own: OwnVouch) {
  live decision = calls.deciding_on(own.backing)
  var is_editing = false

  fn withdraw() {
    detail = "What you wrote will be deleted, and {guest.name}'s count may drop."
    if await dialog.confirm("Withdraw your vouch?", detail, accept: "Withdraw") {
      await Server.vouches.withdraw(guest.id, @decision.seen)
    }
  }

  <div class="card stack" tabindex="-1">
    <h2>"Your vouch"</h2>
    if own.is_given and not @is_editing {
      <p>{summary(own)}</p>
      <div class="row">
        <button on.click={@is_editing = true}>"Change vouch"</button>
        <button class="ghost" on.click={await withdraw()}>"Withdraw vouch"</button>
      </div>
    } else if not own.is_given and own.shared_projects.is_empty() {
      <p class="muted">"You can vouch for {guest.name} once you've shared a project."</p>
    } else {
      <VouchForm guest={guest} own={own} on.close={@is_editing = false}/>
    }
  </div>
}

fn summary(own: OwnVouch) -> Text {
  cited = own.shared_projects.filter(it => own.backing.project_ids.has(it.id))
  if cited.is_empty() {
    return "Your vouch doesn't count, since it no longer cites a shared project."
  }

  "You've vouched, citing {locale.list(cited.map(it => it.name))}."
}

view VouchForm(guest: Named, own: OwnVouch, on.close) {
  var draft = Draft.of(own.backing)

  live offered = own.shared_projects
    + own.lapsed_projects.map(it => Named { ..it, name: "{it.name} · no longer counts" })

  // An unsaved tick stays in the draft if its project stops being shared, so it needs a box too.
  live stranded = (@draft.project_ids.value() else [])
    .filter(id => not @offered.any(it => it.id == id))
    .map(id => Named { id, name: "A project that you no longer share" })

  <form
    edits={edit @draft}
    key={guest.id}
    on.submit={
      await Server.vouches.give(guest.id, form)
      on.close()
    }
  >
    <fieldset>
      <legend>"Projects that you can speak to"</legend>
      for project in @offered + @stranded {
        <label>
          <input type="checkbox" checked={edit @draft.project_ids} value={project.id}/>
          {project.name}
        </label>
      }
      <small class="muted">"Tick all that apply. You count once, on whichever helps most."</small>
    </fieldset>
    <TextBox label="What stood out" value={edit @draft.note} placeholder="Optional"/>
    <small class="muted">"Members see this now, and {guest.name} will once admitted."</small>
    <footer>
      if own.is_given {
        <button type="button" on.click={on.close()}>"Cancel"</button>
      }
      <button class="primary">
        if own.is_given { "Save vouch" } else { "Vouch" }
      </button>
    </footer>
  </form>
}
