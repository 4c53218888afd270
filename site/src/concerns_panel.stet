// The open concerns about a guest, and the form that raises one.
import icons { Icon }
import widgets/dialog
import widgets/relative_time { RelativeTime }
import ../../src/concerns { OpenConcern }
import ../../src/names { Named }
import ./layout { TextBox }
import ./parts { PersonLink }

pub view ConcernsPanel(guest: Named, open: [OpenConcern]) {
  var is_writing = false

  <div class="card stack" tabindex="-1">
    <div class="row">
      <h2>"Concerns"</h2><span class="badge end"><Icon name={icons.lock}/>"Members only"</span>
    </div>
    if open.is_empty() { <p class="muted">"None are open."</p> }
    for concern in open { <ConcernCard guest={guest} concern={concern}/> }
    if @is_writing {
      <ConcernForm guest={guest} on.close={@is_writing = false}/>
    } else {
      <div><button on.click={@is_writing = true}>"Raise a concern"</button></div>
    }
  </div>
}

pub view ConcernCard(guest: Named, concern: OpenConcern) {
  fn withdraw() {
    detail = "It will be deleted, and will no longer stop {guest.name} from being admitted."
    if await dialog.confirm("Withdraw your concern?", detail, accept: "Withdraw") {
      await Server.concerns.withdraw(guest.id, concern.id)
    }
  }

  <article class="concern">
    <div class="row">
      <PersonLink id={concern.author.id} name={concern.author.name}/>
      <small class="muted end"><RelativeTime at={concern.raised_at} is_past={true}/></small>
    </div>
    <p class="written">{concern.text}</p>
    if concern.is_mine {
      <div><button class="small" on.click={await withdraw()}>"Withdraw concern"</button></div>
    } else {
      <small class="muted">"Only {concern.author.name} can withdraw this."</small>
    }
  </article>
}

// What's typed here isn't kept on the device, where a guest might be the next to sit.
view ConcernForm(guest: Named, on.close) {
  <form
    data-never-store=""
    on.submit={
      _ = await Server.concerns.raise(guest.id, form)
      on.close()
    }
  >
    <TextBox label="What's worrying you?" name="text" required autofocus/>
    <small class="muted">
      "Members will see this with your name. {guest.name} won't be told, and can't be admitted until you withdraw it."
    </small>
    <footer>
      <button type="button" on.click={on.close()}>"Cancel"</button>
      <button class="primary">"Save concern"</button>
    </footer>
  </form>
}
