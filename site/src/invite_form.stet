// How a coordinator invites a guest or a founding member.
import icons { Icon }
import widgets/dialog
import widgets/toasts
import ../../src/roll
import ./layout { Field }

pub view InviteButton() {
  live is_founding = Server.roll.is_founding()
  var is_open = false

  <button class="primary" on.click={@is_open = true}>
    <Icon name={icons.user_plus}/>"Invite someone"
  </button>
  if @is_open and @is_founding is some(is_founding) {
    <dialog.Dialog aria-label="New invitation" on.close={@is_open = false}>
      <InviteForm is_founding={is_founding} on.close={@is_open = false}/>
    </dialog.Dialog>
  }
}

view InviteForm(is_founding: Bool, on.close) {
  <form
    on.submit={
      _ = await Server.roll.invite(form)
      toasts.show("The invitation is on its way.", kind: :success)
      on.close()
    }
  >
    <h2>
      if is_founding { "Invite a guest or a founder" } else { "Invite a guest" }
    </h2>
    <Field label="Their name" name="name" required autocomplete="off"/>
    // With type="email", Chromium would send jo@straße.example as jo@strasse.example.
    <Field
      label="Their email"
      name="email"
      inputmode="email"
      required
      autocomplete="off"
      autocapitalize="none"
      autocorrect="off"
      spellcheck="false"
    />
    <Field label="Their craft" name="craft" placeholder="Optional" autocomplete="off"/>
    if is_founding {
      <fieldset>
        <legend>"Invite them as"</legend>
        <label><input type="radio" name="invited_as" value="guest" required/>"A guest"</label>
        <label><input type="radio" name="invited_as" value="founder"/>"A founding member"</label>
        <small class="muted">
          "Founding members already belong, so they need no vouches. You can invite them until the first guest is admitted."
        </small>
      </fieldset>
    } else {
      <input type="hidden" name="invited_as" value="guest"/>
    }
    <footer>
      <button type="button" on.click={on.close()}>"Cancel"</button>
      <button class="primary">"Send invitation"</button>
    </footer>
  </form>
}
