// A person's own profile and password.
import editing { Draft }
import widgets/toasts
import ../../src/account { Profile }
import ./layout { Field, Shell, TextBox }

view AccountScreen() at "/account" in Shell {
  live me = await Server.account.me()

  <title>"Your account"</title>
  <header>
    <hgroup>
      <h1>"Your account"</h1>
      <p>"We rarely meet, so tell the members who you are."</p>
    </hgroup>
  </header>
  <div class="columns">
    <section><h2>"Profile"</h2><ProfileForm profile={@me.profile}/></section>
    <section><h2>"Password"</h2><PasswordForm/></section>
  </div>
}

view ProfileForm(profile: Profile) {
  var draft = Draft.of(profile)

  <form
    edits={edit @draft}
    key={1}
    on.submit={
      await Server.account.edit_profile(form)
      toasts.show("Your profile has been saved.", kind: :success)
    }
  >
    <Field label="Name" value={edit @draft.name} required autocomplete="name"/>
    <Field label="Craft" value={edit @draft.craft} placeholder="Such as type design or motion"/>
    <Field label="Based in" value={edit @draft.place}/>
    <TextBox label="About you" value={edit @draft.about}/>
    <button class="primary">"Save profile"</button>
  </form>
}

view PasswordForm() {
  <form
    on.submit={
      await Server.account.change_password(form)
      form.reset()
      toasts.show("Your password has been changed.", kind: :success)
    }
  >
    <Field
      label="Current password"
      name="old_password"
      type="password"
      required
      autocomplete="current-password"
    />
    <Field
      label="New password"
      name="new_password"
      type="password"
      required
      autocomplete="new-password"
    />
    <button>"Change password"</button>
  </form>
}
