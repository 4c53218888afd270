// Signing in, which loads the page afresh at the same address.
import ../../src/account
import ./layout { Doorway, Field }

pub view Welcome() {
  live is_set_up = Server.account.is_set_up()

  <Doorway>
    if @is_set_up == false {
      <p class="alert warning">
        "This collective has no coordinator yet. To add one, start the server with ADMIN_EMAIL and ADMIN_PASSWORD."
      </p>
    }
    <SignInForm/>
    <p class="muted">"New here? A coordinator will email you an invitation."</p>
  </Doorway>
}

view SignInForm() {
  <h1>"Welcome"</h1>
  <form on.submit={await Server.account.sign_in(form)}>
    // Some accounts are saved under the xn-- form that this type of field makes of what's typed.
    <Field label="Email" name="email" type="email" required autocomplete="username"/>
    <Field
      label="Password"
      name="password"
      type="password"
      required
      autocomplete="current-password"
    />
    <button class="primary">"Sign in"</button>
    // This loads a new page, so that SignInAgain doesn't stay over it.
    <a href="/forgot-password" rel="external">"Forgot your password?"</a>
  </form>
}

// For a session that ends while a screen is open. The same member signs in with no reload.
pub view SignInAgain() {
  // Escape does nothing, since there's no screen to go back to.
  <dialog aria-label="Sign in again" class="sign-in-again" on.cancel={}>
    <SignInForm/>

    // This follows the form so that it doesn't get the focus, where a typed space would press it.
    <div class="row">
      <p>"Your session has ended."</p>
      <button class="end" on.click={Nav.reload()}>"Continue as a visitor"</button>
    </div>
  </dialog>
}
