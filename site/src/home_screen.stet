// The first screen.
import ../../src/account
import ./layout { Shell }

view Home() at "/" in Shell {
  live me = await Server.account.me()

  <h1>"Hello, {@me.profile.name}"</h1>
}
