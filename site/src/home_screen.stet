// The first screen. A guest's turns into a member's at the moment that they're admitted.
import ../../src/account
import ../../src/progress
import ./guest_home { GuestHome }
import ./layout { Shell }

view Home() at "/" in Shell {
  live me = await Server.account.me()
  live own_progress = await Server.progress.mine()

  if @me.is_member {
    <h1>"Hello, {@me.profile.name}"</h1>
  } else {
    <GuestHome name={@me.profile.name} progress={@own_progress}/>
  }
}
