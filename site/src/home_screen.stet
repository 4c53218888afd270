// The first screen. A guest's turns into a member's at the moment that they're admitted.
import ../../src/account
import ../../src/board
import ../../src/progress
import ./guest_home { GuestHome }
import ./layout { Shell }
import ./member_home { MemberHome }

view Home() at "/" in Shell {
  live me = await Server.account.me()
  live own_progress = await Server.progress.mine()
  live cards = await Server.board.cards()

  if @cards is some(cards) {
    <MemberHome cards={cards} is_coordinator={@me.is_coordinator}/>
  } else {
    <GuestHome name={@me.profile.name} progress={@own_progress}/>
  }
}
