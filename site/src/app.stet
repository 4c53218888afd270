// The page. Each screen is a view with an address, in one of the files that's imported here.
import calls { CallError }
import ./account_screen
import ./home_screen
import ./layout { Doorway, Layout }
import ./people_screen
import ./person_screen
import ./project_forms
import ./projects_screen
import ./reset_screens
import ./sign_in { Welcome }

// This takes a screen's place if there's no such address, or if a query that the screen awaits is
// refused.
view ErrorPage(error: CallError) at else in Layout {
  // If a session has just ended, the layout is already offering a sign-in.
  if error.kind is :signed_out and not Server.session_ended {
    <Welcome/>
  } else {
    <Doorway>
      <h1>{error.message}</h1>
      <a href="/">"Go to your home page"</a>
    </Doorway>
  }
}
