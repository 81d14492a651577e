// The page. Each screen is a view with an address. To add one, write it in a file of its own and
// import that file here.
import calls { CallError }
import icons { Icon }
import site
import ./layout { Layout }
import ./account_screen
import ./choose_seat_screen
import ./moment_screen
import ./moments_screen
import ./overview_screen
import ./people_screen
import ./plays_screen
import ./rehearsals_screen
import ./reset_screens
import ./section_screen
import ./setup_screen
import ./sheet_screen
import ./watch_screen
import ./welcome { Welcome }

const config = site.Config {}

// This takes a screen's place if there's no such address, or if a query that the screen awaits is
// refused.
view ErrorPage(error: CallError) at else in Layout {
  // If a session has just ended, the layout is already offering a sign-in.
  if error.kind is :signed_out and not Server.session_ended {
    <Welcome/>
  } else if error.code == "waiting" {
    <div class="notice">
      <Icon name={icons.door_open}/>
      <h1>"Nearly in"</h1>
      <p>"{error.message} This page will open as soon as they do."</p>
    </div>
  } else {
    <div class="notice">
      <h1>{error.message}</h1>
      <a href="/">"Go to the plays"</a>
    </div>
  }
}
