// The page. Each screen is a view with an address. To add one, write it in a file of its own and
// import that file here.
import calls { CallError }
import icons { Icon }
import site
import ./layout { VisitorLayout }
import ./account_screen
import ./jobs_screen
import ./partner_screen
import ./partners_screen
import ./people_screen
import ./profile_screen
import ./reset_screens
import ./sign_in { SignInForm }
import ./trade_screen
import ./trades_screen

// The page's settings, which an ordinary app leaves as they are.
const config = site.Config {}

// This takes a screen's place if there's no such address, or if a query that the screen awaits is
// refused.
view ErrorPage(error: CallError) at else in VisitorLayout {
  // If a session has just ended, the layout is already offering a sign-in.
  if error.kind is :signed_out and not Server.session_ended {
    <SignInForm/>
  } else if error.code == "waiting" {
    <Waiting/>
  } else {
    <h1>{error.message}</h1>
    <a href="/">"Go to the first screen"</a>
  }
}

view Waiting() {
  // The screen that they asked for takes this one's place as soon as they're admitted.
  task live { await Server.follow_changes() }

  <div class="card stack sign-in">
    <Icon name={icons.sprout} class="emblem"/>
    <h1>"Thanks for joining"</h1>
    <p>"An organizer has to admit you first, since members visit each other's gardens."</p>
    <button on.click={Server.sign_out("/")}>"Sign out"</button>
  </div>
}
