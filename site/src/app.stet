// The page. Each screen is a view with an address. To add one, write it in a file of its own and
// import that file here.
import calls { CallError }
import site
import ../../share/refusals
import ./layout { Layout }
import ./account_screen
import ./curtain { NoQuoting }
import ./edit_trial_screen
import ./home_screen
import ./leftovers
import ./new_trial_screen
import ./people_screen
import ./reset_screens
import ./trial_screen
import ./welcome { Welcome }

// Signing out erases unsent work, so only the Shell's "Sign out" button may do it.
claim never uses Server.sign_out except [layout.Shell]

// The page's settings. Read leftovers.stet before you change what's erased at a sign-out.
const config = site.Config {}

// This takes a screen's place if there's no such address, or if a query that the screen awaits is
// refused.
view ErrorPage(error: CallError) at else in Layout {
  // If a session has just ended, the layout is already offering a sign-in.
  if error.kind is :signed_out and not Server.session_ended {
    <Welcome/>
  } else {
    <main class="flow narrow">
      <h1>{error.message}</h1>
      <a href="/">"Go to your trials"</a>
    </main>

    // This may have taken a design's form away, and its trial goes on.
    if error.code == refusals.handed_over { <NoQuoting/> }
  }
}
