// The page. Each screen is a view with an address. To add one, write it in a file of its own and
// import that file here.
import calls { CallError }
import site
import ./layout { Layout }
import ./account_screen
import ./design_screens
import ./home_screen
import ./people_screen
import ./reset_screens
import ./trial_screen
import ./welcome { Welcome }

// Leave `erase_unsent_at_sign_out` off, since it also erases work when a session merely ends.
const config = site.Config {}

// A sign-out erases a trainee's unsent layout by itself, but would keep an unsaved design. That has
// hidden figures in it, and a trainee may use the computer next. `drafts.discard` won't do, since
// it spares a design whose save hasn't been answered.
task erase_designs_at_sign_out {
  await calls.at_sign_out(() => {
    for key in Storage.keys(:unsent) { _ = Storage.set(:unsent, key, none) }
  })
}

// This takes a screen's place if there's no such address, or if a query that the screen awaits is
// refused.
view ErrorPage(error: CallError) at else in Layout {
  // If a session has just ended, the layout is already offering a sign-in.
  if error.kind is :signed_out and not Server.session_ended {
    <Welcome/>
  } else {
    <main class="flow narrow">
      <h1>{error.message}</h1>
      <a href="/">"Go to your trials"</a>
    </main>
  }
}
