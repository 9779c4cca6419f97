// The page. Each screen is a view with an address. To add one, write it in a file of its own and
// import that file here.
import calls { CallError }
import site
import ./layout { Layout }
import ./account_screen
import ./category_screen
import ./category_settings_screen
import ./changes_screen
import ./log_screen
import ./new_category_screen
import ./overview_screen
import ./people_screen
import ./propose_screen
import ./reset_screens
import ./review_screen
import ./sign_in { Welcome }
import ./songs_screen
import ./station_screen

// A studio's computer is shared, and presenters mustn't find a scheduler's draft on it.
const config = site.Config { erase_unsent_at_sign_out: true }

// This takes a screen's place if there's no such address, or if a query that the screen awaits is
// refused.
view ErrorPage(error: CallError) at else in Layout {
  // If a session has just ended, the layout is already offering a sign-in.
  if error.kind is :signed_out and not Server.session_ended {
    <Welcome/>
  } else {
    <main class="flow narrow">
      <h1>{error.message}</h1>
      <a href="/">"Go to the overview"</a>
    </main>
  }
}
