// The page. Each screen is a view with an address, in one of the files that are imported here.
import calls { CallError }
import site
import ./layout { Layout }
import ./account_screen
import ./calendar/home_screen
import ./calendar/turbine_screen
import ./people_screen
import ./recorders/recorder_screen
import ./recorders/recorders_screen
import ./reset_screens
import ./setup/setup_screen
import ./sign_in { Welcome }
import ./visits/correction_screen
import ./visits/log_screen
import ./visits/move_screen
import ./visits/new_visit_screen
import ./visits/visit_screen

const config = site.Config {}

// This takes a screen's place if there's no such address, or if a query that the screen awaits is
// refused.
view ErrorPage(error: CallError) at else in Layout {
  // If a session has just ended, the layout is already offering a sign-in.
  if error.kind is :signed_out and not Server.session_ended {
    <Welcome/>
  } else {
    <main class="flow narrow">
      <h1>{error.message}</h1>
      <a href="/">"Go to the calendar"</a>
    </main>
  }
}
