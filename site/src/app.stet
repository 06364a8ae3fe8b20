// The page. Each screen is a view with an address. To add one, write it in a file of its own and
// import that file here.
import calls { CallError }
import messages
import site
import ./layout { Layout }
import ./account_screen
import ./door_screen
import ./history_screen
import ./home_screen
import ./household_screen
import ./morning_screen
import ./order_screen
import ./people_screen
import ./orders_screen
import ./plan_screen
import ./reset_screens
import ./settings_screen
import ./welcome { Welcome }

// Nobody is there to reload the tablet at the door after a new release.
const config = site.Config { reload_on_deploy: true }

// This takes a screen's place if there's no such address, or if a query that the screen awaits is
// refused.
view ErrorPage(error: CallError) at else in Layout {
  // If a session has just ended, the layout is already offering a sign-in.
  if error.kind is :signed_out and not Server.session_ended {
    <Welcome/>
  } else {
    <main class="flow narrow">
      <h1>{error.message}</h1>
      <a href="/">{say(:home)}</a>
    </main>
  }
}

table Say | text: Literal? {
  home    | `Go to my breakfast`
}

Say is translated
