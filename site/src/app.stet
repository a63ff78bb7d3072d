// The page. Each screen is a view with an address. To add one, write it in a file of its own and
// import that file here.
import calls { CallError }
import router
import site
import ../../src/account
import ./account_screen
import ./invoice_screen
import ./layout { Layout, Lobby }
import ./ledger_screen
import ./my_requests_screen
import ./people_screen
import ./queue_screen
import ./reset_screens
import ./review_screen
import ./settings_screen
import ./shell { Shell }
import ./sign_in { SignInForm }
import ./suppliers_screen
import ./totals_screen

// The page's settings, which an ordinary app leaves as they are.
const config = site.Config {}

// Sends each person to the screen that they use most.
view Home() at "/" in Shell {
  live me = await Server.account.me()

  task go_on {
    if @me.role is :employee { router.replace("/mine") } else { router.replace("/queue") }
  }

  <title>"Purchasing desk"</title>
}

// This takes a screen's place if there's no such address, or if a query that the screen awaits is
// refused.
view ErrorPage(error: CallError) at else in Layout {
  <Lobby>
    // If a session has just ended, the layout is already offering a sign-in.
    if error.kind is :signed_out and not Server.session_ended {
      <SignInForm/>
    } else {
      <div class="card stack">
        <h1>{error.message}</h1>
        <a href="/">"Go to the desk"</a>
      </div>
    }
  </Lobby>
}
