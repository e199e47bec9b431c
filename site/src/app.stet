// The page. Each screen is a view with an address, in one of the files that's imported here.
import calls { CallError }
import site
import ./account_screen
import ./buyer_screen
import ./buyers_screen
import ./calendar_screen
import ./layout { Layout }
import ./people_screen
import ./reset_screens
import ./sign_in { SignInForm }
import ./quiet_screen
import ./follow_ups_screen
import ./results_screen
import ./import_screen
import ./search_screen

const config = site.Config {}

// This takes a screen's place if there's no such address, or if a query that the screen awaits is
// refused.
view ErrorPage(error: CallError) at else in Layout {
  // If a session has just ended, the layout is already offering a sign-in.
  if error.kind is :signed_out and not Server.session_ended {
    <main class="flow narrow doorway"><SignInForm/></main>
  } else {
    <div class="stack refusal">
      <h1>{error.message}</h1>
      <a href="/">"Back to the book"</a>
    </div>
  }
}
