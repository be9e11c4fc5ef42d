// The page. Each screen is a view with an address. To add one, write it in a file of its own and
// import that file here.
import calls { CallError }
import site
import ./layout { Layout, Porch }
import ./account_screen
import ./calendar_screen
import ./claim_screen
import ./compensation_screen
import ./desk_screen
import ./hours_screen
import ./people_screen
import ./report_screen
import ./reset_screens
import ./scale_editor
import ./sign_in { SignInForm }
import ./statement_screens
import ./waits_screen

const config = site.Config {}

// This takes a screen's place if there's no such address, or if a query that the screen awaits is
// refused.
view ErrorPage(error: CallError) at else in Layout {
  // If a session has just ended, the layout is already offering a sign-in.
  if error.kind is :signed_out and not Server.session_ended {
    <Porch><SignInForm/></Porch>
  } else {
    <div class="stack dead-end">
      <h1>{error.message}</h1>
      <a href="/">"Go to my rest days"</a>
    </div>
  }
}
