// The page. Each screen is a view with an address, in one of the files that's imported here.
import calls { CallError }
import site
import ./account_screen
import ./board_screen
import ./layout { Layout }
import ./meetings_screen
import ./people_screen
import ./report_screen
import ./reports_screen
import ./request_screen
import ./reset_screens
import ./topic_screen
import ./topics_screen
import ./welcome { Waiting, Welcome }

const config = site.Config {}

// This takes a screen's place if there's no such address, or if a query that the screen awaits is
// refused.
view ErrorPage(error: CallError) at else in Layout {
  // If a session has just ended, the layout is already offering a sign-in.
  if error.kind is :signed_out and not Server.session_ended {
    <Welcome/>
  } else if error.code == "waiting" {
    <Waiting/>
  } else {
    <div class="notice">
      <h1>{error.message}</h1>
      <a class="button" href="/">"Go to the topics"</a>
    </div>
  }
}
