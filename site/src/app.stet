// The page. Each screen is a view with an address. Their files are imported here.
import calls { CallError }
import messages { translate }
import site
import widgets/dialog
import ../../src/people
import ./layout { Doorway }
import ./account_screen
import ./board_screen
import ./boat_screen
import ./fleet_screen
import ./logbook_screen
import ./offer_alert { Buzzer, PhoneBuzzer }
import ./people_screen
import ./reset_screens
import ./sign_in { SignInForm }

with Buzzer = PhoneBuzzer {}

// On any screen, nobody is let in until the steward has been asked about it.
claim before Server.people.let_in(_) { dialog.confirm returned true }

const config = site.Config {}

// This takes a screen's place if there's no such address, or if a query that the screen awaits is
// refused.
view ErrorPage(error: CallError) at else in Doorway {
  // If a session has just ended, the layout is already offering a sign-in.
  if error.kind is :signed_out and not Server.session_ended {
    <SignInForm/>
  } else {
    <h1>{error.message}</h1>
    <a href="/">{translate("Go to the board")}</a>
  }
}
