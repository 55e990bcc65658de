// Notices that a session has ended, even while the page is hidden, and says when the layout has to
// ask for a sign-in.
import router
import tab
import ../../src/account

pub live must_sign_in = Server.session_ended and not @is_left_to_screen

// ## A screen that asks for the sign-in itself

var asking_path: List<Text>? = none

// For a screen that has ended the session on purpose. `path` is its address's segments.
pub fn leave_to_screen(path: List<Text>) { @asking_path = path }

// A mailed link's code is in the fragment, so an address that has one is a new visit.
pub live is_left_to_screen = @asking_path == router.segments() and router.fragment().is_empty()

// ## Watching

// A page only learns that a session has ended when a call is refused, and the board's queries
// aren't, since they answer visitors too. So once someone has signed in, this keeps asking.
pub view SessionWatch() {
  live me = Server.account.me()

  // This stays true when `me` turns into a visitor. Signing out loads the page afresh.
  var was_signed_in = false

  task note_sign_in {
    run while @me is some(some(_))

    @was_signed_in = true
  }

  if @was_signed_in { <SignedInWatch/> }
}

view SignedInWatch() {
  // Once this is refused, `Server.session_ended` is true.
  live _checked = Server.account.check_session()

  // Following changes rests in a hidden tab. A browser may slow this to once a minute.
  task refresh_while_hidden {
    run while not tab.visible

    loop {
      await sleep(30s)
      Server.refresh()
    }
  }
}
