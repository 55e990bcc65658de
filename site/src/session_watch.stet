// Keeps a page that someone has signed in to in touch with the server, even while it's hidden. A
// page only learns that a session has ended when a call is refused, and the board's queries aren't,
// since they answer visitors too.
import tab
import ../../src/account

pub view SessionWatch() {
  live me = Server.account.me()

  // This stays true when `me` turns into a visitor. Signing out loads the page afresh.
  var was_signed_in = false

  task note_sign_in {
    run while @me is some(some(_))

    @was_signed_in = true
  }

  if @was_signed_in { <SignedInWatch/> }
}

view SignedInWatch() {
  // Once this is refused, `Server.session_ended` is true.
  live _checked = Server.account.check_session()

  // Following changes rests in a hidden tab. A browser may slow this to once a minute.
  task refresh_while_hidden {
    run while not tab.visible

    loop {
      await sleep(30s)
      Server.refresh()
    }
  }
}
