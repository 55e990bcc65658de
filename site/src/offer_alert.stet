// Gets a captain's attention when they're offered a party, whichever screen they have open.
import browser
import messages { translate }
import router
import tab
import ../../src/line

// This is a port so that tests can leave it out, and then don't need a real browser.
pub port Buzzer {
  buzz()
}

pub data PhoneBuzzer {}

pub PhoneBuzzer is Buzzer {
  fn buzz(self) {
    _ = navigator.vibrate([300, 150, 300]) catch _ {}  // Not every phone can.
  }
}

pub view OfferAlert() {
  live standing = Server.line.my_standing()

  if @standing is some(some(mine)) and mine.whereabouts is :offered(offer_id) {
    <Alert key={offer_id}/>
  }
}

view Alert() {
  // A browser doesn't let a hidden page buzz.
  task buzz {
    await until tab.visible
    Buzzer.buzz()
  }

  <title>{translate("Your turn!")}</title>
  if not router.segments().is_empty() {
    <a class="alert warning offer-alert" href="/">
      {translate("Your turn! A party is waiting for your answer.")}
    </a>
  }
}
