// Keeps the second half of a slow double tap off a button that the first half brought under the
// finger. Stet only drops one for half a second. The layout tells this file of each tap, as the
// finger lifts.
import locale

// The two taps are up to 1.5 seconds apart, and the second takes a moment to lift.
const double_tap_time = 1.8s

// It takes a tap to load a page, as on Sign in, so loading counts as one.
var last_tap = Clock.monotonic()
var taps_over_page = 0

pub fn note() { @last_tap = Clock.monotonic() }

// For a tap on a dialog or a toast, which may uncover whatever was behind it.
pub fn note_over_page() {
  note()
  @taps_over_page += 1
}

fn was_just_tapped() -> Bool { Clock.monotonic() - @last_tap < double_tap_time }

// Says whether a button has to wait. It does if it comes under the finger just after a tap: by
// appearing, by getting a new `subject`, by changing sides with the language, or by being
// uncovered.
pub helper wait_out_double_tap<T: Equal + Copy>(subject: T) {
  pub var is_waiting = was_just_tapped()

  task wait {
    restart on subject, locale.language(), @taps_over_page

    @is_waiting = was_just_tapped()
    await sleep(double_tap_time)
    @is_waiting = false
  }
}
