// Says whether a tap could be the second half of a slow double tap. Stet only drops one for half a
// second. The layout tells this file of each tap, as the finger lifts.

// The two taps are up to 1.5 seconds apart, and the second takes a moment to lift.
pub const double_tap_time = 1.8s

// This starts true, since it takes a tap to load a page, as on Sign in.
pub var is_recent = true

task after_loading { note() }

pub action note() {
  restart if running

  @is_recent = true
  await sleep(double_tap_time)
  @is_recent = false
}

// For a tap on a dialog or a toast, which may uncover whatever was behind it.
pub action note_over_page() {
  restart if running

  note()
  await sleep(double_tap_time)
}

pub live may_have_uncovered = note_over_page.running
