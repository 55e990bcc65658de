import test_tabs
import server/scenarios
import ./main { play }
import ./people { invited }

test "a new server has no boats" with scenarios, test_tabs {
  play(() => {
    expect invited("ann").0.open_tab("/fleet").is_visible("No boats are listed yet.")
  })
}
