// A day at the dock, as it happened.
import messages { translate }
import time
import ../../src/logbook
import ./entry_list { EntryList }
import ./layout { Shell }

view LogbookScreen(
  day: time.Date? = none,
  captain: Text? = none,
  before: Text? = none,
) at "/logbook" in Shell {
  live page = await Server.logbook.entries(day, captain, before)

  <title>{translate("Logbook")}</title>
  <h1>{translate("Logbook")}</h1>
  <EntryList entries={@page.entries}/>
  if @page.next is some(next) {
    <a href="/logbook?before={next}">{translate("Earlier")}</a>
  }
}
