// A day at the dock: its totals, each captain's share, and all that happened.
import icons { Icon }
import locale
import messages { translate }
import time
import extra/data_table
import ../../src/logbook { DaySummary }
import ../../src/tally { DayTotals, Tally }
import ./entry_list { EntryList }
import ./layout { Shell }
import ./words

table Say          | text: Literal? {
  only(name: Text) | `What happened to {name}`
}

Say is translated

// With no `day`, this is today. `captain` narrows the entries to one captain's.
view LogbookScreen(
  day: time.Date? = none,
  captain: Text = "",
  before: Text? = none,
) at "/logbook" in Shell {
  live summary = await Server.logbook.summary(day)
  live page = await Server.logbook.entries(day, if captain != "" { captain } else { none }, before)
  live chosen = @summary.totals.captains.first_where(tally => tally.captain_id == captain)

  <title>{translate("Logbook")}</title>
  <header>
    <hgroup>
      <h1>{translate("Logbook")}</h1>
      <p id="day">{locale.date(@summary.day, :full)}</p>
    </hgroup>
    <DayLinks summary={@summary}/>
  </header>
  <Totals totals={@summary.totals}/>
  <div class="board">
    <section class="panel">
      <header>
        <h2>
          if @chosen is some(tally) {
            <span><words.WithNames text={say(:only(name_of(tally)))}/></span>
          } else {
            {translate("What happened")}
          }
        </h2>
        if captain != "" {
          <a href="/logbook?day={@summary.day}">{translate("Show everyone")}</a>
        }
      </header>
      <EntryList entries={@page.entries}/>
      if @page.next is some(next) {
        <a
          class="button earlier"
          href="/logbook?day={@summary.day}&captain={captain}&before={next}"
        >
          {translate("Earlier that day")}
        </a>
      }
    </section>
    <Shares summary={@summary}/>
  </div>
}

fn name_of(tally: Tally) -> Text { words.captain(tally.name, tally.boat_name) }

view DayLinks(summary: DaySummary) {
  <nav class="row" aria-label={translate("Other days")}>
    if summary.day.plus_days(-1) is some(previous) {
      <a class="button" href="/logbook?day={previous}">
        <Icon class="pointer" name={icons.chevron_left}/>
        {translate("Day before")}
      </a>
    }
    if summary.day < summary.today and summary.day.plus_days(1) is some(next) {
      <a class="button" href="/logbook?day={next}">
        {translate("Day after")}
        <Icon class="pointer" name={icons.chevron_right}/>
      </a>
    }
    if summary.day != summary.today { <a class="button" href="/logbook">{translate("Today")}</a> }
  </nav>
}

view Totals(totals: DayTotals) {
  <dl class="stats">
    <div><dt>{translate("Parties")}</dt><dd>"{totals.parties}"</dd></div>
    <div><dt>{translate("Trips taken")}</dt><dd>"{totals.trips}"</dd></div>
    <div><dt>{translate("Passengers")}</dt><dd>"{totals.passengers}"</dd></div>
    <div><dt>{translate("Left without a boat")}</dt><dd>"{totals.left_without_boat}"</dd></div>
  </dl>
}

view Shares(summary: DaySummary) {
  live columns = [
    data_table.column("name", translate("Captain"), cell_class: "wrap"),
    data_table.column("trips", translate("Trips")),
    data_table.column("passengers", translate("Passengers")),
    data_table.column("skipped", translate("Skipped")),
    data_table.column("declined", translate("Declined")),
  ]
  live table = data_table.table(
    summary.totals.captains,
    tally => tally.captain_id,
    @columns,
    default_sort: "-trips",
  )

  <section id="shares" class="panel">
    <header><h2>{translate("Each captain's day")}</h2></header>
    <data_table.Table
      table={@table}
      label={translate("Each captain's day")}
      empty={translate("No captain was at the dock.")}
      cards={false}
    >
      view cell(tally, field) {
        match field {
          "name" => <a href="/logbook?day={summary.day}&captain={tally.captain_id}">
            <words.WithNames text={name_of(tally)}/>
          </a>
          else => "{@table.cell_text(tally, field)}"
        }
      }
    </data_table.Table>
    if @table.page_count > 1 { <data_table.Footer table={@table}/> }
  </section>
}
