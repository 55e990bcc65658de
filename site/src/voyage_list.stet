// The boats that are out on a trip, longest out first.
import calls
import icons { Icon }
import messages { translate }
import widgets/dialog
import widgets/menus
import widgets/relative_time { RelativeTime }
import ../../src/board { ShownVoyage }
import ../../src/line
import ./party_parts { GuestsLine, SkipList }
import ./passengers { Aboard, Passengers }
import ./words

table Say             | text: Literal? {
  is_back(name: Text) | `{name} is back`
  manage(name: Text)  | `Manage the trip of {name}`
}

Say is translated

pub view VoyageList(voyages: List<ShownVoyage>, is_steward: Bool) {
  <section id="voyages" class="panel">
    <header>
      <h2>{translate("On the water")} <span class="count">"{voyages.size}"</span></h2>
    </header>
    if voyages.is_empty() { <p class="empty">{translate("No boats are out.")}</p> }
    <ul class="places">
      for voyage in voyages { <VoyageRow voyage={voyage} is_steward={is_steward}/> }
    </ul>
  </section>
}

fn passengers_of(voyage: ShownVoyage) -> Passengers {
  Passengers.some_of(voyage.party, voyage.needs, voyage.people)
}

view VoyageRow(voyage: ShownVoyage, is_steward: Bool) {
  <li>
    <span class="position sailing"><Icon name={icons.sailboat}/></span>
    <div class="details">
      <p class="names">
        <strong><bdi>{voyage.captain_name}</bdi></strong>
        <bdi class="muted">{voyage.boat_name}</bdi>
        <RelativeTime at={voyage.left} is_past={true}/>
      </p>
      <p class="facts">
        <Aboard passengers={passengers_of(voyage)} people={voyage.people}/>
        <span><Icon name={icons.map_pin}/>{words.trip(voyage.needs.trip)}</span>
      </p>
      <GuestsLine guests={voyage.guests}/>
      <SkipList title={translate("Skipped for this party")} skipped={voyage.skipped}/>
      if is_steward { <VoyageActions voyage={voyage}/> }
    </div>
  </li>
}

view VoyageActions(voyage: ShownVoyage) {
  live decision = calls.deciding_on(voyage.standing)
  live name = words.captain(voyage.captain_name, voyage.boat_name)

  // The next boat's button moves into this one's place, so a double click mustn't be enough.
  action come_back() {
    skip if running

    detail = translate("They'll rejoin at the end of the line.")
    if await dialog.confirm(
      say(:is_back(@name)),
      detail: detail,
      accept: translate("Rejoin the line"),
    ) {
      await Server.line.come_back(@decision.seen)
    }
  }

  action call_off() {
    skip if running

    question = translate("Call off this trip?")
    detail = passengers_of(voyage).call_off_detail(@name)
    if await dialog.confirm(question, detail: detail, accept: translate("Call it off")) {
      await Server.line.call_off(@decision.seen)
    }
  }

  <div class="row-actions">
    <button class="small" aria-label={say(:is_back(@name))} on.click={come_back()}>
      {translate("Is back")}
    </button>
    <menus.Menu class="ghost icon small" aria-label={say(:manage(@name))}>
      view label() { <Icon name={icons.ellipsis}/> }
      <menus.MenuItem on.click={await Server.line.leave(@decision.seen)}>
        {translate("Back, and done for now")}
      </menus.MenuItem>
      if voyage.may_call_off {
        <menus.MenuItem on.click={call_off()}>
          {passengers_of(voyage).call_off_label()}
        </menus.MenuItem>
      }
    </menus.Menu>
  </div>
}
