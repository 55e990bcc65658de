// The line of captains, front first.
import calls
import icons { Icon }
import messages { translate }
import widgets/dialog
import widgets/relative_time { RelativeTime }
import ../../src/board { ShownPlace }
import ../../src/captains { Listing }
import ../../src/line
import ./passengers { Passengers }
import ./words

table Say                | text: Literal? {
  steps_away(name: Text) | `{name} steps away`
  is_here(name: Text)    | `{name} is here`
  take_out(name: Text)   | `Take {name} out of the line`
}

Say is translated

pub view LineList(line: List<ShownPlace>, my_id: Str, is_steward: Bool) {
  <section id="line" class="panel">
    <header>
      <h2>{translate("The line")} <span class="count">"{line.size}"</span></h2>
    </header>
    if line.is_empty() {
      <p class="empty">{translate("Nobody is in the line yet.")}</p>
    }
    <ol class="places">
      for place in line {
        <PlaceRow
          place={place}
          is_mine={place.standing.captain_id == my_id}
          is_steward={is_steward}
        />
      }
    </ol>
  </section>
}

view PlaceRow(place: ShownPlace, is_mine: Bool, is_steward: Bool) {
  live listing = place.listing

  <li
    class.mine={is_mine}
    class.asked={place.offered_party is not none}
    class.away={place.away_since is not none}
  >
    <span class="position">"{place.position}"</span>
    <div class="details">
      <p class="names">
        <strong><bdi>{@listing.captain_name}</bdi></strong>
        <bdi class="muted">{@listing.boat_name}</bdi>
        if is_mine { <span class="badge primary">{translate("You")}</span> }
        if place.offered_party is some(party) {
          <span class="badge warning">{Passengers(party, place.boatload).offer_badge()}</span>
        }
        <RelativeTime at={place.since} is_past={true}/>
      </p>
      if place.away_since is some(since) { <AwayMark since={since}/> }
      <ListingFacts listing={@listing}/>

      // An offer has to be answered first.
      if is_steward and place.offered_party is none {
        <AwayButton place={place} key={place.away_since is none}/>
      }
    </div>
    if is_steward { <TakeOutButton place={place}/> }
  </li>
}

pub view ListingFacts(listing: Listing) {
  <p class="facts">
    <span><Icon name={icons.users}/>{words.seats(listing.seats)}</span>
    <span><Icon name={icons.messages_square}/>{words.languages(listing.languages)}</span>
  </p>
  <p class="facts"><span><Icon name={icons.map_pin}/>{words.trips(listing.trips)}</span></p>
}

pub view AwayMark(since: Moment) {
  <p class="away-mark">
    <Icon name={icons.pause}/>
    <span>{translate("Stepped away")} " " <RelativeTime at={since} is_past={true}/></span>
  </p>
}

view AwayButton(place: ShownPlace) {
  live decision = calls.deciding_on(place.standing)
  live name = words.captain(place.listing.captain_name, place.listing.boat_name)

  <div class="row-actions">
    if place.away_since is none {
      <button
        class="small"
        aria-label={say(:steps_away(@name))}
        on.click={await Server.line.step_away(@decision.seen)}
      >
        {translate("Steps away")}
      </button>
    } else {
      <button
        class="small"
        aria-label={say(:is_here(@name))}
        on.click={await Server.line.return_to_place(@decision.seen)}
      >
        {translate("Is here")}
      </button>
    }
  </div>
}

view TakeOutButton(place: ShownPlace) {
  live decision = calls.deciding_on(place.standing)
  live label = say(:take_out(words.captain(place.listing.captain_name, place.listing.boat_name)))

  <button
    class="ghost icon small"
    aria-label={@label}
    data-tip={@label}
    on.click={
      detail = translate("They'll lose their place, and start from the back when they join again.")
      if await dialog.confirm(
        @label,
        detail: detail,
        accept: translate("Take out"),
        is_destructive: true,
      ) {
        await Server.line.leave(@decision.seen)
      }
    }
  >
    <Icon name={icons.x}/>
  </button>
}
