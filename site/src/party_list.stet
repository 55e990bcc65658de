// The parties that are waiting, each with the captain who is being asked and those who were
// skipped.
import icons { Icon }
import locale
import messages { translate }
import widgets/dialog
import widgets/menus
import widgets/relative_time { RelativeTime }
import ../../src/board { ShownGroup, ShownOffer, ShownParty }
import ../../src/parties { PartyDetails }
import ./answer_buttons { StewardAnswers }
import ./party_forms { EditPartyDialog, NewPartyDialog }
import ./party_parts { GuestsLine, NeedsLine, SkipList }
import ./passengers { Passengers }
import ./words

table Say                    | text: Literal? {
  manage(number: Int)        | `Manage party {number}`
  has_left(number: Int)      | `Has party {number} left?`
  declined_by(names: Text)   | `Declined by {names}, who went to the back.`
  offered_to(name: Text)     | `Offered to {name}`
  rest_waiting(people: Text) | `Waiting for a free boat that fits: {people}`
}

Say is translated

pub view PartyList(parties: List<ShownParty>, is_steward: Bool) {
  var is_adding = false

  <section id="parties" class="panel">
    <header>
      <h2>{translate("Parties waiting")} <span class="count">"{parties.size}"</span></h2>
      if is_steward {
        <button class="primary" on.click={@is_adding = true}>
          <Icon name={icons.plus}/>
          {translate("New party")}
        </button>
      }
    </header>
    if parties.is_empty() {
      <p class="empty">{translate("Nobody is waiting for a boat.")}</p>
    }
    for party in parties { <PartyCard party={party} is_steward={is_steward}/> }
    if @is_adding { <NewPartyDialog on.close={@is_adding = false}/> }
  </section>
}

view PartyCard(party: ShownParty, is_steward: Bool) {
  <article class="card party">
    <header>
      <h3>{Passengers.all_of(party.number, party.needs).title()}</h3>
      <RelativeTime class="muted" at={party.arrived} is_past={true}/>
      if is_steward { <PartyMenu party={party}/> }
    </header>
    <NeedsLine needs={party.needs}/>
    <GuestsLine guests={party.guests}/>
    if party.group is some(group) {
      <GroupShares party={party} group={group} is_steward={is_steward}/>
    } else if party.offer is some(offer) {
      <OfferBand offer={offer} is_steward={is_steward}/>
      <SkipList title={translate("Skipped, and keeping their place")} skipped={party.skipped}/>
    } else {
      <p class="band waiting">
        <Icon name={icons.hourglass}/>
        {translate("Waiting for a free boat that fits")}
      </p>
      <SkipList title={translate("Why not these captains")} skipped={party.skipped}/>
    }
    if not party.declined_by.is_empty() {
      names = party.declined_by.map(captain => words.captain(captain.name, captain.boat_name))
      <p class="declined"><words.WithNames text={say(:declined_by(locale.list(names)))}/></p>
    }
  </article>
}

view OfferBand(offer: ShownOffer, is_steward: Bool) {
  <div class="band offer">
    <Icon name={icons.sailboat}/>
    <div class="details">
      <strong>{say(:offered_to(offer.captain_name))}</strong>
      <small>
        <bdi>{offer.boat_name}</bdi> " · " <RelativeTime at={offer.made} is_past={true}/>
      </small>
    </div>
    if is_steward { <StewardAnswers offer={offer}/> }
  </div>
}

view GroupShares(party: ShownParty, group: ShownGroup, is_steward: Bool) {
  <dl class="headcounts">
    <div><dt>{translate("Sailed")}</dt><dd>"{group.sailed}"</dd></div>
    <div><dt>{translate("Offered")}</dt><dd>"{group.offered}"</dd></div>
    <div><dt>{translate("Waiting")}</dt><dd>"{group.waiting}"</dd></div>
    <div><dt>{translate("Have left")}</dt><dd>"{group.left}"</dd></div>
  </dl>
  <ul class="boatloads">
    for offer in group.boatloads key offer.standing.captain_id {
      <BoatloadRow offer={offer} is_steward={is_steward}/>
    }
  </ul>
  <SkipList title={translate("Skipped, and keeping their place")} skipped={party.skipped}/>
  if group.waiting > 0 {
    <p class="band waiting">
      <Icon name={icons.hourglass}/>
      {say(:rest_waiting(words.people(group.waiting)))}
    </p>

    // A line that's just above isn't repeated.
    unable = group.unable.filter(skip => not party.skipped.has(skip))
    <SkipList title={translate("Why not these captains")} skipped={unable}/>
  }
}

view BoatloadRow(offer: ShownOffer, is_steward: Bool) {
  <li class="band offer">
    <strong><words.WithNames text={words.captain(offer.captain_name, offer.boat_name)}/></strong>
    <small>
      <b>{words.people(offer.people)}</b> " · " <RelativeTime at={offer.made} is_past={true}/>
    </small>
    if is_steward { <StewardAnswers offer={offer}/> }
  </li>
}

view PartyMenu(party: ShownParty) {
  var is_editing = false

  action remove() {
    skip if running

    if await dialog.confirm(
      say(:has_left(party.number)),
      detail: Passengers.all_of(party.number, party.needs).removal_detail(),
      accept: translate("Remove"),
      is_destructive: true,
    ) {
      await Server.parties.remove(party.number)
    }
  }

  <menus.Menu class="ghost icon small" aria-label={say(:manage(party.number))}>
    view label() { <Icon name={icons.ellipsis}/> }
    <menus.MenuItem on.click={@is_editing = true}>
      {translate("Correct the details")}
    </menus.MenuItem>
    if not party.declined_by.is_empty() {
      <menus.MenuItem on.click={await Server.parties.ask_again(party.number)}>
        {translate("Ask those who declined again")}
      </menus.MenuItem>
    }
    <menus.MenuItem on.click={remove()}>{translate("The party has left")}</menus.MenuItem>
  </menus.Menu>
  if @is_editing and party.guests is some(guests) {
    <EditPartyDialog
      number={party.number}
      details={PartyDetails { guests, needs: party.needs }}
      on.close={@is_editing = false}
    />
  }
}
