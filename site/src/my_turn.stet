// The top of a captain's board, which says where they stand and what they can do next.
import calls
import messages { translate }
import widgets/dialog
import ../../src/board { Board, ShownOffer, ShownParty, ShownPlace, ShownVoyage }
import ../../src/line
import ./answer_buttons { CaptainAnswers }
import ./line_list { AwayMark }
import ./party_parts { GuestsLine, LoadLine }
import ./passengers { Passengers }

table Say                   | text: Literal? {
  position(position: Int)   | `{position, plural, =1 {You're first in line} other {You're number # in line}}`
  kept_place(position: Int) | `You're still number {position} in line, but nobody is offered to you until you return.`
  ahead(count: Int)         | `{count, plural, =0 {The next party that fits your boat is yours.} one {# boat is ahead of you.} other {# boats are ahead of you.}}`
}

Say is translated

// `captain_id` is none until they have listed their boat. The rest all comes from the board, so
// that a button always acts on what's shown beside it.
pub view MyTurn(captain_id: Text?, board: Board) {
  <section id="my-turn" class="card my-turn" aria-label={translate("Your turn")} aria-live="polite">
    id = captain_id else ""
    if captain_id is none {
      <NoBoat/>
    } else if offer_to(board, id) is some((party, offer)) {
      <Offered party={party} offer={offer}/>
    } else if board.voyages.first_where(it => it.standing.captain_id == id) is some(voyage) {
      <Sailing voyage={voyage}/>
    } else if board.line.first_where(it => it.standing.captain_id == id) is some(place) {
      if place.away_since is some(since) {
        <Away place={place} since={since}/>
      } else {
        <InLine place={place} key={place.turn}/>
      }
    } else {
      <Ashore captain_id={id}/>
    }
  </section>
}

fn offer_to(board: Board, captain_id: Str) -> (ShownParty, ShownOffer)? {
  for party in board.parties {
    if party.offer is some(offer) and offer.standing.captain_id == captain_id {
      return (party, offer)
    }

    group = party.group else continue
    offer = group.boatloads.first_where(it => it.standing.captain_id == captain_id) else continue
    return (party, offer)
  }

  none
}

view NoBoat() {
  <hgroup>
    <h2>{translate("Welcome to the dock")}</h2>
    <p>{translate("List your boat, and then you can join the line.")}</p>
  </hgroup>
  <a class="button primary" href="/boat">{translate("List my boat")}</a>
}

view Ashore(captain_id: Str) {
  <hgroup>
    <h2>{translate("You aren't in the line")}</h2>
    <p>{translate("Join when you're at the dock and ready to sail.")}</p>
  </hgroup>
  <button class="primary" on.click={await Server.line.join(captain_id)}>
    {translate("Join the line")}
  </button>
}

view InLine(place: ShownPlace) {
  live decision = calls.deciding_on(place.standing)

  <hgroup>
    <h2>{say(:position(place.position))}</h2>
    <p>{say(:ahead(place.position - 1))}</p>
    <SkipsLink place={place}/>
  </hgroup>
  <div class="answers">
    <button on.click={await Server.line.step_away(@decision.seen)}>{translate("Step away")}</button>
    <LeaveButton place={place}/>
  </div>
}

view Away(place: ShownPlace, since: Moment) {
  live decision = calls.deciding_on(place.standing)

  <div class="details my-absence">
    <h2>{translate("Parties are passing you by")}</h2>
    <AwayMark since={since}/>
    <p>{say(:kept_place(place.position))}</p>
    <SkipsLink place={place}/>
  </div>
  <div class="answers">
    <button class="primary" on.click={await Server.line.return_to_place(@decision.seen)}>
      {translate("I'm here")}
    </button>
    <LeaveButton place={place}/>
  </div>
}

view SkipsLink(place: ShownPlace) {
  <p>
    <a href="/logbook?captain={place.standing.captain_id}">{translate("Was I skipped today?")}</a>
  </p>
}

view LeaveButton(place: ShownPlace) {
  live decision = calls.deciding_on(place.standing)

  <button
    on.click={
      question = translate("Leave the line?")
      detail = translate("You'll lose your place, and start from the back when you join again.")
      if await dialog.confirm(
        question,
        detail: detail,
        accept: translate("Leave"),
        is_destructive: true,
      ) {
        await Server.line.leave(@decision.seen)
      }
    }
  >
    {translate("Leave the line")}
  </button>
}

view Offered(party: ShownParty, offer: ShownOffer) {
  <div class="details my-offer">
    <h2>{Passengers.some_of(party.number, party.needs, offer.people).your_turn()}</h2>
    <LoadLine needs={party.needs} people={offer.people}/>
    <GuestsLine guests={party.guests}/>
  </div>
  <CaptainAnswers offer={offer}/>
}

view Sailing(voyage: ShownVoyage) {
  live decision = calls.deciding_on(voyage.standing)

  // These buttons appear where Accept and Decline were, so a double tap mustn't end the trip.
  fn is_really_back() -> Bool {
    await dialog.confirm(
      translate("Are you back from the trip?"),
      accept: translate("Yes, I'm back"),
    )
  }

  <div class="details">
    <h2>{Passengers.some_of(voyage.party, voyage.needs, voyage.people).your_trip()}</h2>
    <LoadLine needs={voyage.needs} people={voyage.people}/>
    <GuestsLine guests={voyage.guests}/>
  </div>
  <div class="answers">
    <button
      class="primary"
      on.click={if await is_really_back() { await Server.line.come_back(@decision.seen) }}
    >
      {translate("I'm back: rejoin the line")}
    </button>
    <button on.click={if await is_really_back() { await Server.line.leave(@decision.seen) }}>
      {translate("Back, and done for now")}
    </button>
  </div>
}
