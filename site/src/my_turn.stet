// The top of a captain's board, which says where they stand and what they can do next.
import calls
import messages { translate }
import widgets/dialog
import ../../src/board { Board, ShownParty, ShownPlace, ShownVoyage }
import ../../src/line
import ./answer_buttons { AnswerButtons }
import ./party_parts { GuestsLine, NeedsLine }

table Say                 | text: Literal? {
  offered(party: Int)     | `Your turn! Will you take party {party}?`
  sailing(party: Int)     | `You're out with party {party}`
  position(position: Int) | `{position, plural, =1 {You're first in line} other {You're number # in line}}`
  ahead(count: Int)       | `{count, plural, =0 {The next party that fits your boat is yours.} one {# boat is ahead of you.} other {# boats are ahead of you.}}`
}

Say is translated

// `captain_id` is none until they have listed their boat. The rest all comes from the board, so
// that a button always acts on what's shown beside it.
pub view MyTurn(captain_id: Text?, board: Board) {
  <section id="my-turn" class="card my-turn" aria-label={translate("Your turn")} aria-live="polite">
    id = captain_id else ""
    if captain_id is none {
      <NoBoat/>
    } else if board.parties.first_where(it => it.offer?.standing.captain_id == id) is some(party) {
      <Offered party={party}/>
    } else if board.voyages.first_where(it => it.standing.captain_id == id) is some(voyage) {
      <Sailing voyage={voyage}/>
    } else if board.line.first_where(it => it.standing.captain_id == id) is some(place) {
      <InLine place={place} key={place.turn}/>
    } else {
      <Ashore captain_id={id}/>
    }
  </section>
}

view NoBoat() {
  <hgroup>
    <h2>{translate("Welcome to the dock")}</h2>
    <p>{translate("List your boat, and then you can join the line.")}</p>
  </hgroup>
  <a class="button primary" href="/boat">{translate("List my boat")}</a>
}

view Ashore(captain_id: Str) {
  <hgroup>
    <h2>{translate("You aren't in the line")}</h2>
    <p>{translate("Join when you're at the dock and ready to sail.")}</p>
  </hgroup>
  <button class="primary" on.click={await Server.line.join(captain_id)}>
    {translate("Join the line")}
  </button>
}

view InLine(place: ShownPlace) {
  live decision = calls.deciding_on(place.standing)

  <hgroup>
    <h2>{say(:position(place.position))}</h2>
    <p>{say(:ahead(place.position - 1))}</p>
    <p>
      <a href="/logbook?captain={place.standing.captain_id}">{translate("Was I skipped today?")}</a>
    </p>
  </hgroup>
  <button
    on.click={
      question = translate("Leave the line?")
      detail = translate("You'll lose your place, and start from the back when you join again.")
      if await dialog.confirm(
        question,
        detail: detail,
        accept: translate("Leave"),
        is_destructive: true,
      ) {
        await Server.line.leave(@decision.seen)
      }
    }
  >
    {translate("Leave the line")}
  </button>
}

view Offered(party: ShownParty) {
  <div class="details my-offer">
    <h2>{say(:offered(party.number))}</h2>
    <NeedsLine needs={party.needs}/>
    <GuestsLine guests={party.guests}/>
  </div>
  if party.offer is some(offer) { <AnswerButtons offer={offer} is_mine={true}/> }
}

view Sailing(voyage: ShownVoyage) {
  live decision = calls.deciding_on(voyage.standing)

  // These buttons appear where Accept and Decline were, so a double tap mustn't end the trip.
  fn is_really_back() -> Bool {
    await dialog.confirm(
      translate("Are you back from the trip?"),
      accept: translate("Yes, I'm back"),
    )
  }

  <div class="details">
    <h2>{say(:sailing(voyage.party))}</h2>
    <NeedsLine needs={voyage.needs}/>
    <GuestsLine guests={voyage.guests}/>
  </div>
  <div class="answers">
    <button
      class="primary"
      on.click={if await is_really_back() { await Server.line.come_back(@decision.seen) }}
    >
      {translate("I'm back: rejoin the line")}
    </button>
    <button on.click={if await is_really_back() { await Server.line.leave(@decision.seen) }}>
      {translate("Back, and done for now")}
    </button>
  </div>
}
