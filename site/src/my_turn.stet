// The top of a captain's board, which says where they stand and what they can do next.
import calls
import messages { translate }
import widgets/dialog
import ../../src/board { Board, ShownPlace }
import ../../src/dock { Standing }
import ../../src/line

table Say                 | text: Literal? {
  position(position: Int) | `{position, plural, =1 {You're first in line} other {You're number # in line}}`
  ahead(count: Int)       | `{count, plural, =0 {The next party that fits your boat is yours.} one {# boat is ahead of you.} other {# boats are ahead of you.}}`
}

Say is translated

// `standing` is none until the captain has listed their boat.
pub view MyTurn(standing: Standing?, board: Board) {
  <section id="my-turn" class="card my-turn" aria-label={translate("Your turn")} aria-live="polite">
    if standing is some(mine) {
      if board.line.first_where(place => place.standing.captain_id == mine.captain_id)
          is some(place) {
        <InLine place={place} key={place.turn}/>
      } else {
        <Ashore captain_id={mine.captain_id}/>
      }
    } else {
      <hgroup>
        <h2>{translate("Welcome to the dock")}</h2>
        <p>{translate("List your boat, and then you can join the line.")}</p>
      </hgroup>
      <a class="button primary" href="/boat">{translate("List my boat")}</a>
    }
  </section>
}

view Ashore(captain_id: Str) {
  <hgroup>
    <h2>{translate("You aren't in the line")}</h2>
    <p>{translate("Join when you're at the dock and ready to sail.")}</p>
  </hgroup>
  <button class="primary" on.click={await Server.line.join(captain_id)}>
    {translate("Join the line")}
  </button>
}

view InLine(place: ShownPlace) {
  live decision = calls.deciding_on(place.standing)

  <hgroup>
    <h2>{say(:position(place.position))}</h2>
    <p>{say(:ahead(place.position - 1))}</p>
  </hgroup>
  <button
    on.click={
      question = translate("Leave the line?")
      detail = translate("You'll lose your place, and start from the back when you join again.")
      if await dialog.confirm(
        question,
        detail: detail,
        accept: translate("Leave"),
        is_destructive: true,
      ) {
        await Server.line.leave(@decision.seen)
      }
    }
  >
    {translate("Leave the line")}
  </button>
}
