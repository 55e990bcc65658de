// The board, which everyone can see. Captains and stewards also do their work from it.
import messages { translate }
import ../../src/account
import ../../src/board
import ../../src/line
import ./layout { Shell }
import ./line_list { LineList }
import ./my_turn { MyTurn }
import ./party_list { PartyList }
import ./river { River }
import ./voyage_list { VoyageList }

view BoardScreen() at "/" in Shell {
  live me = await Server.account.me()
  live board = await Server.board.show()
  live standing = await Server.line.my_standing()
  live my_id = @me?.id else ""
  live is_steward = @me?.is_steward else false

  if @me is some(me) {
    if me.is_captain {
      <MyTurn captain_id={@standing?.captain_id} board={@board}/>
    } else if not me.is_let_in {
      <p class="alert warning">
        {translate("You've joined. Ask a steward at the dock to let you in.")}
      </p>
    }
  }
  <River line={@board.line} my_id={@my_id}/>
  <div class="board">
    <div class="traffic">
      <PartyList parties={@board.parties} is_steward={@is_steward}/>
      <VoyageList voyages={@board.voyages} is_steward={@is_steward}/>
    </div>
    <LineList line={@board.line} my_id={@my_id} is_steward={@is_steward}/>
  </div>
  <HowTurnsWork/>
}

view HowTurnsWork() {
  <section class="how" aria-label={translate("How turns work")}>
    <div>
      <h3>{translate("The first boat that fits is asked")}</h3>
      <p>{translate("It needs enough seats, the right trip and a language in common.")}</p>
    </div>
    <div>
      <h3>{translate("Skipped? You keep your place")}</h3>
      <p>{translate("Nobody loses a turn over a party that they couldn't have taken.")}</p>
    </div>
    <div>
      <h3>{translate("Decline or sail, and you go to the back")}</h3>
      <p>{translate("Captains rejoin at the end of the line when they come back.")}</p>
    </div>
  </section>
}
