// The board, which everyone can see. Captains and stewards also do their work from it.
import messages { translate }
import ../../src/account
import ../../src/board
import ../../src/line
import ./layout { Shell }
import ./line_list { LineList }
import ./my_turn { MyTurn }
import ./party_list { PartyList }
import ./voyage_list { VoyageList }

view BoardScreen() at "/" in Shell {
  live me = await Server.account.me()
  live today = await Server.board.show()
  live standing = await Server.line.my_standing()
  live is_steward = @me?.is_steward else false

  <h1 class="sr-only">{translate("Board")}</h1>
  if @me is some(me) {
    if me.is_captain {
      <MyTurn captain_id={@standing?.captain_id} board={@today}/>
    } else if not me.is_let_in {
      <p class="alert warning">
        {translate("You've joined. Ask a steward at the dock to let you in.")}
      </p>
    }
  }
  <div class="board">
    <div class="traffic">
      <PartyList parties={@today.parties} is_steward={@is_steward}/>
      <VoyageList voyages={@today.voyages} is_steward={@is_steward}/>
    </div>
    <LineList line={@today.line} my_id={@me?.id else ""} is_steward={@is_steward}/>
  </div>
}
