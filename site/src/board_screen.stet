// The first screen, which everyone can see.
import messages { translate }
import ../../src/account
import ./layout { Shell }

view BoardScreen() at "/" in Shell {
  live me = await Server.account.me()

  <h1>{translate("Next Felucca in Line")}</h1>
  if @me is some(me) and not me.is_let_in {
    <p class="alert warning">
      {translate("You've joined. Ask a steward at the dock to let you in.")}
    </p>
  }
}
