// Accept and Decline, for the captain who holds an offer or a steward who answers for them.
import calls
import icons { Icon }
import messages { translate }
import widgets/dialog
import ../../src/board { ShownOffer }
import ../../src/line

table Say                  | text: Literal? {
  accepts(name: Text)      | `{name} accepts`
  declines(name: Text)     | `{name} declines`
  does_decline(name: Text) | `Does {name} decline?`
}

Say is translated

// Declining can't be undone, so it asks first.
pub view AnswerButtons(offer: ShownOffer, is_mine: Bool) {
  live decision = calls.deciding_on(offer.standing)
  live name = offer.captain_name

  action decline() {
    skip if running

    (question, detail) = if is_mine {
      (translate("Decline this party?"), translate("You'll go to the back of the line."))
    } else {
      (say(:does_decline(@name)), translate("They'll go to the back of the line."))
    }

    accept = translate("Yes, decline")
    if await dialog.confirm(question, detail: detail, accept: accept, is_destructive: true) {
      await Server.line.decline(@decision.seen)
    }
  }

  <div class="answers">
    <button
      class={if is_mine { "primary" } else { "small" }}
      aria-label={if not is_mine { say(:accepts(@name)) }}
      on.click={await Server.line.accept(@decision.seen)}
    >
      <Icon name={icons.check}/>
      {if is_mine { translate("Accept") } else { translate("Accepts") }}
    </button>
    <button
      class.small={not is_mine}
      aria-label={if not is_mine { say(:declines(@name)) }}
      on.click={decline()}
    >
      {if is_mine { translate("Decline") } else { translate("Declines") }}
    </button>
  </div>
}
