// Accept and Decline, for the captain who holds an offer or a steward who answers for them.
import calls
import icons { Icon }
import locale
import messages { translate }
import widgets/dialog
import ../../src/board { ShownOffer }
import ../../src/line
import ./taps
import ./words

table Say                  | text: Literal? {
  accepts(name: Text)      | `{name} accepts`
  declines(name: Text)     | `{name} declines`
  does_accept(name: Text)  | `Does {name} accept?`
  does_decline(name: Text) | `Does {name} decline?`
}

Say is translated

// Declining can't be undone, so it asks first, and so does answering for someone else. The offer
// may pass to another captain while the question is open, so `seen` is taken before it's asked.
pub view AnswerButtons(offer: ShownOffer, is_mine: Bool) {
  live decision = calls.deciding_on(offer.standing)
  live name = words.captain(offer.captain_name, offer.boat_name)

  // A captain's own Accept asks nothing, so it waits out a double tap that may have brought it.
  var came_with_tap = taps.is_recent
  live is_too_soon = is_mine and (@came_with_tap or taps.may_have_uncovered)

  task wait_out_double_tap {
    run while is_mine
    restart on offer.standing, locale.language()  // Arabic puts it on the other side.

    @came_with_tap = taps.is_recent
    await sleep(taps.double_tap_time)
    @came_with_tap = false
  }

  fn accept() {
    seen = @decision.seen
    if is_mine or await dialog.confirm(say(:does_accept(@name)), accept: translate("Yes, accept")) {
      await Server.line.accept(seen)
    }
  }

  fn decline() {
    seen = @decision.seen
    (question, detail) = if is_mine {
      (translate("Decline this party?"), translate("You'll go to the back of the line."))
    } else {
      (say(:does_decline(@name)), translate("They'll go to the back of the line."))
    }

    yes = translate("Yes, decline")
    if await dialog.confirm(question, detail: detail, accept: yes, is_destructive: true) {
      await Server.line.decline(seen)
    }
  }

  <div class="answers">
    <button
      class={if is_mine { "primary" } else { "small" }}
      aria-label={if not is_mine { say(:accepts(@name)) }}
      disabled={@is_too_soon}
      on.click={await accept()}
    >
      <Icon name={icons.check}/>
      {if is_mine { translate("Accept") } else { translate("Accepts") }}
    </button>
    <button
      class.small={not is_mine}
      aria-label={if not is_mine { say(:declines(@name)) }}
      on.click={await decline()}
    >
      {if is_mine { translate("Decline") } else { translate("Declines") }}
    </button>
  </div>
}
