// Accept and Decline, for the captain who holds an offer or a steward who answers for them.
// The offer may pass to another captain while a question is open, so `seen` is taken before it's
// asked.
import calls
import icons { Icon }
import messages { translate }
import widgets/dialog
import ../../src/board { ShownOffer }
import ../../src/line
import ./taps
import ./words

table Say                  | text: Literal? {
  accepts(name: Text)      | `{name} accepts`
  declines(name: Text)     | `{name} declines`
  does_accept(name: Text)  | `Does {name} accept?`
  does_decline(name: Text) | `Does {name} decline?`
}

Say is translated

// Accept asks nothing, so it waits out a double tap that may have brought it.
pub view CaptainAnswers(offer: ShownOffer) {
  live decision = calls.deciding_on(offer.standing)
  live double_tap = taps.wait_out_double_tap(offer.standing)

  fn decline() {
    seen = @decision.seen
    question = translate("Decline this party?")
    if await confirm_decline(question, translate("You'll go to the back of the line.")) {
      await Server.line.decline(seen)
    }
  }

  <div class="answers">
    <button
      class="primary"
      disabled={@double_tap.is_waiting}
      on.click={await Server.line.accept(@decision.seen)}
    >
      <Icon name={icons.check}/>
      {translate("Accept")}
    </button>
    <button on.click={await decline()}>{translate("Decline")}</button>
  </div>
}

// Answering for someone else asks first, so neither button has to wait.
pub view StewardAnswers(offer: ShownOffer) {
  live decision = calls.deciding_on(offer.standing)
  live name = words.captain(offer.captain_name, offer.boat_name)

  fn accept() {
    seen = @decision.seen
    if await dialog.confirm(say(:does_accept(@name)), accept: translate("Yes, accept")) {
      await Server.line.accept(seen)
    }
  }

  fn decline() {
    seen = @decision.seen
    question = say(:does_decline(@name))
    if await confirm_decline(question, translate("They'll go to the back of the line.")) {
      await Server.line.decline(seen)
    }
  }

  <div class="answers">
    <button class="small" aria-label={say(:accepts(@name))} on.click={await accept()}>
      <Icon name={icons.check}/>
      {translate("Accepts")}
    </button>
    <button class="small" aria-label={say(:declines(@name))} on.click={await decline()}>
      {translate("Declines")}
    </button>
  </div>
}

// Declining can't be undone, so it always asks first.
fn confirm_decline(question: Text, detail: Text) -> Bool {
  await dialog.confirm(
    question,
    detail: detail,
    accept: translate("Yes, decline"),
    is_destructive: true,
  )
}
