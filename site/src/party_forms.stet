// The dialogs in which a steward enters a party, and corrects one.
import editing { Draft }
import messages { translate }
import widgets/dialog
import widgets/toasts
import ../../src/captains { Language, Trip }
import ../../src/fit { Needs }
import ../../src/parties { ForecastBoatload, PartyDetails }
import ./layout { Field }
import ./words

table Say                            | text: Literal? {
  added(number: Int)                 | `Party {number} is on the board.`
  correct(number: Int)               | `Correct party {number}`
  would_wait(count: Int)             | `{count, plural, =0 {Nobody would wait.} one {# person would wait.} other {# people would wait.}}`
  forecast(name: Text, skipped: Int) | `{skipped, plural, =0 {{name} is first in line, and fits.} one {{name} is the first who fits, after # captain who is skipped.} other {{name} is the first who fits, after # captains who are skipped.}}`
}

Say is translated

pub view NewPartyDialog(on.close) {
  var draft = Draft<PartyDetails>.blank()

  <dialog.Dialog class="wide-form" aria-label={translate("New party")} on.close={on.close()}>
    <form
      edits={edit @draft}
      key={1}
      on.submit={
        number = await Server.parties.add(form)
        toasts.show(say(:added(number)), kind: :success)
        on.close()
      }
    >
      <h2>{translate("New party")}</h2>
      <PartyFields party={edit @draft}/>
      <div class="forecast" role="status">
        if @draft.needs.value() is some(needs) { <Forecast needs={needs}/> }
      </div>
      <footer>
        <button class="primary">{translate("Find a boat")}</button>
        <button type="button" on.click={on.close()}>{translate("Cancel")}</button>
      </footer>
    </form>
  </dialog.Dialog>
}

pub view EditPartyDialog(number: Int, details: PartyDetails, on.close) {
  var draft = Draft.of(details)

  <dialog.Dialog class="wide-form" aria-label={say(:correct(number))} on.close={on.close()}>
    <form
      edits={edit @draft}
      key={number}
      on.submit={
        await Server.parties.update(number, form)
        on.close()
      }
    >
      <hgroup>
        <h2>{say(:correct(number))}</h2>
        <p>
          {translate("If their needs change, they're matched again from the front of the line.")}
        </p>
        if details.needs.group is not none {
          <p>{translate("A group's size includes those who have sailed or left.")}</p>
        }
      </hgroup>
      <PartyFields party={edit @draft}/>
      <footer>
        <button class="primary">{translate("Save")}</button>
        <button type="button" on.click={on.close()}>{translate("Cancel")}</button>
      </footer>
    </form>
  </dialog.Dialog>
}

view PartyFields(edit party: Draft<PartyDetails>) {
  <div class="field-row">
    <Field
      label={translate("How many people")}
      inputmode="numeric"
      value={edit @party.needs.people}
      required
      autofocus
    />
    <Field label={translate("Name (optional)")} value={edit @party.guests.name} autocomplete="off"/>
  </div>
  <div class="field-row">
    <label>
      <input type="checkbox" checked={edit @party.needs.group}/>
      {translate("A group, which may be split among boats")}
    </label>
    if @party.needs.group.is_on() {
      <Field
        label={translate("Smallest boatload")}
        inputmode="numeric"
        value={edit @party.needs.group.smallest_boatload}
        required
      />
    }
  </div>
  <fieldset class="choices">
    <legend>{translate("Trip")}</legend>
    for trip in Trip.all {
      <label>
        <input type="radio" value={trip} checked={edit @party.needs.trip}/>
        {words.trip(trip)}
      </label>
    }
  </fieldset>
  <fieldset class="choices">
    <legend>{translate("The captain should speak one of these (optional)")}</legend>
    for language in Language.all {
      <label>
        <input type="checkbox" value={language} checked={edit @party.needs.languages}/>
        {words.language(language)}
      </label>
    }
  </fieldset>
  <div class="hinted">
    <Field label={translate("Note (optional)")} value={edit @party.guests.note} autocomplete="off"/>
    <small class="muted">
      {translate("Only stewards and the captain who is asked can see the name and the note.")}
    </small>
  </div>
}

view Forecast(needs: Needs) {
  live forecast = Server.parties.forecast(needs)

  if @forecast is some(some(found)) {
    if needs.group is not none {
      <GroupForecast boatloads={found.boatloads} waiting={found.waiting}/>
    } else if found.captain is some(captain) {
      name = words.captain(captain.name, captain.boat_name)
      <span class="status success">
        <span><words.WithNames text={say(:forecast(name, found.skipped))}/></span>
      </span>
    } else {
      <span class="status warning">
        {translate("No free boat fits just now, so they would wait.")}
      </span>
    }
  }
}

view GroupForecast(boatloads: List<ForecastBoatload>, waiting: Int) {
  <ul>
    for boatload in boatloads key boatload.captain.id {
      name = words.captain(boatload.captain.name, boatload.captain.boat_name)
      <li><words.WithNames text={name}/> ": " <b>{words.people(boatload.people)}</b></li>
    }
  </ul>
  <span class="status {if waiting == 0 { "success" } else { "warning" }}">
    {say(:would_wait(waiting))}
  </span>
}
