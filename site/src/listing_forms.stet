// The forms for a boat's listing, which captains and stewards share.
import editing { Draft }
import messages { translate }
import widgets/toasts
import ../../src/captains { Language, Listing, Trip }
import ../../src/fleet { ListedCaptain }
import ./layout { Field }
import ./words

// `children` is any buttons to put beside Save.
pub view NewListingForm(on.add: Listing, children: view()) {
  var draft = Draft<Listing>.blank()

  <form edits={edit @draft} key={1} on.submit={await on.add(form)}>
    <ListingFields listing={edit @draft}/>
    <footer>
      <button class="primary">{translate("List the boat")}</button>
      children()
    </footer>
  </form>
}

pub view ListingEditor(captain: ListedCaptain, on.save, children: view()) {
  var draft = Draft.of(captain.listing)
  live is_locked = captain.whereabouts is not :ashore

  <form
    edits={edit @draft}
    key={captain.id}
    on.submit={
      await Server.fleet.update(captain.id, form)
      toasts.show(translate("The listing is saved."), kind: :success)
      on.save()
    }
  >
    if @is_locked {
      <p class="alert warning">
        {translate("A boat's listing can't change while it's in the line or on a trip.")}
      </p>
    }
    <fieldset class="bare" disabled={@is_locked}><ListingFields listing={edit @draft}/></fieldset>
    <footer>
      <button class="primary" disabled={@is_locked}>{translate("Save")}</button>
      children()
    </footer>
  </form>
}

view ListingFields(edit listing: Draft<Listing>) {
  <div class="field-row">
    <Field label={translate("Captain's name")} value={edit @listing.captain_name} required/>
    <Field label={translate("Boat's name")} value={edit @listing.boat_name} required/>
    <Field
      label={translate("Passenger limit")}
      inputmode="numeric"
      value={edit @listing.seats}
      required
    />
  </div>
  <fieldset class="choices">
    <legend>{translate("Languages")}</legend>
    for language in Language.all {
      <label>
        <input type="checkbox" value={language} checked={edit @listing.languages}/>
        {words.language(language)}
      </label>
    }
  </fieldset>
  <fieldset class="choices">
    <legend>{translate("Trips")}</legend>
    for trip in Trip.all {
      <label>
        <input type="checkbox" value={trip} checked={edit @listing.trips}/>
        {words.trip(trip)}
      </label>
    }
  </fieldset>
}
