// Every captain who has a boat listed. Stewards add, correct and remove them here.
import calls
import fields
import icons { Icon }
import messages { translate }
import extra/data_table { DataTable }
import widgets/dialog
import widgets/menus
import ../../src/fleet { ListedCaptain }
import ./layout { Shell }
import ./listing_forms { ListingEditor, NewListingForm }
import ./words
import ../../src/account
import ../../src/line

table Say             | text: Literal? {
  line_up(name: Text) | `Put {name} in the line`
  manage(boat: Text)  | `Manage {boat}`
  remove(boat: Text)  | `Remove {boat} from the fleet?`
}

Say is translated

// The table sorts and searches by the words that it shows.
data FleetRow {
  name: Text,
  boat: Text,
  seats: Int,
  languages: Text,
  trips: Text,
  whereabouts: Text,
  captain: ListedCaptain,
}

FleetRow is fields.Fields

view FleetScreen() at "/fleet" in Shell {
  live captains = await Server.fleet.list()
  live me = await Server.account.me()
  live is_steward = @me?.is_steward else false
  live rows = @captains.map(row_for)
  live shown_columns = columns(@is_steward)
  live table = data_table.table(@rows, row => row.captain.id, @shown_columns, default_sort: "name")
  var is_adding = false
  var edited_id = ""

  <title>{translate("Fleet")}</title>
  <header>
    <hgroup>
      <h1>{translate("Fleet")}</h1>
      <p>{translate("Parties are matched with what each captain has listed.")}</p>
    </hgroup>
    if @is_steward {
      <button class="primary" on.click={@is_adding = true}>{translate("Add a captain")}</button>
    }
  </header>
  <DataTable
    table={@table}
    label={translate("Fleet")}
    empty={translate("No boats are listed yet.")}
  >
    view cell(row, field) {
      match field {
        "whereabouts" => <span
          class="status"
          class.success={row.captain.whereabouts is :in_line(_) | :away(_, _) | :offered(_)}
        >
          {row.whereabouts}
        </span>
        "actions" => if row.captain.whereabouts is :ashore {
          <CaptainActions captain={row.captain} on.change={@edited_id = row.captain.id}/>
        }
        else => "{@table.cell_text(row, field)}"
      }
    }
  </DataTable>
  if @is_adding { <AddDialog on.close={@is_adding = false}/> }
  if @captains.first_where(captain => captain.id == @edited_id) is some(captain) {
    <EditDialog captain={captain} on.close={@edited_id = ""}/>
  }
}

fn row_for(captain: ListedCaptain) -> FleetRow {
  listing = captain.listing
  FleetRow {
    name: listing.captain_name,
    boat: listing.boat_name,
    seats: listing.seats,
    languages: words.languages(listing.languages),
    trips: words.trips(listing.trips),
    whereabouts: words.whereabouts(captain.whereabouts),
    captain,
  }
}

fn columns(is_steward: Bool) -> List<data_table.Column> {
  var all: List<data_table.Column> = [
    data_table.column("name", translate("Captain")),
    data_table.column("boat", translate("Boat")),
    data_table.column("seats", translate("Seats")),
    data_table.column("languages", translate("Languages"), sortable: false, cell_class: "wrap"),
    data_table.column("trips", translate("Trips"), sortable: false, cell_class: "wrap"),
    data_table.column("whereabouts", translate("Now"), filter: true),
  ]
  if is_steward {
    all.push(data_table.actions_column(translate("Actions"), width: 170))
  }

  all
}

view CaptainActions(captain: ListedCaptain, on.change) {
  live decision = calls.deciding_on(captain)
  live boat = captain.listing.boat_name

  action remove() {
    skip if running

    question = say(:remove(@boat))
    if await dialog.confirm(question, accept: translate("Remove"), is_destructive: true) {
      await Server.fleet.remove(@decision.seen)
    }
  }

  <div class="row-actions">
    <button
      class="small"
      aria-label={say(:line_up(words.captain(captain.listing.captain_name, @boat)))}
      on.click={await Server.line.join(captain.id)}
    >
      {translate("Put in line")}
    </button>
    <menus.Menu class="ghost icon small" aria-label={say(:manage(@boat))}>
      view label() { <Icon name={icons.ellipsis}/> }
      <menus.MenuItem on.click={on.change()}>{translate("Edit the listing")}</menus.MenuItem>
      <menus.MenuItem on.click={remove()}>{translate("Remove from the fleet")}</menus.MenuItem>
    </menus.Menu>
  </div>
}

view AddDialog(on.close) {
  <dialog.Dialog class="wide-form" aria-label={translate("Add a captain")} on.close={on.close()}>
    <hgroup>
      <h2>{translate("Add a captain")}</h2>
      <p>{translate("This is for a captain who has no phone. Stewards will act for them.")}</p>
    </hgroup>
    <NewListingForm
      on.add={
        _ = await Server.fleet.add(value)
        on.close()
      }
    >
      <button type="button" on.click={on.close()}>{translate("Cancel")}</button>
    </NewListingForm>
  </dialog.Dialog>
}

view EditDialog(captain: ListedCaptain, on.close) {
  <dialog.Dialog class="wide-form" aria-label={translate("Edit the listing")} on.close={on.close()}>
    <h2>{translate("Edit the listing")}</h2>
    <ListingEditor captain={captain} on.save={on.close()}>
      <button type="button" on.click={on.close()}>{translate("Cancel")}</button>
    </ListingEditor>
  </dialog.Dialog>
}
