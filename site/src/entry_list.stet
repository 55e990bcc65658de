// The logbook's entries, as sentences.
import icons { Icon }
import locale
import messages { translate }
import ../../share/aswan
import ../../src/events { Event, Named }
import ../../src/logbook { ShownEntry }
import ./line_list { ListingFacts }
import ./party_parts { NeedsLine, SkipList }
import ./passengers { Passengers }
import ./words

table Say                       | text: Literal? {
  joined(name: Text)            | `{name} joined the line`
  went_ashore(name: Text)       | `{name} went ashore`
  came_back(name: Text)         | `{name} came back, and rejoined at the end`
  stepped_away(name: Text)      | `{name} stepped away, and kept their place`
  returned_to_place(name: Text) | `{name} returned to their place`
  asked_again(party: Int)       | `Those who declined party {party} can be asked again`
  listed(name: Text)            | `The listing of {name} was saved`
  unlisted(name: Text)          | `{name} was removed from the fleet`
  entered_by(steward: Text)     | `Entered by {steward}`
}

Say is translated

pub view EntryList(entries: List<ShownEntry>) {
  if entries.is_empty() { <p class="empty">{translate("Nothing was logged.")}</p> }
  <ol class="entries">
    for entry in entries { <EntryRow entry={entry}/> }
  </ol>
}

view EntryRow(entry: ShownEntry) {
  <li>
    <time>{locale.moment_time(entry.at, zone: aswan.time_zone)}</time>
    <span class="mark {tone(entry.event)}"><Icon name={icon(entry.event)}/></span>
    <div class="details">
      <p class="names">
        <span class="sentence">
          <words.WithNames text={sentence(entry)}/>
        </span>
        if entry.steward is some(steward) {
          <small class="muted">{say(:entered_by(steward))}</small>
        }
      </p>
      match entry.event {
        :arrived(_, needs) | :needs_changed(_, needs) => <NeedsLine needs={needs}/>
        :offered(_, _, needs, skipped) => if not skipped.is_empty() {
          <NeedsLine needs={needs}/>
          <SkipList title={translate("Skipped for this party")} skipped={skipped}/>
        }
        :listed(_, listing) => <ListingFacts listing={listing}/>
        else => {}
      }
    </div>
  </li>
}

fn sentence(entry: ShownEntry) -> Text {
  of_group = entry.portion?.people
  match entry.event {
    :joined(captain) => say(:joined(named(captain)))
    :went_ashore(captain) => say(:went_ashore(named(captain)))
    :came_back(captain) => say(:came_back(named(captain)))
    :stepped_away(captain) => say(:stepped_away(named(captain)))
    :returned_to_place(captain) => say(:returned_to_place(named(captain)))
    :arrived(party, needs) => Passengers.all_of(party, needs).arrived()
    :needs_changed(party, needs) => Passengers.all_of(party, needs).needs_changed()
    :asked_again(party) => say(:asked_again(party))
    :party_left(party) => Passengers(party, of_group).left()
    :offered(captain, party, _, _) => Passengers(party, of_group).offered_to(named(captain))
    :accepted(captain, party, _) => Passengers(party, of_group).accepted_by(named(captain))
    :declined(captain, party) => Passengers(party, of_group).declined_by(named(captain))
    :called_off(captain, party) => Passengers(party, of_group).called_off(named(captain))
    :listed(captain, listing) => say(:listed(words.captain(captain.name, listing.boat_name)))
    :unlisted(captain) => say(:unlisted(named(captain)))
  }
}

fn named(captain: Named) -> Text { words.captain(captain.name, captain.boat_name) }

fn icon(event: Event) -> icons.Drawing {
  match event {
    :joined(_) | :came_back(_) => icons.anchor
    :went_ashore(_) | :party_left(_) | :unlisted(_) => icons.footprints
    :stepped_away(_) => icons.pause
    :returned_to_place(_) => icons.play
    :arrived(_, _) => icons.users
    :needs_changed(_, _) | :listed(_, _) => icons.pencil
    :asked_again(_) | :called_off(_, _) => icons.undo_2
    :offered(_, _, _, _) => icons.bell
    :accepted(_, _, _) => icons.sailboat
    :declined(_, _) => icons.x
  }
}

fn tone(event: Event) -> Literal {
  match event {
    :offered(_, _, _, _) => "mark-offer"
    :accepted(_, _, _) => "mark-sail"
    :declined(_, _) => "mark-decline"
    else => ""
  }
}
