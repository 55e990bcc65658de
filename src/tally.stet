// Adding up a day of the logbook, so that captains can see how the work was shared.
import fields
import ./events { Event, Named }

// `skipped` counts parties, and not offers, since one party may be offered several times.
pub data Tally {
  captain_id: Text,
  name: Text,
  trips: Int = 0,
  passengers: Int = 0,
  skipped: Int = 0,
  declined: Int = 0,
}

pub Tally is fields.Fields

// `left_without_boat` includes the parties whose trips were called off.
pub data DayTotals {
  parties: Int,
  trips: Int,
  passengers: Int,
  left_without_boat: Int,
  captains: List<Tally>,
}

// A trip counts on the day that it was accepted, unless its party is among `called_off`.
pub fn add_up(events: [Event], called_off: [Int]) -> DayTotals {
  var tallies = Map<Text, Tally>(), skips = Set<(Text, Int)>()
  for event in events {
    if event is :listed(_, _) | :unlisted(_) { continue }  // They needn't have come to the dock.
    if event.captain() is some(captain) { _ = tally_of(edit tallies, captain) }
    match event {
      :accepted(captain, party, people) if not called_off.has(party) => {
        edit tally = tally_of(edit tallies, captain)
        tally.trips += 1
        tally.passengers += people
      }
      :declined(captain, _) => tally_of(edit tallies, captain).declined += 1
      :offered(_, party, _, skipped) => for skip in skipped {
        if not skips.add((skip.captain_id, party)) { continue }
        tally_of(edit tallies, Named { id: skip.captain_id, name: skip.captain_name }).skipped += 1
      }
      else => {}
    }
  }

  captains = tallies.values()
  DayTotals {
    parties: events.count(event => event is :arrived(_, _)),
    trips: captains.sum(tally => tally.trips),
    passengers: captains.sum(tally => tally.passengers),
    left_without_boat: events.count(event => event is :party_left(_) | :called_off(_, _)),
    captains,
  }
}

fn tally_of(edit tallies: Map<Text, Tally>, captain: Named) -> edit Tally {
  tallies.get_or_insert(captain.id, Tally { captain_id: captain.id, name: captain.name })
}
