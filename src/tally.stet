// Adding up a day of the logbook, so that captains can see how the work was shared.
import fields
import ./events { Event, Named }

// The names are those in the day's first entry that counts the captain. `skipped` counts parties,
// and not offers, since one party may be offered several times.
pub data Tally {
  captain_id: Text,
  name: Text,
  boat_name: Text?,
  trips: Int = 0,
  passengers: Int = 0,
  skipped: Int = 0,
  declined: Int = 0,
}

pub Tally is fields.Fields

// `left_without_boat` includes the parties whose trips were called off, and counts a group once.
pub data DayTotals {
  parties: Int,
  trips: Int,
  passengers: Int,
  left_without_boat: Int,
  captains: List<Tally>,
}

// This is given a day's events one at a time, since they may not all fit in memory.
pub type Counter {
  tallies: Map<Text, Tally> = Map(),
  skips: Set<(Text, Int)> = Set(),
  parties: Int = 0,
  left_without_boat: Set<Int> = Set(),
}

pub fn Counter.new() -> Counter { Counter {} }

// A trip counts on the day that it was accepted, unless it was called off. `trip_was_called_off` is
// about the trip that this event began, which for a group is one boatload.
pub fn Counter.add(edit self, event: Event, trip_was_called_off: Bool) {
  if event is :listed(_, _) | :unlisted(_) { return }  // They needn't have come to the dock.
  if event.captain() is some(captain) { _ = @tally_of(captain) }
  match event {
    :arrived(_, _) => @parties += 1
    :party_left(party) | :called_off(_, party) => _ = @left_without_boat.add(party)
    :accepted(captain, _, people) if not trip_was_called_off => {
      edit tally = @tally_of(captain)
      tally.trips += 1
      tally.passengers += people
    }
    :declined(captain, _) => @tally_of(captain).declined += 1
    :offered(_, party, _, skipped) => for skip in skipped {
      if not @skips.add((skip.captain_id, party)) { continue }
      captain = Named { id: skip.captain_id, name: skip.captain_name, boat_name: skip.boat_name }
      @tally_of(captain).skipped += 1
    }
    else => {}
  }
}

pub fn Counter.totals(self) -> DayTotals {
  captains = @tallies.values()
  DayTotals {
    parties: @parties,
    trips: captains.sum(tally => tally.trips),
    passengers: captains.sum(tally => tally.passengers),
    left_without_boat: @left_without_boat.size,
    captains,
  }
}

fn Counter.tally_of(edit self, captain: Named) -> edit Tally {
  first = Tally { captain_id: captain.id, name: captain.name, boat_name: captain.boat_name }
  @tallies.get_or_insert(captain.id, first)
}
