// What a steward does about a party. None of it costs a captain their place.
part of dock

// Returns the party's number.
pub fn Dock.add_party(edit self, needs: Needs, now: Moment) -> Int {
  claim @line == old @line and @voyages == old @voyages
  claim succeeds == needs.is_valid()
  claim if succeeds {
    @parties == old @parties + [Party { number: result, needs, arrived: now }]
  }

  needs.check()
  @last_party += 1
  @parties.push(Party { number: @last_party, needs, arrived: now })
  @last_party
}

fn Dock.index_of_party(self, number: Int) -> Int {
  @parties.find_where(party => party.number == number)
    else fail calls.invalid("That party is no longer waiting.")
}

pub fn Dock.waiting_party(self, number: Int) -> read Party { @parties[@index_of_party(number)] }

// The party keeps its turn among the others, and those on the dock are matched again from the front
// of the line.
pub fn Dock.change_needs(edit self, number: Int, needs: Needs) {
  claim succeeds
    == (needs.is_valid() and any was in old @parties {
      gone = was.sailed + was.left
      was.number == number
        and (gone == 0 or needs.group is not none)
        and needs.people - gone >= needs.smallest_boatload()
    })

  claim @line == old @line and @voyages == old @voyages
  claim @parties.size == old @parties.size and every i, was in old @parties {
    @parties[i]
      == if succeeds and was.number == number {
        Party { ..was, needs, offers: [], declined_by: [] }
      } else {
        was
      }
  }

  index = @index_of_party(number)
  needs.check()
  corrected = Party { ..@parties[index], needs, offers: [], declined_by: [] }
  if needs.group is none and corrected.on_dock() < needs.people {
    fail calls.invalid(
      "A boatload has been accepted, so this has to stay a group.",
      field: "needs.group",
    )
  }

  if corrected.on_dock() < needs.smallest_boatload() {
    fail calls.invalid(
      "That leaves less than the smallest boatload on the dock. Count those who have sailed or left too.",
      field: "needs.people",
    )
  }

  @parties[index] = corrected
}

// Lets the captains who declined the party be offered it again. They stay where they now are.
pub fn Dock.ask_again(edit self, number: Int) {
  claim succeeds == (old @parties).any(party => party.number == number)
  claim @line == old @line and @voyages == old @voyages
  claim @parties.size == old @parties.size and every i, was in old @parties {
    @parties[i] == if was.number == number { Party { ..was, declined_by: [] } } else { was }
  }

  index = @index_of_party(number)
  @parties[index].declined_by = []
}

pub fn Dock.remove_party(edit self, number: Int) {
  claim succeeds == (old @parties).any(party => party.number == number)
  claim @line == old @line and @voyages == old @voyages
  claim if succeeds {
    @parties == (old @parties).filter(party => party.number != number)
  }

  _ = @index_of_party(number)
  @parties.retain(party => party.number != number)
}
