// What a steward does about a party. None of it costs a captain their place.
part of dock

// Returns the party's number.
pub fn Dock.add_party(edit self, needs: Needs, now: Moment) -> Int {
  claim @line == old @line
  claim @parties == old @parties + [Party { number: result, needs, arrived: now }]

  @last_party += 1
  @parties.push(Party { number: @last_party, needs, arrived: now })
  @last_party
}

pub fn Dock.waiting_party(self, number: Int) -> read Party {
  @parties.first_where(party => party.number == number)
    else fail calls.invalid("That party is no longer waiting.")
}

// The party keeps its turn among the others, and is matched again from the front of the line.
pub fn Dock.change_needs(edit self, number: Int, needs: Needs) {
  claim @line == old @line

  index = @parties.find_where(party => party.number == number)
    else fail calls.invalid("That party is no longer waiting.")
  @parties[index] = Party { number, needs, arrived: @parties[index].arrived }
}

pub fn Dock.remove_party(edit self, number: Int) {
  claim @line == old @line
  claim if succeeds {
    @parties == (old @parties).filter(party => party.number != number)
  }

  _ = @waiting_party(number)
  @parties.retain(party => party.number != number)
}
