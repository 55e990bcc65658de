// What a steward does about a party. None of it costs a captain their place.
part of dock

// Returns the party's number.
pub fn Dock.add_party(edit self, needs: Needs, now: Moment) -> Int {
  claim @line == old @line
  claim @parties == old @parties + [Party { number: result, needs, arrived: now }]

  @last_party += 1
  @parties.push(Party { number: @last_party, needs, arrived: now })
  @last_party
}
