// What a captain does. These are the only methods that change the line.
part of dock

pub fn Dock.join(edit self, captain: Captain, now: Moment) {
  claim fails == old @is_in_line(captain.id)
  claim if succeeds {
    @line == old @line + [Place { captain, turn: @last_turn, since: now }]
  }

  claim @parties == old @parties

  if @is_in_line(captain.id) { fail calls.invalid("That boat is already in the line.") }
  @last_turn += 1
  @line.push(Place { captain, turn: @last_turn, since: now })
}

// Everyone else stays in their order, and a party that the captain was offered waits again.
pub fn Dock.leave(edit self, captain_id: Str) {
  claim @line == (old @line).filter(place => place.captain.id != captain_id)

  @parties = @parties.map(party => party.taken_back_from(captain_id))
  @line.retain(place => place.captain.id != captain_id)
}

fn Party.taken_back_from(self, captain_id: Str) -> Party {
  if @is_offered_to(captain_id) { Party { ..self, offer: none } } else { self }
}
