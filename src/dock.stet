// The line of captains. Only the methods here can change it, and each has to keep the claims below
// its type.
import calls
import server/store
import ./captains { Captain }

// `turn` is like a number from a ticket machine. No two places ever have the same one, so a screen
// that's out of date can't act on a captain's later place by mistake.
pub data Place { captain: Captain, turn: Int, since: Moment }

pub type Whereabouts = ashore | in_line(turn: Int)
pub data Standing { captain_id: Text, whereabouts: Whereabouts }

pub type Dock { pub readonly line: List<Place> = [], last_turn: Int = 0 }
  // Nobody has two places, and the line is in the order that its turns were given out.
  // allow(slow-guard): it's only tested as the server starts, on one dock's boats.
  claim every i in 0..@line.size {
    every j in 0..i {
      @line[j].captain.id != @line[i].captain.id and @line[j].turn < @line[i].turn
    }
  }
  claim every place in @line { place.turn <= @last_turn }

pub Dock is store.Row

pub fn Dock.new() -> Dock { Dock {} }

pub fn Dock.standing_of(self, captain_id: Str) -> Standing {
  place = @line.first_where(it => it.captain.id == captain_id)
  Standing {
    captain_id,
    whereabouts: if place is some(found) { :in_line(found.turn) } else { :ashore },
  }
}

pub fn Dock.is_in_line(self, captain_id: Str) -> Bool {
  @line.any(place => place.captain.id == captain_id)
}

pub fn Dock.join(edit self, captain: Captain, now: Moment) {
  claim fails == old @is_in_line(captain.id)
  claim if succeeds {
    @line == old @line + [Place { captain, turn: @last_turn, since: now }]
  }

  if @is_in_line(captain.id) { fail calls.invalid("That boat is already in the line.") }
  @last_turn += 1
  @line.push(Place { captain, turn: @last_turn, since: now })
}

// Everyone else stays in their order.
pub fn Dock.leave(edit self, captain_id: Str) {
  claim @line == (old @line).filter(place => place.captain.id != captain_id)

  @line.retain(place => place.captain.id != captain_id)
}
