// The board, which anyone may read.
import server/backend { User }
import ./captains { Listing }
import ./dock { Dock, Standing }
import ./state { State }

// `position` is 1 at the front.
pub data ShownPlace {
  key turn: Int,
  position: Int,
  standing: Standing,
  listing: Listing,
  since: Moment,
}

pub data Board { line: List<ShownPlace> }

export query show(_: User?, db: State) -> Board by anyone { Board { line: shown_line(db.dock) } }

fn shown_line(dock: Dock) -> List<ShownPlace> {
  var line = List<ShownPlace>()
  for index, place in dock.line {
    line.push(ShownPlace {
      turn: place.turn,
      position: index + 1,
      standing: dock.standing_of(place.captain.id),
      listing: place.captain.listing,
      since: place.since,
    })
  }

  line
}
