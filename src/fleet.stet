// The fleet: every captain who has a boat listed.
import server/backend { User }
import ./captains { Listing }
import ./state { State }

pub data ListedCaptain { key id: Text, listing: Listing }

export query list(_: User, db: State) -> List<ListedCaptain> {
  db.captains.all()
    .values()
    .map(captain => ListedCaptain { id: captain.id, listing: captain.listing })
}
