// The fleet: every captain who has a boat listed.
import server/backend { User }
import ./access
import ./captains { Listing }
import ./state { State }

pub data ListedCaptain { key id: Text, listing: Listing }

export query list(user: User, db: State) -> List<ListedCaptain> {
  access.check_let_in(user)
  db.captains.all()
    .values()
    .map(captain => ListedCaptain { id: captain.id, listing: captain.listing })
}
