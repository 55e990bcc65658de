// Every captain who has a boat listed.
import ../../src/fleet
import ./layout { Shell }

view FleetScreen() at "/fleet" in Shell {
  live captains = await Server.fleet.list()

  <h1>"The fleet"</h1>
  if @captains.is_empty() { <p class="empty">"No boats are listed yet."</p> }
  <ul class="list">
    for captain in @captains key captain.id { <li>{captain.listing.boat_name}</li> }
  </ul>
}
