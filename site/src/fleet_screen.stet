// Every captain who has a boat listed.
import ../../src/fleet
import ./layout { Layout }

view FleetScreen() at "/" in Layout {
  live captains = await Server.fleet.list()

  <header>
    <h1>"The fleet"</h1>
    <button on.click={Server.sign_out("/")}>"Sign out"</button>
  </header>
  if @captains.is_empty() { <p class="empty">"No boats are listed yet."</p> }
  <ul class="list">
    for captain in @captains key captain.id { <li>{captain.listing.boat_name}</li> }
  </ul>
}
