// A captain's own listing.
import messages { translate }
import router
import ../../src/fleet
import ./layout { Shell }
import ./listing_forms { ListingEditor, NewListingForm }

view BoatScreen() at "/boat" in Shell {
  live mine = await Server.fleet.mine()

  <title>{translate("My boat")}</title>
  <hgroup>
    <h1>{translate("My boat")}</h1>
    <p>{translate("You'll only be offered parties that fit what you list here.")}</p>
  </hgroup>
  <div class="card wide-form">
    if @mine is some(captain) {
      <ListingEditor captain={captain} on.save={router.push("/")}/>
    } else {
      <NewListingForm
        on.add={
          await Server.fleet.add_mine(value)
          router.push("/")
        }
      />
    }
  </div>
}
