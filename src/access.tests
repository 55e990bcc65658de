import calls { Edit }
import server/access_test { Customer }
import server/scenarios { anonymous }
import server/two_worlds
import ./captains { Trip }
import ./fleet
import ./helpers { group_of, invited, joined, lined_up, listing_for, party_of, signed_in, standing }
import ./line
import ./main { play }
import ./parties { PartyDetails }
import ./people

// This fails if a user can see or change what's another's, or use what's only for staff. It finds
// each export by itself. What's meant to be shared is listed here.
test "each route keeps users apart" with scenarios {
  set_time_limit(5m)
  access_test.run(play, set_up_users, [
    :shared("/_calls/account/join"),
    :shared("/_calls/account/check_session"),  // It sends nothing.
    :shared("/_calls/reset/*"),
    :shared("/_calls/board/show"),
    :shared("/_calls/fleet/list"),
    :shared("/_calls/logbook/*"),
  ])
}

// The test above lets a `:shared` route send anything. This one plays a scene twice, changing only
// a secret, and fails if any route then sends an outsider something different.
test "only stewards can tell what a member's email address is" with scenarios {
  set_time_limit(5m)
  two_worlds.run(play, worlds => {
    (admin, (bo, _)) = (signed_in("admin"), invited("bo"))
    _ = worlds.secretly_either(
      owner: admin,
      outsiders: [bo, anonymous()],
      () => admin.post_call(Server.people.invite("Ann", "ann@example.com", :captain)),
      () => admin.post_call(Server.people.invite("Ann", "amy@example.com", :captain)),
    )
  })
}

test "a party's name and note reach no captain who wasn't offered it, and no visitor"
    with scenarios {
  set_time_limit(5m)
  two_worlds.run(play, worlds => {
    (_, (nour, _)) = (lined_up(listing_for("Omar")), lined_up(listing_for("Nour")))
    (admin, newcomer) = (signed_in("admin"), joined("mal"))
    other = PartyDetails { ..party_of(2), guests: Guests { name: "Tanaka", note: "At the Basma" } }
    _ = worlds.secretly_either(
      owner: admin,
      outsiders: [nour, newcomer, anonymous()],
      () => admin.post_call(Server.parties.add(party_of(2))),
      () => admin.post_call(Server.parties.add(other)),
    )

    // A refusal mustn't say whether a guess at the name was right.
    guess = Server.parties.update(1, Edit.of(party_of(2), party_of(3)))
    for outsider in [nour, newcomer, anonymous()] { _ = outsider.post_call(guess) }
  })
}

test "a corrected name doesn't reach a captain who has declined the party" with scenarios {
  set_time_limit(5m)
  two_worlds.run(play, worlds => {
    ((omar, _), (nour, _)) = (lined_up(listing_for("Omar")), lined_up(listing_for("Nour")))
    admin = signed_in("admin")
    number = admin.send(Server.parties.add(party_of(2)))
    omar.send(Server.line.decline(standing(omar)))
    named =
      ["Tanaka", "Okafor"].map(name => PartyDetails { ..party_of(2), guests: Guests { name } })
    _ = worlds.secretly_either(
      owner: admin,
      outsiders: [omar, anonymous()],
      () => admin.post_call(Server.parties.update(number, Edit.of(party_of(2), named[0]))),
      () => admin.post_call(Server.parties.update(number, Edit.of(party_of(2), named[1]))),
    )

    nour.send(Server.line.accept(standing(nour)))
  })
}

// List what a lower role may use after `except`, so that a route that's added later is refused too.
const only_for_admins = """
  /_calls/people/* except /_calls/people/list /_calls/people/invite /_calls/people/withdraw
  /_calls/people/set_disabled /_calls/people/let_in /_calls/people/roles_to_give
  """

const only_for_those_let_in = "/_calls/* except /_calls/account/* /_calls/board/show /_calls/line/my_standing /_calls/reset/* /_calls/session /_calls/sign_out"

// This is called for each of two users, on one server. If the test can't make an export work, it
// prints a line to add here, and a release waits for that.
fn set_up_users(name: Str) -> Customer {
  (signed_out, admin) = (invited("old-{name}").0, signed_in("admin"))
  expect signed_out.post("/_calls/sign_out", "").status() == 204
  ((clerk, _), (leaver, leaver_id)) =
    (invited("clerk-{name}", :steward), invited("left-{name}", :steward))
  newcomer = joined("new-{name}")

  // No party wants this trip, so there's no offer to answer before stepping away.
  idle = listing_for(name, trips: [:sehel])
  (user, user_id) = lined_up(idle)
  user.send(Server.line.step_away(standing(user)))
  user.send(Server.line.return_to_place(standing(user)))
  user.send(Server.line.leave(standing(user)))
  _ = user.send(Server.fleet.update(user_id, Edit.of(idle, listing_for(name))))
  user.send(Server.line.join(user_id))
  for _ in 0..3 { _ = clerk.send(Server.parties.add(party_of(2))) }
  user.send(Server.line.decline(standing(user)))
  user.send(Server.line.accept(standing(user)))
  user.send(Server.line.come_back(standing(user)))
  user.send(Server.line.leave(standing(user)))
  number = clerk.send(Server.parties.add(party_of(50)))
  _ = clerk.send(Server.parties.update(number, Edit.of(party_of(50), party_of(60, [:french]))))
  var details = party_of(60, [:french])
  for trip in Trip.all {
    edited = party_of(60, [:french], trip: trip)
    details = clerk.send(Server.parties.update(number, Edit.of(details, edited)))
  }

  _ = clerk.send(Server.parties.update(number, Edit.of(details, group_of(120, smallest: 50))))
  _ = clerk.send(Server.parties.update(number, Edit.of(group_of(120, smallest: 50), details)))
  clerk.send(Server.parties.remove(clerk.send(Server.parties.add(group_of(120, smallest: 50)))))

  Customer {
    people: [user],
    staff: [copy admin, copy clerk],  // They may see every user's data.
    staff_only: [
      "/_calls/people/*", "/_calls/parties/*", "/_calls/line/call_off", "/_calls/fleet/add",
      "/_calls/fleet/remove",
    ],
    refused: [
      (newcomer, only_for_those_let_in),
      (signed_out, "/_calls/fleet/*"),
      (clerk, only_for_admins),
    ],
    leavers: [(leaver, admin.new_call(Server.people.set_disabled(leaver_id, true)))],
  }
}
