import server/access_test { Customer }
import server/scenarios { anonymous }
import server/two_worlds
import ./account { signed_in }
import ./main { play }
import ./people { invited }
import ./farm { new_farm }
import ./losses
import ./follow_ups

// Everyone at the farm shares one book, so this tests the roles. It finds each export by itself.
test "a seller can't use the owner's routes, and someone who has left can't use any"
    with scenarios {
  set_time_limit(5m)
  access_test.run(play, set_up_people, [:shared("/*")])
}

// This plays a scene twice, changing only a secret, and fails if any route then sends an outsider
// something different.
test "only the owner can tell what a seller's email address is" with scenarios {
  set_time_limit(5m)
  two_worlds.run(play, worlds => {
    farm = new_farm()
    (buyer, id) = farm.followed_up("Bistro")
    owner = copy farm.owner
    _ = worlds.secretly_either(
      owner: owner,
      outsiders: [copy farm.marek, anonymous()],
      () => owner.post_call(Server.people.invite("Ann", "ann@example.com", :seller)),
      () => owner.post_call(Server.people.invite("Ann", "amy@example.com", :seller)),
    )

    // The test can't make up a pair of ids for these by itself.
    for outsider in [copy farm.marek, anonymous()] {
      _ = outsider.post_call(Server.follow_ups.hand_over(buyer, id, farm.marek_id))
      _ = outsider.post_call(Server.follow_ups.call_off(buyer, id))
      _ = outsider.post_call(Server.losses.reopen(buyer, id))
    }
  })
}

test "other sellers can't tell why a buyer was lost" with scenarios {
  set_time_limit(5m)
  two_worlds.run(play, worlds => {
    farm = new_farm()
    (buyer, id) = farm.followed_up("Bistro")
    _ = worlds.secretly_either(
      owner: farm.ania,
      outsiders: [copy farm.marek, anonymous()],
      () => farm.ania.post_call(Server.losses.mark_lost(buyer, id, :price, "Too dear")),
      () => farm.ania.post_call(Server.losses.mark_lost(buyer, id, :delivery, "Marek was late")),
    )
  })
}

const only_for_owners: List<Text> = [
  "/_calls/people/*",
  "/_calls/follow_ups/*",
  "/_calls/deleting/*",
  "/_calls/farm_calendar/set_weekly",
  "/_calls/farm_calendar/add_closure",
  "/_calls/farm_calendar/remove_closure",
  "/_calls/importing/*",
  "/_calls/losses/reopen",
  "/_calls/results/*",
]

// This lists what's allowed after `except`, so that a route that's added later is refused too.
const not_for_visitors = """
  /_calls/* except /_calls/account/sign_in /_calls/reset/* /_calls/session /_calls/sign_out
  """

// This is called twice, on one server.
fn set_up_people(name: Str) -> Customer {
  (owner, (seller, _)) = (signed_in("owner"), invited(name))
  (signed_out, _) = invited("old-{name}")
  expect signed_out.post("/_calls/sign_out", "").status() == 204
  (leaver, leaver_id) = invited("left-{name}", :owner)
  owner.send(Server.people.set_disabled(leaver_id, true))
  Customer {
    people: [seller],
    staff: [owner],
    staff_only: only_for_owners,
    refused: [(signed_out, not_for_visitors), (leaver, not_for_visitors)],
  }
}
