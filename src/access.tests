import server/access_test { Customer }
import server/scenarios { anonymous }
import server/two_worlds
import ./account { joined, signed_in }
import ./main { play }
import ./people { id_of }

// This fails if a user can see or change what's another's, or use what's only for stewards. It
// finds each export by itself.
test "each route keeps users apart" with scenarios {
  set_time_limit(5m)
  access_test.run(play, set_up_users, [
    :shared("/_calls/account/join"),
    :shared("/_calls/reset/*"),
    :shared("/_calls/tower/*"),
  ])
}

// The test above lets a `:shared` route send anything. This one plays a scene twice, changing only
// a secret, and fails if any route then sends an outsider something different.
test "only a steward can tell anything about someone else's account" with scenarios {
  set_time_limit(5m)
  two_worlds.run(play, worlds => {
    (steward, bo, _) = (signed_in("admin"), joined("bo"), joined("ann"))
    ann_id = id_of(steward, "ann")
    _ = worlds.secretly(
      owner: steward,
      outsiders: [bo, anonymous()],
      () => steward.post_call(Server.people.set_role(ann_id, :steward)),
    )
  })
}

// This is called for each of two users, on one server.
fn set_up_users(name: Str) -> Customer {
  (user, signed_out, steward) = (joined(name), joined("old-{name}"), signed_in("admin"))
  expect signed_out.post("/_calls/sign_out", "").status() == 204
  leaver = joined("left-{name}")
  blocking = Server.people.set_blocked(id_of(steward, "left-{name}"), true)
  Customer {
    people: [user],
    staff: [copy steward],
    staff_only: [
      "/_calls/people/* /_calls/register/*",
      "/_calls/residents/* except /_calls/residents/ask",
    ],
    refused: [(signed_out, "/_calls/account/me")],
    leavers: [(leaver, steward.new_call(blocking))],
  }
}
