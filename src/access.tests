import server/access_test { Customer }
import server/scenarios { anonymous }
import server/two_worlds
import ./account { joined, signed_in }
import ./everyday { agree_on, complain, everything, id_of, let_in, reply }
import ./main { play }
import ./register
import ./removal
import ./people
import ./residents
import ./sample_letters { send_letter }

// This fails if a user can see or change what's another's, or use what's only for stewards. It
// finds each export by itself.
test "each route keeps users apart" with scenarios {
  set_time_limit(5m)
  access_test.run(play, set_up_users, [
    :shared("/_calls/account/join"),
    :shared("/_calls/reset/*"),
    :shared("/_calls/board/list"),
    :shared("/_calls/deadlines/read"),
    :shared("/_calls/desk/open"),
    :shared("/_calls/letters/*"),
    :shared("/_calls/removal/mine"),
    :shared("/_calls/support/*"),
    :shared("/_calls/tower/*"),
    :shared("/_calls/threads/read"),
    :shared("/_calls/writing/*"),
  ])
}

// The test above lets a `:shared` route send anything. This one plays a scene twice, changing only
// a secret, and fails if any route then sends an outsider something different.
test "only a steward can tell anything about someone else's account" with scenarios {
  set_time_limit(5m)
  two_worlds.run(play, worlds => {
    (steward, bo, _) = (signed_in("admin"), joined("bo"), joined("ann"))
    ann_id = id_of(steward, "ann")
    _ = worlds.secretly(
      owner: steward,
      outsiders: [bo, anonymous()],
      () => steward.post_call(Server.people.set_role(ann_id, :steward)),
    )
  }, except: signing_in)
}

// The test would send the steward's own password here, from the scene, and so be no outsider.
pub const signing_in: [Str] = ["POST /_calls/account/sign_in"]

// This is called for each of two users, on one server.
fn set_up_users(name: Str) -> Customer {
  steward = signed_in("admin")
  agree_on(steward, 3)
  neighbors = ["", "old-", "left-", "up-"].map(prefix => {
    steward.send(Server.register.add("{prefix}{name}", 1, "A"))
    let_in(steward, "{prefix}{name}", "{prefix}{name}")
  })

  [user, signed_out, leaver, _] = neighbors else never
  number = complain(user, everything, name)
  for writer in [copy user, copy leaver] { reply(writer, number, everything) }
  user.send(Server.removal.withdraw(number, 1))
  _ = send_letter(steward, [number])
  newcomer = joined("new-{name}")
  newcomer.send(Server.residents.ask(name))
  expect signed_out.post("/_calls/sign_out", "").status() == 204
  blocking = Server.people.set_blocked(id_of(steward, "left-{name}"), true)
  Customer {
    people: [user, copy newcomer],
    staff: [copy steward],
    staff_only: [
      "/_calls/people/* /_calls/register/* /_calls/stewarding/* /_calls/letter_writing/*",
      "/_calls/removal/take_down /_calls/duplicates/*",
      "/_calls/residents/* except /_calls/residents/ask",
    ],
    refused: [
      (signed_out, "/_calls/account/me"),
      (newcomer, "/_calls/* except {open_to_newcomers}"),
    ],
    leavers: [(leaver, steward.new_call(blocking))],
  }
}

// Any route that's added later is tested as closed to them. The last three are the library's.
const open_to_newcomers = """
  /_calls/account/* /_calls/reset/* /_calls/residents/ask
  /_calls/sign_out /_calls/live /_calls/session
  """
