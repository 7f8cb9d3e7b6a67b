import server/access_test { Customer }
import server/scenarios { anonymous, TestClient }
import server/two_worlds
import ./account { joined, signed_in }
import ./helpers/players { gathered, lays, pecks, releases, started }
import ./lobby
import ./main { play }
import ./people { invited }
import ./playing

// This fails if a user can see or change what's another's, or use what's only for staff. It finds
// each export by itself, so only what's meant to be shared is listed here.
test "each route keeps users apart" with scenarios {
  set_time_limit(5m)
  access_test.run(play, set_up_users, [
    :shared("/_calls/account/join"),
    :shared("/_calls/reset/*"),

    // A game's code is its invitation.
    :shared_input("/_calls/games/one", "code"),
    :shared_input("/_calls/lobby/join", "code"),
  ])
}

// The test above lets a `:shared` route send anything. The next two play a scene twice, changing
// only a secret, and fail if any route then sends an outsider something different. Tunes have
// proofs of that instead, in secrecy.stet.
test "only staff can tell what a member's email address is" with scenarios {
  set_time_limit(5m)
  two_worlds.run(play, worlds => {
    (admin, (bo, _)) = (signed_in("admin"), invited("bo"))
    _ = worlds.secretly_either(
      owner: admin,
      outsiders: [bo, anonymous()],
      () => admin.post_call(Server.people.invite("Ann", "ann@example.com", :member)),
      () => admin.post_call(Server.people.invite("Ann", "amy@example.com", :member)),
    )
    try_each_move(admin, bo)
  })
}

test "only a game's players can tell what's played in it" with scenarios {
  set_time_limit(5m)
  two_worlds.run(play, worlds => {
    (ann, bo, cy, admin) = (joined("ann"), joined("bo"), invited("cy").0, signed_in("admin"))
    code = started([ann, bo])
    _ = worlds.secretly_either(
      owner: bo,
      outsiders: [cy, admin],
      () => ann.post_call(Server.playing.lay(code, 0, 1, :c)),
      () => ann.post_call(Server.playing.resign(code)),
    )
    try_each_move(admin, cy)
  })
}

// List what a lower role may use after `except`, so that a route that's added later is refused too.
const only_for_admins = """
  /_calls/people/* except /_calls/people/list /_calls/people/invite /_calls/people/withdraw
  /_calls/people/set_disabled
  """

// This is called for each of two users, on one server. If the test can't make an export work, it
// prints a line to add here, and a release waits for that.
fn set_up_users(name: Str) -> Customer {
  (user, signed_out, admin) = (joined(name), joined("old-{name}"), signed_in("admin"))
  expect signed_out.post("/_calls/sign_out", "").status() == 204
  ((clerk, _), (leaver, leaver_id)) =
    (invited("clerk-{name}", :staff), invited("left-{name}", :staff))
  friend = joined("friend-{name}")
  try_each_move(user, friend)
  Customer {
    people: [user, friend],
    staff: [copy admin, copy clerk],  // They may see every user's data.
    staff_only: ["/_calls/people/*"],
    refused: [(signed_out, "/_calls/account/my_name"), (clerk, only_for_admins)],
    leavers: [(leaver, admin.new_call(Server.people.set_disabled(leaver_id, true)))],
  }
}

// The tests above can't make up these calls by themselves.
fn try_each_move(host: TestClient, friend: TestClient) {
  friend.send(Server.lobby.leave(gathered([host, friend])))
  code = started([host, friend])
  lays(host, code, 1, :c)
  lays(friend, code, 2, :d)
  releases(host, code)
  releases(friend, code)
  with_woodpecker = started([host, friend], has_woodpecker: true)
  lays(host, with_woodpecker, 1, :c)
  lays(friend, with_woodpecker, 2, :d)
  pecks(host, with_woodpecker, 2, :e)
  pecks(friend, with_woodpecker, 1, :g)
  ended = started([host, friend])
  host.send(Server.playing.resign(ended))
  _ = friend.send(Server.lobby.rematch(ended))
}
