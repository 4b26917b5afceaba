import server/access_test { Customer }
import server/scenarios { anonymous }
import server/two_worlds
import ./breaks
import ./helpers {
  asking, demonstrate_writes, invited, joined, monday, own_promise, seated, signed_in, trio,
  watched_promise,
}
import ./main { play }
import ./people
import ./promising
import ./goals
import ./waiting
import ./check_ins

// This fails if a user can see or change what's another's, or use what's only for organizers. It
// finds each export by itself. What the app is meant to share is listed here.
test "each route keeps users apart" with scenarios {
  set_time_limit(5m)
  access_test.run(play_with_bystanders, set_up_users, [
    :shared("/_calls/account/join"),
    :shared("/_calls/reset/*"),
    :shared_reply("/_calls/circle/members"),
  ])
}

// The test above lets a `:shared` route send anything. This one plays a scene twice, changing only
// a secret, and fails if any route then sends an outsider something different.
test "only organizers can tell what a member's email address is" with scenarios {
  set_time_limit(5m)
  two_worlds.run(play, worlds => {
    demonstrate_writes()
    (admin, (bo, _)) = (signed_in("admin"), invited("bo"))
    _ = worlds.secretly_either(
      owner: admin,
      outsiders: [bo, anonymous()],
      () => admin.post_call(Server.people.invite("Ann", "ann@example.com", :member)),
      () => admin.post_call(Server.people.invite("Ann", "amy@example.com", :member)),
    )
  })
}

// Neighbors are meant to know of each other, so the test's two users have to sit apart. Two
// check-ins in a ring of four leave two opposite links as the quietest, and they're admitted there.
fn play_with_bystanders(scene: fn()) {
  play(() => {
    ((ann, bo, cy), di) = (trio(), seated("Di"))
    for member in [ann, copy bo, copy cy, di] {
      member.send(Server.promising.make(monday(0), "Swim"))
    }

    for member in [bo, cy] {
      member.send(Server.check_ins.write_note(watched_promise(member), "Hi"))
    }

    scene()
  })
}

const only_for_organizers: List<Text> = [
  "/_calls/circle/remove",
  "/_calls/people/*",
  "/_calls/time_zone/*",
  "/_calls/waiting/admit",
  "/_calls/waiting/decline",
  "/_calls/waiting/list",
]

// List what a lower role may use after `except`, so that a route that's added later is refused too.
const only_for_admins = """
  /_calls/people/* except /_calls/people/list /_calls/people/invite /_calls/people/withdraw
  /_calls/people/set_disabled
  """

// This is called for each of two users, on one server. If the test can't make an export work, it
// prints a line to add here, and a release waits for that.
fn set_up_users(name: Str) -> Customer {
  (user, signed_out, admin) = (seated(name), joined("old-{name}"), signed_in("admin"))
  expect signed_out.post("/_calls/sign_out", "").status() == 204
  ((clerk, _), (leaver, leaver_id)) =
    (invited("clerk-{name}", :organizer), invited("left-{name}", :organizer))
  user.send(Server.promising.make(monday(0), "{name} will walk"))
  _ = user.send(
    Server.promising.reword(monday(0), calls.Edit.of("{name} will walk", "{name} will jog"))
  )
  user.send(Server.promising.withdraw(own_promise(user)))
  user.send(Server.promising.make(monday(0), "{name} will run twice"))
  _ = user.send(Server.goals.set(calls.Edit.of("", "{name}'s marathon")))
  user.send(Server.breaks.start(monday(1)))
  _ = user.send(Server.breaks.change_date(calls.Edit.of(monday(1), monday(2))))
  user.send(Server.breaks.come_back())
  newcomer = asking("new-{name}").client
  newcomer.send(Server.waiting.take_back())
  user.send(Server.check_ins.mark(watched_promise(user), :kept, none))
  Customer {
    people: [user, newcomer],
    staff: [copy admin, copy clerk],  // secrecy.tests checks that they can't read promises.
    staff_only: only_for_organizers,
    refused: [(signed_out, "/_calls/account/me"), (clerk, only_for_admins)],
    leavers: [(leaver, admin.new_call(Server.people.set_disabled(leaver_id, true)))],
  }
}
