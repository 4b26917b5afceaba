import server/access_test { Customer }
import server/scenarios { anonymous }
import server/two_worlds
import ./breaks
import ./helpers {
  Exit, asking, demonstrate_writes, depart, invited, joined, monday, own_promise, seated, signed_in,
  trio, watched_promise,
}
import ./main { play }
import ./people
import ./promising
import ./circle
import ./goals
import ./waiting
import ./check_ins

// This fails if a user can see or change what's another's, or use what's only for organizers. It
// finds each export by itself. What the app is meant to share is listed here.
test "each route keeps users apart" with scenarios {
  set_time_limit(5m)
  access_test.run(play_with_bystanders, set_up_users, [
    :shared("/_calls/account/join"),
    :shared("/_calls/reset/*"),
    :shared_reply("/_calls/circle/members"),
  ])
}

// The test above lets a `:shared` route send anything. This one plays a scene twice, changing only
// a secret, and fails if any route then sends an outsider something different.
test "only organizers can tell what a member's email address is" with scenarios {
  set_time_limit(5m)
  two_worlds.run(play, worlds => {
    demonstrate_writes()
    (admin, (bo, _)) = (signed_in("admin"), invited("bo"))
    _ = worlds.secretly_either(
      owner: admin,
      outsiders: [bo, anonymous()],
      () => admin.post_call(Server.people.invite("Ann", "ann@example.com", :member)),
      () => admin.post_call(Server.people.invite("Ann", "amy@example.com", :member)),
    )
  })
}

// Neighbors are meant to know of each other, so the test's two users have to sit apart. Two
// check-ins in a ring of four leave two opposite links as the quietest, and they're admitted there.
fn play_with_bystanders(scene: fn()) {
  play(() => {
    ((ann, bo, cy), di) = (trio(), seated("Di"))
    for member in [ann, copy bo, copy cy, di] {
      member.send(Server.promising.make(monday(0), "Swim"))
    }

    for member in [bo, cy] {
      member.send(Server.check_ins.write_note(watched_promise(member), "Hi"))
    }

    scene()
  })
}

const only_for_organizers: List<Text> = [
  "/_calls/circle/remove",
  "/_calls/people/*",
  "/_calls/time_zone/*",
  "/_calls/waiting/admit",
  "/_calls/waiting/decline",
  "/_calls/waiting/list",
]

// List what a lower role may use after `except`, so that a route that's added later is refused too.
const only_for_admins = """
  /_calls/people/* except /_calls/people/list /_calls/people/invite /_calls/people/withdraw
  /_calls/people/set_disabled
  """

// This is called for each of two users, on one server. If the test can't make an export work, it
// prints a line to add here, and a release waits for that.
fn set_up_users(name: Str) -> Customer {
  (user, signed_out, admin) = (seated(name), joined("old-{name}"), signed_in("admin"))
  expect signed_out.post("/_calls/sign_out", "").status() == 204
  ((clerk, _), (leaver, leaver_id)) =
    (invited("clerk-{name}", :organizer), invited("left-{name}", :organizer))
  user.send(Server.promising.make(monday(0), "{name} will walk"))
  _ = user.send(
    Server.promising.reword(monday(0), calls.Edit.of("{name} will walk", "{name} will jog"))
  )
  user.send(Server.promising.withdraw(own_promise(user)))
  user.send(Server.promising.make(monday(0), "{name} will run twice"))
  _ = user.send(Server.goals.set(calls.Edit.of("", "{name}'s marathon")))
  user.send(Server.breaks.start(monday(1)))
  _ = user.send(Server.breaks.change_date(calls.Edit.of(monday(1), monday(2))))
  user.send(Server.breaks.come_back())
  newcomer = asking("new-{name}").client
  newcomer.send(Server.waiting.take_back())
  user.send(Server.check_ins.mark(watched_promise(user), :kept, none))
  Customer {
    people: [user, newcomer],
    staff: [copy admin, copy clerk],  // secrecy.tests checks that they can't read promises.
    staff_only: only_for_organizers,
    refused: [(signed_out, "/_calls/account/me"), (clerk, only_for_admins)],
    leavers: [(leaver, admin.new_call(Server.people.set_disabled(leaver_id, true)))],
  }
}

// Makes the call as a new member who has taken that exit, and returns its refusal, or "" if it's
// carried out.
fn refusal_for(move: Move, exit: Exit, is_waiting: Bool = false) -> Text {
  name = "{move.name}-{exit.name}-{is_waiting}"
  user = seated(name)
  depart(name, exit)
  if is_waiting { user.send(Server.waiting.ask("")) }
  reply = match move {
    :ask => user.post_call(Server.waiting.ask(""))
    :take_back => user.post_call(Server.waiting.take_back())
    :leave => user.post_call(Server.circle.leave())
    :start_break => user.post_call(Server.breaks.start(monday(1)))
    :change_break => user.post_call(Server.breaks.come_back())
    :make_promise => user.post_call(Server.promising.make(monday(0), "Run"))
  }

  if reply.status() == 200 { "" } else { "{reply.text_at("kind")}: {reply.text_at("message")}" }
}

test "each move is refused to just those whose standing rules it out" with scenarios {
  in_ring = "invalid: You're already in the ring."
  admitted = "invalid: You've already been admitted. You can leave from the ring's page."
  gone = "invalid: You're no longer in the ring."
  not_away = "invalid: You're no longer on a break."
  (move, if_out, if_present, if_away) = each<(Move, Str, Str, Str)>(
    (:ask, "", in_ring, in_ring),
    (:take_back, "", admitted, admitted),
    (:leave, gone, "", ""),
    (:start_break, gone, "", "invalid: You're already on a break."),
    (:change_break, not_away, not_away, ""),
    (
      :make_promise,
      "forbidden: You need to be in the ring to do that.",
      "",
      "forbidden: You can't do that while you're on a break.",
    ),
  )

  play(() => {
    expect refusal_for(move, :leaves) == if_out
    expect refusal_for(move, :leaves, is_waiting: true) == if_out
    expect refusal_for(move, :stays) == if_present
    expect refusal_for(move, :takes_break) == if_away
  })
}
