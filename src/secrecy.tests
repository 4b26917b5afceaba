// Each test plays a scene twice, changing only a secret, and fails if any route then sends an
// outsider something different. That catches a leak through a count or a refusal too.
import calls { Edit, Seen }
import server/scenarios { Reply, TestClient, anonymous, wait }
import server/two_worlds
import ./cards { Subject }
import ./check_ins
import ./circle
import ./goals
import ./helpers {
  Exit, asking, demonstrate_writes, depart, from_utc_to, id_of, links, monday, own_promise, seated,
  signed_in, trio, trio_with_promise, watched_promise,
}
import ./main { play }
import ./promising
import ./reset
import ./waiting

with scenarios

// Has an outsider try the writes, having guessed a promise's author, week and words, and their
// goal.
fn try_guess(outsider: TestClient, author: Str) {
  id = id_of(signed_in("admin"), author)
  guess = Seen.of(Subject { author: id, monday: monday(0), words: "Run twice", report: none })
  expect outsider.send(Server.check_ins.write_note(guess, "Hi")) fails _
  expect outsider.send(Server.check_ins.mark(guess, :kept, none)) fails _
  expect outsider.send(Server.promising.withdraw(guess)) fails _
  expect outsider.send(Server.promising.report(guess, :missed)) fails _
  expect outsider.send(Server.promising.reword(monday(0), Edit.of("Run twice", "Rest"))) fails _
  expect outsider.send(Server.goals.set(Edit.of("A marathon", "A nap"))) fails _
  expect outsider.send(Server.reset.set_password("Run twice", "a-password")) fails _

  // Some outsiders may do these. Either way, both worlds have to give the same reply.
  _ = outsider.post_call(Server.goals.set(Edit.of("", "A nap")))
  _ = outsider.post_call(from_utc_to("Europe/London"))
  _ = outsider.post_call(Server.waiting.decline(id))
  _ = outsider.post_call(Server.waiting.take_back())
}

test "nobody but their watcher can tell that a member has a promise or a goal" {
  set_time_limit(5m)
  two_worlds.run(play, worlds => {
    demonstrate_writes()
    (ann, bo, cy) = trio()
    outsiders = [cy, signed_in("admin"), asking("Di").client, anonymous()]
    _ = worlds.secretly(owner: ann, outsiders: outsiders, () => {
      _ = bo.send(Server.goals.set(Edit.of("", "A marathon")))
      bo.post_call(Server.promising.make(monday(0), "Run twice"))
    })

    for outsider in outsiders { try_guess(outsider, "Bo") }
  })
}

test "a watcher who was replaced by a newcomer learns nothing more of the promise" {
  set_time_limit(5m)
  two_worlds.run(play, worlds => {
    demonstrate_writes()
    (_, bo, cy) = trio()
    cy.send(Server.promising.make(monday(0), "Run twice"))
    di = seated("Di")
    expect links() == "Ann>Bo Bo>Di Cy>Ann Di>Cy"
    _ = worlds.secretly(
      owner: di,
      outsiders: [copy bo],
      () => cy.post_call(Server.promising.report(own_promise(cy), :missed)),
    )
    try_guess(bo, "Cy")
  })
}

test "neither a new watcher nor an admin can tell how an earlier promise was marked" {
  set_time_limit(5m)
  two_worlds.run(play, worlds => {
    demonstrate_writes()
    (ann, bo, cy) = trio_with_promise()
    bo.send(Server.promising.report(own_promise(bo), :missed))
    seen = watched_promise(ann)
    _ = worlds.secretly_either(
      owner: bo,
      outsiders: [copy cy, signed_in("admin")],
      () => ann.post_call(Server.check_ins.mark(seen, :kept, "Close enough")),
      () => ann.post_call(Server.check_ins.mark(seen, :missed, "Next time")),
    )

    ann.send(Server.circle.leave())
    try_guess(cy, "Bo")
  })
}

// Cy sees the clocks, so Ann checks in again after the secret, in both worlds.
test "a new watcher's recent weeks and streak don't show that someone else marked a promise" {
  set_time_limit(5m)
  two_worlds.run(play, worlds => {
    demonstrate_writes()
    (ann, bo, cy) = trio()
    bo.send(Server.promising.make(monday(1), "Swim"))
    later = watched_promise(ann)
    _ = worlds.secretly(owner: bo, outsiders: [copy cy], () => {
      bo.send(Server.promising.make(monday(0), "Run twice"))
      ann.post_call(Server.check_ins.mark(watched_promise(ann), :kept, none))
    })

    ann.send(Server.check_ins.write_note(later, "Hi"))
    ann.send(Server.circle.leave())
    wait(24h * 14)
    cy.send(Server.check_ins.mark(later, :kept, none))
    try_guess(cy, "Bo")
  })
}

// Bo changes all that he can about the promise that Ann has read, and makes another.
fn carry_on(bo: TestClient) -> Reply {
  _ = bo.send(Server.goals.set(Edit.of("", "A marathon")))
  _ = bo.send(Server.promising.reword(monday(0), Edit.of("Run twice", "Run once")))
  bo.send(Server.promising.report(own_promise(bo), :missed))
  bo.send(Server.check_ins.write_note(own_promise(bo), "My knee hurts"))
  bo.post_call(Server.promising.make(monday(1), "See a doctor"))
}

test "a watcher who has left, or was removed, learns nothing more of the promise" {
  set_time_limit(5m)
  how = each(Exit.leaves, :is_removed)
  two_worlds.run(play, worlds => {
    demonstrate_writes()
    (ann, bo, cy) = trio_with_promise()
    depart("Ann", how)
    _ = worlds.secretly(owner: cy, outsiders: [copy ann], () => {
      _ = carry_on(bo)
      cy.post_call(Server.check_ins.mark(watched_promise(cy), :missed, "Get well"))
    })

    try_guess(ann, "Bo")
  })
}

// Unlike a leaver, they still see the clocks, so the check-in here isn't part of the secret.
test "a watcher who is away learns nothing more of the promise, until they come back" {
  set_time_limit(5m)
  two_worlds.run(play, except: ["POST /_calls/breaks/come_back"], worlds => {
    demonstrate_writes()
    (ann, bo, cy) = trio_with_promise()
    depart("Ann", :takes_break)
    _ = worlds.secretly(owner: cy, outsiders: [copy ann], () => carry_on(bo))
    cy.send(Server.check_ins.mark(watched_promise(cy), :kept, "Get well"))
    try_guess(ann, "Bo")
  })
}

test "once an author has left, was removed or is away, their last watcher learns nothing more" {
  set_time_limit(5m)
  how = each(Exit.leaves, :is_removed, :takes_break)
  two_worlds.run(play, worlds => {
    demonstrate_writes()
    (ann, bo, _) = trio_with_promise()
    depart("Bo", how)
    _ = worlds.secretly(owner: bo, outsiders: [copy ann], () => carry_on(bo))
    try_guess(ann, "Bo")
  })
}
