// Each test plays a scene twice, changing only a secret, and fails if any route then sends an
// outsider something different. That catches a leak through a count or a refusal too.
import calls { Seen }
import server/scenarios { TestClient, anonymous }
import server/two_worlds
import ./account { signed_in }
import ./cards { Subject }
import ./check_ins
import ./circle
import ./goals
import ./helpers { asking, links, monday, seated, trio, trio_with_promise, watched_promise }
import ./main { play }
import ./people { id_of }
import ./promising

with scenarios

// Has an outsider answer a promise whose author, week and words they've guessed.
fn try_guess(outsider: TestClient, author: Str) {
  id = id_of(signed_in("admin"), author)
  guess = Seen.of(Subject { author: id, monday: monday(0), words: "Run twice", report: none })
  expect outsider.send(Server.check_ins.write_note(guess, "Hi")) fails _
  expect outsider.send(Server.check_ins.mark(guess, :kept, none)) fails _
}

test "nobody but their watcher can tell that a member has a promise or a goal" {
  set_time_limit(5m)
  two_worlds.run(play, worlds => {
    (ann, bo, cy) = trio()
    outsiders = [cy, signed_in("admin"), asking("Di").client, anonymous()]
    _ = worlds.secretly(owner: ann, outsiders: outsiders, () => {
      _ = bo.send(Server.goals.set(calls.Edit.of("", "A marathon")))
      bo.post_call(Server.promising.make(monday(0), "Run twice"))
    })

    for outsider in outsiders { try_guess(outsider, "Bo") }
  })
}

test "a watcher who was replaced by a newcomer learns nothing more of the promise" {
  set_time_limit(5m)
  two_worlds.run(play, worlds => {
    (_, bo, cy) = trio()
    cy.send(Server.promising.make(monday(0), "Run twice"))
    di = seated("Di")
    expect links() == "Ann>Bo Bo>Di Cy>Ann Di>Cy"
    _ = worlds.secretly(
      owner: di,
      outsiders: [copy bo],
      () => cy.post_call(Server.promising.report(monday(0), :missed)),
    )
    try_guess(bo, "Cy")
  })
}

test "neither a new watcher nor an admin can tell how an earlier promise was marked" {
  set_time_limit(5m)
  two_worlds.run(play, worlds => {
    (ann, bo, cy) = trio_with_promise()
    bo.send(Server.promising.report(monday(0), :missed))
    seen = watched_promise(ann)
    _ = worlds.secretly_either(
      owner: bo,
      outsiders: [copy cy, signed_in("admin")],
      () => ann.post_call(Server.check_ins.mark(seen, :kept, "Close enough")),
      () => ann.post_call(Server.check_ins.mark(seen, :missed, "Next time")),
    )

    ann.send(Server.circle.leave())
    try_guess(cy, "Bo")
  })
}
