import tasks
import server/scenarios { wait }
import ./circle
import ./helpers {
  id_of, links, monday, own_promise, own_words, seated, signed_in, trio_with_promise,
  watched_promise, watched_words,
}
import ./main { play }
import ./promising
import ./waiting

with scenarios

test "only the watcher marks a promise, and only once" {
  play(() => {
    (ann, bo, cy) = trio_with_promise()
    marking = Server.check_ins.mark(watched_promise(ann), :kept, none)
    expect bo.send(marking) fails e and e.message.starts_with("You can't mark your own promise.")
    for outsider in [cy, signed_in("admin")] {
      expect outsider.send(marking) fails e and e.kind is :not_found
      expect outsider.send(Server.check_ins.write_note(own_promise(bo), "Hi")) fails e
        and e.kind is :not_found
    }

    ann.send(marking)
    expect ann.send(marking) fails e and e.message == "That promise has already been marked."
  })
}

test "a promise can't be marked missed until its week is over" {
  play(() => {
    (ann, _, _) = trio_with_promise()
    marking = Server.check_ins.mark(watched_promise(ann), :missed, none)
    wait(24h * 6 + 14h)  // It's now about 23:00 on Sunday.
    expect ann.send(marking) fails e and e.message == "They still have time to keep it."
    wait(1h)
    ann.send(marking)
  })
}

test "a promise isn't marked or answered if it was reworded since the watcher read it" {
  play(() => {
    (ann, bo, _) = trio_with_promise()
    seen = watched_promise(ann)
    _ = bo.send(Server.promising.reword(monday(0), calls.Edit.of("Run twice", "Run a marathon")))
    expect ann.send(Server.check_ins.mark(seen, :kept, none)) fails e
      and e.code == "changed_elsewhere"
    expect ann.send(Server.check_ins.write_note(seen, "Easy!")) fails e
      and e.code == "changed_elsewhere"
  })
}

test "a watcher's note or mark steers the next newcomer elsewhere" {
  play(() => {
    (ann, bo, cy) = trio_with_promise()
    cy.send(Server.promising.make(monday(0), "Swim"))
    bo.send(Server.check_ins.write_note(watched_promise(bo), "Go on!"))
    ann.send(Server.check_ins.mark(watched_promise(ann), :kept, none))
    _ = seated("Di")
    expect links() == "Ann>Bo Bo>Cy Cy>Di Di>Ann"
    _ = seated("Ed")
    expect links() == "Ann>Bo Bo>Ed Cy>Di Di>Ann Ed>Cy"
  })
}

test "an author's own note isn't a check-in, and a newcomer takes over the open promise" {
  play(() => {
    (_, bo, cy) = trio_with_promise()
    cy.send(Server.promising.make(monday(0), "Swim"))
    cy.send(Server.check_ins.write_note(own_promise(cy), "Anyone there?"))
    di = seated("Di")
    expect watched_words(di) == ["Swim"] and watched_words(bo).is_empty()
  })
}

test "a leaver's watcher inherits the open promise, but not the marked one" {
  play(() => {
    (ann, bo, cy) = trio_with_promise()
    bo.send(Server.promising.make(monday(1), "Run again"))
    marked = watched_promise(ann)
    ann.send(Server.check_ins.mark(marked, :kept, none))
    ann.send(Server.circle.leave())
    expect watched_words(cy) == ["Run again"] and watched_words(ann).is_empty()
    expect cy.send(Server.check_ins.write_note(marked, "Hi")) fails e and e.kind is :not_found

    wait(24h * 7)
    marking = Server.check_ins.mark(watched_promise(cy), :kept, none)
    expect ann.send(marking) fails e and e.message.starts_with("You aren't that person's watcher.")
    cy.send(marking)
  })
}

test "a leaver's own promise goes with them, and comes back with them" {
  play(() => {
    ((ann, bo, cy), admin) = (trio_with_promise(), signed_in("admin"))
    seen = watched_promise(ann)
    bo.send(Server.circle.leave())
    expect ann.send(Server.check_ins.mark(seen, :kept, none)) fails e and e.kind is :not_found
    expect own_words(bo) == ["Run twice"] and watched_words(ann).is_empty()

    bo.send(Server.waiting.ask(""))
    _ = admin.send(Server.waiting.admit(id_of(admin, "Bo")))
    expect links() == "Ann>Bo Bo>Cy Cy>Ann" and watched_words(ann) == ["Run twice"]
  })
}

test "if a mark races a withdrawal, just one of them happens" {
  play(() => {
    (ann, bo, _) = trio_with_promise()
    seen = watched_promise(ann)
    simulate(only: [], () => {
      replies = tasks.map_index(2, i => match i {
        0 => ann.post_call(Server.check_ins.mark(seen, :kept, none))
        else => bo.post_call(Server.promising.withdraw(seen))
      })

      expect replies.count(reply => reply.status() == 200) == 1
      expect own_words(bo).is_empty() == (replies[1].status() == 200)
    })
  })
}

test "a last word can't be a fifty-first note, and the mark goes through without one" {
  play(() => {
    (ann, _, _) = trio_with_promise()
    seen = watched_promise(ann)
    for _ in 0..50 { ann.send(Server.check_ins.write_note(seen, "Hi")) }
    expect ann.send(Server.check_ins.write_note(seen, "Hi")) fails e and e.kind is :forbidden
    expect ann.send(Server.check_ins.mark(seen, :kept, "Well done")) fails e
      and e.message == "You've written as many notes as one promise can hold."
    ann.send(Server.check_ins.mark(seen, :kept, none))
  })
}
