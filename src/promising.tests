import server/scenarios { kill, start, wait }
import ./helpers { asking, monday, own_promise, own_words, seated, trio, watched_words }
import ./main { play }
import ./home

with scenarios

test "a promise reaches its author and their watcher, and outlasts a restart" {
  play(() => {
    (ann, bo, cy) = trio()
    bo.send(Server.promising.make(monday(0), "Run twice"))
    kill()
    start([])
    expect own_words(bo) == ["Run twice"] and watched_words(ann) == ["Run twice"]
    expect watched_words(cy).is_empty() and watched_words(bo).is_empty()
  })
}

test "a member promises once for this week, and once for the next" {
  play(() => {
    ann = seated("Ann")
    for week in [0, 1] {
      ann.send(Server.promising.make(monday(week), "Run"))
      expect ann.send(Server.promising.make(monday(week), "Swim")) fails e
        and e.message == "You've already made a promise for that week."
    }

    for day in [monday(-1), monday(2), monday(0).plus_days(1) else never] {
      expect ann.send(Server.promising.make(day, "Swim")) fails e
        and e.message.contains("this week or the next")
    }
  })
}

test "someone who is still waiting can't promise" {
  play(() => {
    expect asking("Di").client.send(Server.promising.make(monday(0), "Run")) fails e
      and e.message == "You need to be in the ring to do that."
  })
}

test "a promise can be reworded or withdrawn until its week is over" {
  play(() => {
    ann = seated("Ann")
    for week in [0, 1] { ann.send(Server.promising.make(monday(week), "Run")) }
    ann.send(Server.promising.report(own_promise(ann), :kept))
    as_it_was = own_promise(ann)
    _ = ann.send(Server.promising.reword(monday(0), Edit.of("Run", "Swim")))
    expect ann.send(Server.home.overview()).promises[0].subject.report is none
    expect ann.send(Server.promising.reword(monday(0), Edit.of("Run", "Walk"))) fails e
      and e.code == "changed_elsewhere"
    expect ann.send(Server.promising.withdraw(as_it_was)) fails e and e.code == "changed_elsewhere"

    wait(24h * 7)
    expect ann.send(Server.promising.reword(monday(0), Edit.of("Swim", "Walk"))) fails e
      and e.message.starts_with("That week is over")
    expect ann.send(Server.promising.withdraw(own_promise(ann))) fails e and e.kind is :forbidden
    second = Seen.of(ann.send(Server.home.overview()).promises[1].subject)
    ann.send(Server.promising.withdraw(second))
    expect own_words(ann) == ["Swim"]
  })
}
