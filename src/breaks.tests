import tasks
import server/scenarios { checkpoint, kill, wait }
import ./check_ins
import ./circle
import ./helpers {
  Exit, asking, count_to, depart, emails_since, from_utc_to, id_of, last_to, links, listing, monday,
  own_promise, own_words, quartet, seated, signed_in, trio_with_promise, wait_until,
  watched_promise, watched_words,
}
import ./home
import ./main { play }
import ./promising
import ./waiting

with scenarios

test "two neighbors start breaks at the same moment, and come back one at a time" {
  play(() => {
    (_, bo, cy, _) = quartet()
    both = [copy bo, copy cy]
    simulate(only: [], () => {
      _ = tasks.map_index(2, i => both[i].post_call(Server.breaks.start(monday(2))))
    })

    expect links() == "Ann>Di Di>Ann"
    cy.send(Server.breaks.come_back())
    expect links() == "Ann>Cy Cy>Di Di>Ann"
    bo.send(Server.breaks.come_back())
    expect links() == "Ann>Bo Bo>Cy Cy>Di Di>Ann" and listing() == "Ann Bo Cy Di"
  })
}

test "someone comes back just as one neighbor goes away and the other leaves" {
  play(() => {
    (ann, bo, cy, _) = quartet()
    bo.send(Server.breaks.start(monday(2)))
    simulate(only: [], () => {
      _ = tasks.map_index(3, i => match i {
        0 => ann.post_call(Server.breaks.start(monday(1)))
        1 => bo.post_call(Server.breaks.come_back())
        else => cy.post_call(Server.circle.leave())
      })
    })

    expect links() == "Bo>Di Di>Bo" and listing() == "Ann Bo Di"
  })
}

test "a newcomer is admitted while everyone is away" {
  play(() => {
    (ann, bo, cy, di) = quartet()
    for member in [copy ann, copy bo, copy cy, copy di] {
      member.send(Server.breaks.start(monday(2)))
    }

    _ = seated("Eve")
    expect links() == "nobody>Eve"
    cy.send(Server.breaks.come_back())
    expect links() == "Cy>Eve Eve>Cy"
    for member in [di, ann, bo] { member.send(Server.breaks.come_back()) }
    expect links() == "Ann>Bo Bo>Cy Cy>Di Di>Eve Eve>Ann" and listing() == "Eve Ann Bo Cy Di"
  })
}

test "a newcomer passes over a stopped clock, which goes on from where it was" {
  play(() => {
    (ann, bo, cy, di) = quartet()
    for member in [copy ann, copy bo, copy cy, copy di] {
      member.send(Server.promising.make(monday(0), "Swim"))
    }

    noon = monday(2).start_of_day() + 36h
    for (watcher, days_ago) in [(ann, 9), (copy bo, 5), (cy, 2), (di, 1)] {
      wait_until(noon - 24h * days_ago - 1m)
      watcher.send(Server.check_ins.write_note(watched_promise(watcher), "Hi"))
    }

    wait_until(noon)
    signed_in("Bo").send(Server.breaks.start(monday(5)))
    wait(24h * 10)
    _ = seated("Eve")
    expect links() == "Ann>Eve Cy>Di Di>Ann Eve>Cy"
    signed_in("Bo").send(Server.breaks.come_back())
    expect listing() == "Ann Bo Eve Cy Di"
    expect signed_in("Bo").send(Server.circle.members()).map(it => it.quiet_days)
      == [11, 9, 0, 0, 12]
  })
}

test "a break lasts until one of the next eight Mondays after today" {
  hours = each(10, 36, 167)  // Monday, Tuesday and Sunday
  play(() => {
    bo = seated("Bo")
    wait_until(monday(0).start_of_day() + 1h * hours)
    expect bo.send(Server.breaks.choices()) == [1, 2, 3, 4, 5, 6, 7, 8].map(week => monday(week))
    wrong_dates = [
      monday(0),
      monday(9),
      monday(1).plus_days(2) else never,
      Date { year: 9999, month: 12, day: 27 },
    ]
    refusal = "Choose one of the next eight Mondays."
    for date in wrong_dates {
      expect bo.send(Server.breaks.start(date)) fails e and e.message == refusal
    }

    bo.send(Server.breaks.start(monday(8)))
    for date in wrong_dates {
      expect bo.send(Server.breaks.change_date(Edit.of(monday(8), date))) fails e
        and e.message == refusal
    }
  })
}

test "an old screen doesn't undo a later choice, or start another break" {
  play(() => {
    (bo, di) = (seated("Bo"), asking("Di").client)
    bo.send(Server.breaks.start(monday(1)))
    expect bo.send(Server.breaks.start(monday(2))) fails e
      and e.message == "You're already on a break."
    _ = bo.send(Server.breaks.change_date(Edit.of(monday(1), monday(3))))
    late_change = Server.breaks.change_date(Edit.of(monday(1), monday(2)))
    expect bo.send(late_change) fails e and e.code == "changed_elsewhere"
    bo.send(Server.breaks.come_back())
    not_away = "You're no longer on a break."
    expect bo.send(late_change) fails e and e.message == not_away
    expect bo.send(Server.breaks.come_back()) fails e and e.message == not_away
    expect di.send(Server.breaks.start(monday(1))) fails e and e.kind is :invalid
  })
}

test "someone who is away uses their open promise as before, but can't make one or ask for a place" {
  play(() => {
    (_, bo, _) = trio_with_promise()
    bo.send(Server.breaks.start(monday(2)))
    _ = bo.send(Server.promising.reword(monday(0), Edit.of("Run twice", "Run once")))
    bo.send(Server.promising.report(own_promise(bo), :kept))
    bo.send(Server.check_ins.write_note(own_promise(bo), "On the beach"))
    expect own_words(bo) == ["Run once"]
    bo.send(Server.promising.withdraw(own_promise(bo)))
    expect bo.send(Server.home.overview()).free_weeks.is_empty()
    expect bo.send(Server.promising.make(monday(0), "Rest")) fails e and e.kind is :forbidden
    expect bo.send(Server.waiting.ask("")) fails e and e.message == "You're already in the ring."
  })
}

test "someone who leaves during a break loses their place, and nobody's link changes" {
  how = each(Exit.leaves, :is_removed, :is_disabled)
  play(() => {
    ((_, bo, _, _), admin) = (quartet(), signed_in("admin"))
    bo.send(Server.breaks.start(monday(2)))
    _ = seated("Eve")
    wait(1m)
    others = admin.send(Server.circle.members()).filter(member => member.name != "Bo")
    since = checkpoint()
    depart("Bo", how)
    wait(1m)
    expect admin.send(Server.circle.members()) == others
    expect others.all(member => count_to(member.name, since) == 0)
  })
}

test "a returner gets an email even if nobody else is present" {
  play(() => {
    bo = seated("Bo")
    bo.send(Server.breaks.start(monday(1)))
    since = checkpoint()
    bo.send(Server.breaks.come_back())
    wait(1m)
    expect last_to("Bo", since).starts_with("You're the only one in the ring for now.")
  })
}

test "a break hands promises over, and so does the return on its Monday" {
  play(() => {
    (ann, bo, cy, _) = quartet()
    wait(24h)
    bo.send(Server.promising.make(monday(0), "Run twice"))
    cy.send(Server.promising.make(monday(0), "Swim"))
    (old_screen, going) = (watched_promise(bo), checkpoint())
    bo.send(Server.breaks.start(monday(2)))
    wait(1m)
    expect emails_since(going) == [1, 0, 1, 0]
    expect watched_words(ann) == ["Swim"] and watched_words(bo).is_empty()
    expect bo.send(Server.check_ins.write_note(old_screen, "Hi")) fails e and e.kind is :not_found
    expect bo.send(Server.promising.make(monday(1), "Rest")) fails e and e.kind is :forbidden
    ann.send(Server.check_ins.mark(watched_promise(ann), :kept, none))

    meanwhile = checkpoint()
    wait_until(monday(2).start_of_day() - 1m)
    expect emails_since(meanwhile) == [1, 0, 1, 1] and links() == "Ann>Cy Cy>Di Di>Ann"

    returning = checkpoint()
    wait(1h)
    expect links() == "Ann>Bo Bo>Cy Cy>Di Di>Ann" and emails_since(returning) == [1, 1, 1, 0]
    expect last_to("Bo", returning).starts_with("You look after Cy, and Ann looks after you.")
    expect watched_words(ann) == ["Run twice"] and watched_words(bo).is_empty()
    ann.send(Server.check_ins.mark(watched_promise(ann), :missed, none))
  })
}

// In the test above, Cy's promise is too old to be on show anyway.
test "a returner doesn't get a promise that was just marked in their absence" {
  play(() => {
    (ann, _, cy) = trio_with_promise()
    ann.send(Server.breaks.start(monday(1)))
    cy.send(Server.check_ins.mark(watched_promise(cy), :kept, none))
    ann.send(Server.breaks.come_back())
    expect watched_words(ann).is_empty() and watched_words(cy).is_empty()
  })
}

test "only the date that was chosen last brings someone back" {
  (first, last) = each((8, 1), (1, 2))
  play(() => {
    (_, bo, _, _) = quartet()
    wait(24h)
    bo.send(Server.breaks.start(monday(first)))
    _ = bo.send(Server.breaks.change_date(Edit.of(monday(first), monday(last))))
    wait_until(monday(last).start_of_day() - 1m)
    expect links() == "Ann>Cy Cy>Di Di>Ann"
    wait(1h)
    expect links() == "Ann>Bo Bo>Cy Cy>Di Di>Ann"

    wait_until(monday(8).start_of_day() - 1m)
    since = checkpoint()
    wait(2h)
    expect links() == "Ann>Bo Bo>Cy Cy>Di Di>Ann" and emails_since(since) == [0, 0, 0, 0]
  })
}

test "a break ends in the first hour of Monday, in the zone that the club has by then" {
  // The last of these is chosen when it's already 00:40 there.
  (zone, ahead, chosen_at) = each<(Str, Duration, Duration)>(
    ("America/New_York", -5h, -48h),
    ("Asia/Kathmandu", 5h + 45m, -48h),
    ("Asia/Kolkata", 5h + 30m, 40m),
  )

  play(() => {
    seated("Bo").send(Server.breaks.start(monday(1)))
    midnight = monday(1).start_of_day() - ahead
    wait_until(midnight + chosen_at)
    _ = signed_in("admin").send(from_utc_to(zone))
    if chosen_at < 0s {
      wait_until(midnight - 1m)
      expect links() == ""
    }

    wait_until(midnight + 59m)
    expect links() == "nobody>Bo"
  })
}

test "a server that was stopped brings people back, but not someone who was removed" {
  // If it's still Monday, Cy gets that day's email as well.
  (hours_late, emails) = each((36, 1), (10, 2))
  play(() => {
    ((_, bo, cy, _), admin) = (quartet(), signed_in("admin"))
    for member in [copy bo, cy] { member.send(Server.breaks.start(monday(1))) }
    admin.send(Server.circle.remove(id_of(admin, "Bo")))
    expect links() == "Ann>Di Di>Ann"
    wait_until(monday(1).start_of_day() - 12h)
    since = checkpoint()
    kill()
    wait(12h + 1h * hours_late)
    scenarios.start([])
    wait(59m)
    expect links() == "Ann>Cy Cy>Di Di>Ann" and listing() == "Ann Cy Di"
    expect emails_since(since) == [emails, 0, emails, emails]
    bo.send(Server.waiting.ask(""))
  })
}
