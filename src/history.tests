// Plays long, drawn histories on the real server and on club_model.tests, and compares each reply
// and everyone's screens.
import calls { Edit, Seen }
import random { Rng }
import server/scenarios { Reply, TestClient, kill, start, wait }
import ./breaks
import ./cards { Card, Subject }
import ./check_ins
import ./circle
import ./club_model { Club, Move, Shown, Sign, Slot, Step, names }
import ./helpers {
  id_of, joined, monday, server_time, sign_of, signed_in, this_week, wait_until, week_number,
}
import ./home
import ./journal
import ./main { play }
import ./promise { Words }
import ./promising
import ./timeline { PastWeek }
import ./waiting

with scenarios

test "the server agrees with the model for ten weeks, with every move both taken and refused" {
  set_time_limit(3m)
  play(() => {
    (tried, returns_by_date) = play_history(1, days: 70)
    expect Move.all.filter(move => not (tried.has((move, true)) and tried.has((move, false)))) == []
    expect returns_by_date > 0
  })
}

test "the server agrees with the model for any three weeks" (seed: u64) {
  set_time_limit(3m)
  play(() => { _ = play_history(seed, days: 21) })
}

// Returns the moves that came up, each with whether it was allowed, and how many breaks ran out.
fn play_history(seed: u64, days: Int) -> (Set<(Move, Bool)>, Int) {
  for name in names { _ = joined(name) }
  var club = Club {}, rng = random.new(seed), tried = Set<(Move, Bool)>(), returns_by_date = 0
  for _ in 0..days {
    cast = sign_in_everyone()
    for _ in 0..10 {
      step = draw_step(club, edit rng)
      _ = tried.add((step.move, club.allows(step)))
      if club.allows(step) and step.move is :reword | :withdraw | :report | :note | :mark {
        take_step(cast, edit club, Step { ..step, has_old_screen: true })
      }

      take_step(cast, edit club, step)
      compare_screens(cast, club)
    }

    if rng.below(10) == 0 {
      kill()
      start([])
    }

    pass_time(1h * (12 + rng.below(25)))
    returns_by_date += club.catch_up()
  }

  (tried, returns_by_date)
}

// A long wait moves the clock in jumps. This slows down as a week turns, so that breaks end on
// time.
fn pass_time(length: Duration) {
  (end, turn) = (server_time() + length, monday(this_week() + 1).start_of_day())
  if end < turn - 5m { return wait(length) }
  wait_until(turn - 1m)
  wait(2m)
  if end > server_time() { wait_until(end) }
}

data Cast { organizer: TestClient, people: List<TestClient>, ids: List<Text> }

fn sign_in_everyone() -> Cast {
  organizer = signed_in("admin")
  Cast {
    organizer,
    people: names.map(name => signed_in(name)),
    ids: names.map(name => id_of(organizer, name)),
  }
}

// Departures are rarer than admissions, or the ring would seldom grow.
const moves: List<Move> = Move.all
  + [Move.ask, :ask, :ask, :admit, :admit, :admit, :go_away]
  + [Move.make, :make, :make, :make, :note, :mark, :mark]

// Most steps name a promise that exists, and is the person's own or the one that they watch.
fn draw_step(club: Club, edit rng: Rng) -> Step {
  (move, away) = (moves[rng.below(moves.size)], club.away.keys())
  picks_away = move is :change_date | :come_back and not away.is_empty() and rng.below(2) == 0
  person = if picks_away { away[rng.below(away.size)] } else { rng.below(names.size) }
  var author = person
  if move is :note | :mark {
    author = if rng.below(3) == 0 {
      rng.below(names.size)
    } else {
      club.watched_by(person) else person
    }
  }

  var week = this_week() - 1 + rng.below(4)
  made = club.journal(author)
  if move is :go_away | :change_date {
    week = this_week() + [0, 1, 1, 1, 2, 8, 9][rng.below(7)]
  } else if move is not :make and not made.is_empty() and rng.below(5) > 0 {
    week = made[rng.below(min(made.size, 3))].week
  }

  words = Words.of("Run {rng.below(1_000_000)} meters") else never
  Step {
    move,
    person,
    slot: Slot { author, week },
    words,
    outcome: if rng.below(2) == 0 { :kept } else { :missed },
  }
}

fn take_step(cast: Cast, edit club: Club, step: Step) {
  sent_at = server_time()
  status = send_step(cast, club, step).status()
  if club.allows(step) {
    expect status == 200

    // A break counts from its reply, so that the model's clocks are never later than the server's.
    club.apply(step, if step.move is :go_away { server_time() } else { sent_at })
  } else {
    expect 400 <= status < 500  // A 500 would mean that only `State.rules` had stopped it.
  }

  wait(1s)
}

// Even an outsider knows the words here, so only the rules can refuse them.
fn send_step(cast: Cast, club: Club, step: Step) -> Reply {
  Step { move, person, slot, words, outcome, has_old_screen } = step
  (client, id, date, pledge) =
    (cast.people[person], cast.ids[person], monday(slot.week), club.pledges.get(slot))
  was: Words = if has_old_screen { "Rest" } else { pledge?.words else words }
  seen = Seen.of(Subject {
    author: cast.ids[slot.author],
    monday: date,
    words: was,
    report: pledge?.report,
  })

  match move {
    :ask => client.post_call(Server.waiting.ask(""))
    :admit => cast.organizer.post_call(Server.waiting.admit(id))
    :decline => cast.organizer.post_call(Server.waiting.decline(id))
    :leave => client.post_call(Server.circle.leave())
    :remove => cast.organizer.post_call(Server.circle.remove(id))
    :go_away => client.post_call(Server.breaks.start(date))
    :change_date => {
      shown_date = monday(club.away.get(person)?.until_week else 0)
      client.post_call(Server.breaks.change_date(Edit.of(shown_date, date)))
    }
    :come_back => client.post_call(Server.breaks.come_back())
    :make => client.post_call(Server.promising.make(date, words))
    :reword => client.post_call(Server.promising.reword(date, Edit.of(was, words)))
    :withdraw => client.post_call(Server.promising.withdraw(seen))
    :report => client.post_call(Server.promising.report(seen, outcome))
    :note => client.post_call(Server.check_ins.write_note(seen, "Hi"))
    :mark => client.post_call(Server.check_ins.mark(seen, outcome, none))
  }
}

fn compare_screens(cast: Cast, club: Club) {
  members = cast.organizer.send(Server.circle.members())
  expect members.map(member => member.name) == club.order.map(person => names[person])
  for place, person in club.order {
    expect members[place].back_on == club.away.get(person).map(it => monday(it.until_week))
    expect members[place].watcher == club.watcher_of(person).map(watcher => names[watcher])
  }

  for person, link in club.links {
    member = members.first_where(it => it.id == cast.ids[person]) else panic("they have no seat")

    // The model has the time at which the call was sent, and steps are a second apart.
    expect member.quiet_since is some(since) and 0s <= since - link.quiet_since < 1s
  }

  for person, client in cast.people {
    (overview, watched) = (client.send(Server.home.overview()), club.watched_by(person))
    expect overview.watched?.name == watched.map(other => names[other])
    expect shown(overview.promises) == club.first_screen(person, person)
    expect overview.watched.map(it => shown(it.promises))
      == watched.map(other => club.first_screen(person, other))
    expect overview.watched.map(it => signs(it.recent.weeks))
      == watched.map(other => club.recent_weeks(person, other))
    expect overview.watched?.recent.streak == watched.map(other => club.streak(person, other))
    expect overview.watched.map(it => it.open_while_away.map(date => week_number(date)))
      == watched.map(other => club.open_while_away(other))
    expect shown(client.send(Server.journal.mine(none)).promises) == club.journal(person)
  }
}

fn signs(row: [PastWeek]) -> List<(Int, Sign)> {
  row.map(week => (week_number(week.monday), sign_of(week)))
}

fn shown(listed: [Card]) -> List<Shown> {
  listed.map(card => Shown {
    week: week_number(card.subject.monday),
    words: card.subject.words,
    writers: card.notes.map(note => note.writer),
    report: card.subject.report,
    mark: card.mark.map(mark => (mark.outcome, mark.watcher)),
  })
}
