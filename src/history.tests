// Plays long, drawn histories on the real server and on club_model.tests, and compares each reply
// and everyone's screens.
import calls { Edit, Seen }
import random { Rng }
import server/scenarios { Reply, TestClient, kill, start, wait }
import ./account { joined, signed_in }
import ./cards { Card, Subject }
import ./check_ins
import ./circle
import ./club_model { Club, Move, Shown, Slot, Step, names, this_week }
import ./helpers { monday, server_time }
import ./home
import ./journal
import ./main { play }
import ./people { id_of }
import ./promise { Words }
import ./promising
import ./waiting

with scenarios

test "the server agrees with the model for ten weeks, with every move both taken and refused" {
  set_time_limit(3m)
  play(() => { expect play_history(1, days: 70).size == 2 * Move.all.size })
}

test "the server agrees with the model for any three weeks" (seed: u64) {
  set_time_limit(3m)
  play(() => { _ = play_history(seed, days: 21) })
}

// Returns the moves that came up, each with whether it was allowed.
fn play_history(seed: u64, days: Int) -> Set<(Move, Bool)> {
  for name in names { _ = joined(name) }
  var club = Club {}, rng = random.new(seed), tried = Set<(Move, Bool)>()
  for _ in 0..days {
    cast = sign_in_everyone()
    for _ in 0..8 {
      step = draw_step(club, edit rng)
      _ = tried.add((step.move, club.allows(step)))
      if club.allows(step) and step.move is :reword | :withdraw | :report | :note | :mark {
        take_step(cast, edit club, Step { ..step, has_old_screen: true })
      }

      take_step(cast, edit club, step)
      compare_screens(cast, club)
    }

    if rng.below(10) == 0 {
      kill()
      start([])
    }

    wait(1h * (12 + rng.below(25)))
  }

  tried
}

data Cast { organizer: TestClient, people: List<TestClient>, ids: List<Text> }

fn sign_in_everyone() -> Cast {
  organizer = signed_in("admin")
  Cast {
    organizer,
    people: names.map(name => signed_in(name)),
    ids: names.map(name => id_of(organizer, name)),
  }
}

// Departures are rarer than admissions, or the ring would seldom grow.
const moves: List<Move> =
  Move.all + [Move.ask, :ask, :admit, :admit, :make, :make, :make, :note, :mark, :mark]

// Most steps name a promise that exists, and is the person's own or the one that they watch.
fn draw_step(club: Club, edit rng: Rng) -> Step {
  (move, person) = (moves[rng.below(moves.size)], rng.below(names.size))
  var author = person
  if move is :note | :mark {
    author = if rng.below(3) == 0 {
      rng.below(names.size)
    } else {
      club.watched_by(person) else person
    }
  }

  var week = this_week() - 1 + rng.below(4)
  made = club.journal(author)
  if move is not :make and not made.is_empty() and rng.below(5) > 0 {
    week = made[rng.below(min(made.size, 3))].week
  }

  words = Words.of("Run {rng.below(1_000_000)} meters") else never
  Step {
    move,
    person,
    slot: Slot { author, week },
    words,
    outcome: if rng.below(2) == 0 { :kept } else { :missed },
  }
}

fn take_step(cast: Cast, edit club: Club, step: Step) {
  listed =
    cast.organizer.send(Server.circle.members()).map(member => cast.ids.find(member.id) else never)
  sent_at = server_time()
  status = send_step(cast, club, step).status()
  if club.allows(step) {
    expect status == 200
    club.apply(step, sent_at, listed)
  } else {
    expect 400 <= status < 500  // A 500 would mean that only `State.rules` had stopped it.
  }

  wait(1s)
}

// Even an outsider knows the words here, so only the rules can refuse them.
fn send_step(cast: Cast, club: Club, step: Step) -> Reply {
  Step { move, person, slot, words, outcome, has_old_screen } = step
  (client, id, date, pledge) =
    (cast.people[person], cast.ids[person], monday(slot.week), club.pledges.get(slot))
  was: Words = if has_old_screen { "Rest" } else { pledge?.words else words }
  seen = Seen.of(Subject {
    author: cast.ids[slot.author],
    monday: date,
    words: was,
    report: pledge?.report,
  })

  match move {
    :ask => client.post_call(Server.waiting.ask(""))
    :admit => cast.organizer.post_call(Server.waiting.admit(id))
    :decline => cast.organizer.post_call(Server.waiting.decline(id))
    :leave => client.post_call(Server.circle.leave())
    :remove => cast.organizer.post_call(Server.circle.remove(id))
    :make => client.post_call(Server.promising.make(date, words))
    :reword => client.post_call(Server.promising.reword(date, Edit.of(was, words)))
    :withdraw => client.post_call(Server.promising.withdraw(seen))
    :report => client.post_call(Server.promising.report(seen, outcome))
    :note => client.post_call(Server.check_ins.write_note(seen, "Hi"))
    :mark => client.post_call(Server.check_ins.mark(seen, outcome, none))
  }
}

fn compare_screens(cast: Cast, club: Club) {
  members = cast.organizer.send(Server.circle.members())
  expect members.size == club.links.size
  for person, link in club.links {
    member = members.first_where(it => it.id == cast.ids[person]) else panic("they have no seat")
    expect member.watcher == club.watcher_of(person).map(watcher => names[watcher])

    // The model has the time at which the call was sent, and steps are a second apart.
    expect member.quiet_since is some(since) and 0s <= since - link.quiet_since < 1s
  }

  for person, client in cast.people {
    (overview, watched) = (client.send(Server.home.overview()), club.watched_by(person))
    expect overview.watched?.name == watched.map(other => names[other])
    expect shown(overview.promises) == club.first_screen(person, person)
    expect overview.watched.map(it => shown(it.promises))
      == watched.map(other => club.first_screen(person, other))
    expect shown(client.send(Server.journal.mine(none)).promises) == club.journal(person)
  }
}

fn shown(listed: [Card]) -> List<Shown> {
  listed.map(card => Shown {
    week: (card.subject.monday.day_number() - monday(0).day_number()) / 7,
    words: card.subject.words,
    writers: card.notes.map(note => note.writer),
    report: card.subject.report,
    mark: card.mark.map(mark => (mark.outcome, mark.watcher)),
  })
}
