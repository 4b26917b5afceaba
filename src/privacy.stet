// Proves that a reply doesn't depend on any promise or goal that its caller may not read, or even
// on whether there is one. Nothing calls this code. Add a case here for each new export.
import calls { Edit, Seen }
import time { Date }
import server/backend { Now, Staff, Tx, User }
import ./access { visible_goal, visible_promise }
import ./account
import ./breaks
import ./cards { Subject }
import ./check_ins
import ./circle
import ./goals
import ./home
import ./journal
import ./promise { NoteText, Outcome, Words }
import ./promising
import ./state { Goal, Greeting, PromiseKey, State, UserName }
import ./time_zone
import ./waiting

// These two clubs differ only in what's hidden from this user, though that may be any number of
// rows. They have the same ring, so the time of a check-in isn't a secret.
spec fn look_alike(first: State, second: State, user_id: Str) -> Bool {
  first.is_valid()
    and second.is_valid()
    and have_same_public_data(first, second)
    and every key: PromiseKey {
      identical(visible_promise(first, user_id, key), visible_promise(second, user_id, key))
    }
    and every author: Text {
      visible_goal(first, user_id, author) == visible_goal(second, user_id, author)
    }
}

spec fn have_same_public_data(first: State, second: State) -> Bool {
  identical(second, State { ..first, promises: second.promises, goals: second.goals })
}

// A refusal can give a secret away too.
type Reply<T, E> = sent(T) | refused(E)

fn reply<T, E>(call: fn() -> T fails E) -> Reply<T, E> {
  :sent(call() catch refusal { return :refused(refusal) })
}

// ## Queries

// These are all the queries that take `db`.
pub type Query =
  | overview
  | journal(before: Date?)
  | members
  | me
  | wants_email
  | zone(staff: Staff)
  | return_dates

pub fn queries_keep_secrets(
  first: State,
  second: State,
  user: User,
  now: Now,
  asked: Query,
) -> ProofOnly<Bool> fails nothing {
  proved require look_alike(first, second, user.id)
  claim result

  match asked {
    :overview => overviews_agree(first, second, user, now)
    :journal(before) => journals_agree(first, second, user, now, before)
    :members => replies_agree(first, second, db => circle.members(user, db, now))
    :me => replies_agree(first, second, db => account.me(user, db))
    :wants_email => replies_agree(first, second, db => account.wants_email(user, db))
    :zone(staff) => replies_agree(first, second, db => time_zone.setting(staff, db))
    :return_dates => replies_agree(first, second, db => breaks.choices(user, db, now))
  }
}

fn replies_agree<T, E>(
  first: State,
  second: State,
  ask: fn(State) -> T fails E,
) -> ProofOnly<Bool> {
  (in_first, in_second) = (reply(() => ask(first)), reply(() => ask(second)))
  proof_only(identical(in_first, in_second))
}

fn overviews_agree(first: State, second: State, user: User, now: Now) -> ProofOnly<Bool> {
  proved require look_alike(first, second, user.id)
  claim result

  proof promises_agree(first, second, user, user.id)
  proof if first.ring.watched_by(user.id) is some(id) { promises_agree(first, second, user, id) }
  prove every monday: Date {
    first.promises.has((user.id, monday)) == second.promises.has((user.id, monday))
  } by {
    own_rows_agree(first, second, user.id, (user.id, monday))
  }

  replies_agree(first, second, db => home.overview(user, db, now))
}

fn journals_agree(
  first: State,
  second: State,
  user: User,
  now: Now,
  before: Date?,
) -> ProofOnly<Bool> {
  proved require look_alike(first, second, user.id)
  claim result

  proof promises_agree(first, second, user, user.id)
  replies_agree(first, second, db => journal.mine(user, db, now, before))
}

proof fn own_rows_agree(first: State, second: State, user_id: Text, key: PromiseKey) {
  require look_alike(first, second, user_id) and key.0 == user_id
  claim first.promises.has(key) == second.promises.has(key)
  claim identical(first.promise_at(key), second.promise_at(key))
  claim identical(visible_promise(first, user_id, key), first.promise_at(key))
  claim identical(visible_promise(second, user_id, key), second.promise_at(key))
}

proof fn promises_agree(first: State, second: State, user: User, author: Text) {
  require look_alike(first, second, user.id)
  claim if access.promises_of(first, user, author) returns in_first
      and access.promises_of(second, user, author) returns in_second {
    identical(in_first, in_second)
  }

  if access.promises_of(first, user, author) returns in_first
      and access.promises_of(second, user, author) returns in_second {
    same_members_sorted(in_first, in_second, (a, b) => a.week.monday < b.week.monday)
  }
}

// ## Mutations of promises and goals

pub fn make_keeps_secrets(
  edit first: State,
  edit second: State,
  user: User,
  now: Now,
  monday: Date,
  words: Words,
) -> ProofOnly<Bool> fails nothing {
  proved require look_alike(first, second, user.id)
  claim result

  proof own_rows_agree(first, second, user.id, (user.id, monday))
  in_first = reply(() => promising.make(user, edit first, now, monday, words))
  in_second = reply(() => promising.make(user, edit second, now, monday, words))

  // These steps keep the search short.
  prove identical(in_first, in_second)
  prove have_same_public_data(first, second)
  prove first.is_valid() and second.is_valid()
  prove if in_first is :sent(_) {
    identical(first.promise_at((user.id, monday)), second.promise_at((user.id, monday)))
  }

  proof_only(identical(in_first, in_second) and look_alike(first, second, user.id))
}

pub fn reword_keeps_secrets(
  edit first: State,
  edit second: State,
  user: User,
  now: Now,
  monday: Date,
  change: Edit<Words>,
) -> ProofOnly<Bool> fails nothing {
  proved require look_alike(first, second, user.id)
  claim result

  proof own_rows_agree(first, second, user.id, (user.id, monday))
  effects_agree(
    edit first,
    edit second,
    user.id,
    db => promising.reword(user, edit db, now, monday, change),
  )
}

pub fn withdraw_keeps_secrets(
  edit first: State,
  edit second: State,
  user: User,
  now: Now,
  seen: Seen<Subject>,
) -> ProofOnly<Bool> fails nothing {
  proved require look_alike(first, second, user.id)
  claim result

  effects_agree(
    edit first,
    edit second,
    user.id,
    db => promising.withdraw(user, edit db, now, seen),
  )
}

pub fn report_keeps_secrets(
  edit first: State,
  edit second: State,
  user: User,
  now: Now,
  seen: Seen<Subject>,
  outcome: Outcome?,
) -> ProofOnly<Bool> fails nothing {
  proved require look_alike(first, second, user.id)
  claim result

  proof own_rows_agree(first, second, user.id, (user.id, seen.value.monday))
  effects_agree(
    edit first,
    edit second,
    user.id,
    db => promising.report(user, edit db, now, seen, outcome),
  )
}

pub fn write_note_keeps_secrets(
  edit first: State,
  edit second: State,
  user: User,
  now: Now,
  seen: Seen<Subject>,
  text: NoteText,
) -> ProofOnly<Bool> fails nothing {
  proved require look_alike(first, second, user.id)
  claim result

  effects_agree(
    edit first,
    edit second,
    user.id,
    db => check_ins.write_note(user, edit db, now, seen, text),
  )
}

pub fn mark_keeps_secrets(
  edit first: State,
  edit second: State,
  user: User,
  now: Now,
  seen: Seen<Subject>,
  outcome: Outcome,
  last_word: NoteText?,
) -> ProofOnly<Bool> fails nothing {
  proved require look_alike(first, second, user.id)
  claim result

  in_first = reply(() => check_ins.mark(user, edit first, now, seen, outcome, last_word))
  in_second = reply(() => check_ins.mark(user, edit second, now, seen, outcome, last_word))

  // These steps keep the search short.
  spec key = (seen.value.author, seen.value.monday)
  prove identical(in_first, in_second)
  prove have_same_public_data(first, second)
  prove first.is_valid() and second.is_valid()
  prove if in_first is :sent(_) { identical(first.promise_at(key), second.promise_at(key)) }
  prove first.ring.watched_by(user.id) == (old first).ring.watched_by(user.id)
  prove first.promises.differs_only_at(old first.promises, key)
  prove second.promises.differs_only_at(old second.promises, key)
  proof_only(identical(in_first, in_second) and look_alike(first, second, user.id))
}

pub fn set_goal_keeps_secrets(
  edit first: State,
  edit second: State,
  user: User,
  change: Edit<Goal>,
) -> ProofOnly<Bool> fails nothing {
  proved require look_alike(first, second, user.id)
  claim result

  effects_agree(edit first, edit second, user.id, db => goals.set(user, edit db, change))
}

// The clubs still look alike afterward, so a series of these calls learns no more than one does.
fn effects_agree<T, E>(
  edit first: State,
  edit second: State,
  user_id: Str,
  change: fn(edit State) -> T fails E,
) -> ProofOnly<Bool> {
  (in_first, in_second) = (reply(() => change(edit first)), reply(() => change(edit second)))
  proof_only(identical(in_first, in_second) and look_alike(first, second, user_id))
}

// ## What others learn from those mutations

pub type PrivateWrite =
  | make(monday: Date, words: Words)
  | reword(monday: Date, change: Edit<Words>)
  | withdraw(seen: Seen<Subject>)
  | report(seen: Seen<Subject>, outcome: Outcome?)
  | write_note(seen: Seen<Subject>, text: NoteText)
  | mark(seen: Seen<Subject>, outcome: Outcome, last_word: NoteText?)
  | set_goal(change: Edit<Goal>)

// Each changes just the promise that it names, or a goal, and so copies nothing to where others
// could read it. A check-in also restarts a clock in the ring, as `State.rules` says.
pub fn private_writes_stay_private(
  edit db: State,
  user: User,
  now: Now,
  sent: PrivateWrite,
) -> ProofOnly<Bool> fails nothing {
  claim result

  _ = reply(() => match sent {
    :make(monday, words) => promising.make(user, edit db, now, monday, words)
    :reword(monday, change) => { _ = promising.reword(user, edit db, now, monday, change) }
    :withdraw(seen) => promising.withdraw(user, edit db, now, seen)
    :report(seen, outcome) => promising.report(user, edit db, now, seen, outcome)
    :write_note(seen, text) => check_ins.write_note(user, edit db, now, seen, text)
    :mark(seen, outcome, last_word) => check_ins.mark(user, edit db, now, seen, outcome, last_word)
    :set_goal(change) => { _ = goals.set(user, edit db, change) }
  })

  proof_only(
    if key_named(sent, user.id) is some(key) {
      db.promises.differs_only_at(old db.promises, key)
        and identical(db, State { ..old db, promises: db.promises, ring: db.ring })
    } else {
      identical(db, State { ..old db, goals: db.goals })
    }
  )
}

spec fn key_named(sent: PrivateWrite, user_id: Text) -> PromiseKey? {
  match sent {
    :make(monday, _) | :reword(monday, _) => (user_id, monday)
    :withdraw(seen) | :report(seen, _) => (user_id, seen.value.monday)
    :write_note(seen, _) | :mark(seen, _, _) => (seen.value.author, seen.value.monday)
    :set_goal(_) => none
  }
}

// ## Other mutations

// These are the rest of those that take `db`, apart from the ones that manage accounts.
pub type PublicWrite =
  | ask(greeting: Greeting)
  | take_back
  | admit(staff: Staff, id: Text)
  | decline(staff: Staff, id: Text)
  | leave
  | remove(staff: Staff, id: Text)
  | start_break(back_on: Date)
  | change_return_date(change: Edit<Date>)
  | come_back
  | rename(change: Edit<UserName>)
  | set_wants_email(is_wanted: Bool)
  | choose_zone(staff: Staff, change: Edit<Text?>)

// They don't depend on any promise or goal, even the caller's own, and they change none.
pub fn public_writes_keep_secrets(
  edit first: State,
  edit second: State,
  edit first_tx: Tx,
  edit second_tx: Tx,
  user: User,
  sent: PublicWrite,
) -> ProofOnly<Bool> fails nothing {
  proved require have_same_public_data(first, second) and identical(first_tx, second_tx)
  claim result

  in_first = reply(() => send(edit first, edit first_tx, user, sent))
  in_second = reply(() => send(edit second, edit second_tx, user, sent))

  // These steps keep the search short.
  prove identical(first.ring, second.ring)
  prove identical(in_first, in_second)
  prove have_same_public_data(first, second)
  proof_only(
    identical(in_first, in_second)
      and have_same_public_data(first, second)
      and identical(first.promises, old first.promises)
      and identical(first.goals, old first.goals)
  )
}

type Answer = done | placed(waiting.Placement?) | named(UserName) | zone(Text?) | dated(Date)

fn send(edit db: State, edit tx: Tx, user: User, sent: PublicWrite) -> Answer {
  match sent {
    :ask(greeting) => waiting.ask(edit db, edit tx, greeting)
    :take_back => waiting.take_back(edit db, edit tx)
    :admit(staff, id) => return :placed(waiting.admit(staff, edit db, edit tx, id))
    :decline(staff, id) => waiting.decline(staff, edit db, id)
    :leave => circle.leave(edit db, edit tx)
    :remove(staff, id) => circle.remove(staff, edit db, id)
    :start_break(back_on) => breaks.start(edit db, edit tx, back_on)
    :change_return_date(change) => return :dated(breaks.change_date(edit db, edit tx, change))
    :come_back => breaks.come_back(edit db, edit tx)
    :rename(change) => return :named(account.rename(user, edit db, change))
    :set_wants_email(is_wanted) => account.set_wants_email(user, edit db, tx.now, is_wanted)
    :choose_zone(staff, change) => return :zone(time_zone.choose(staff, edit db, tx.now, change))
  }

  :done
}
