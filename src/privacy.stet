// Proves that a reply doesn't depend on any promise or goal that its caller may not read, or even
// on whether there is one. Nothing calls this code. Add a case here for each new export.
import calls { Edit, Seen }
import time { Date }
import server/backend { Now, Staff, Tx, User }
import ./access { visible_goal, visible_promise }
import ./account
import ./cards { Subject }
import ./check_ins
import ./circle
import ./goals
import ./home
import ./journal
import ./promise { NoteText, Outcome, Words }
import ./promising
import ./state { Goal, Greeting, PromiseKey, State, UserName }
import ./time_zone
import ./waiting

// These two clubs differ only in what's hidden from this user, though that may be any number of
// rows. They have the same ring, so the time of a check-in isn't a secret.
spec fn look_alike(first: State, second: State, user_id: Str) -> Bool {
  first.is_valid()
    and second.is_valid()
    and identical(second, State { ..first, promises: second.promises, goals: second.goals })
    and every key: PromiseKey {
      identical(visible_promise(first, user_id, key), visible_promise(second, user_id, key))
    }
    and every author: Text {
      visible_goal(first, user_id, author) == visible_goal(second, user_id, author)
    }
}

// A refusal can give a secret away too.
type Reply<T, E> = sent(T) | refused(E)

fn reply<T, E>(call: fn() -> T fails E) -> Reply<T, E> {
  :sent(call() catch refusal { return :refused(refusal) })
}

// ## Queries

// These are all the queries that take `db`.
pub type Query = overview | journal(before: Date?) | members | me | wants_email | zone(staff: Staff)

pub fn queries_keep_secrets(
  first: State,
  second: State,
  user: User,
  now: Now,
  asked: Query,
) -> ProofOnly<Bool> fails nothing {
  proved require look_alike(first, second, user.id)
  claim result

  match asked {
    :overview => overviews_agree(first, second, user, now)
    :journal(before) => journals_agree(first, second, user, now, before)
    :members => replies_agree(first, second, db => circle.members(user, db, now))
    :me => replies_agree(first, second, db => account.me(user, db))
    :wants_email => replies_agree(first, second, db => account.wants_email(user, db))
    :zone(staff) => replies_agree(first, second, db => time_zone.setting(staff, db))
  }
}

fn replies_agree<T, E>(
  first: State,
  second: State,
  ask: fn(State) -> T fails E,
) -> ProofOnly<Bool> {
  (in_first, in_second) = (reply(() => ask(first)), reply(() => ask(second)))
  proof_only(identical(in_first, in_second))
}

fn overviews_agree(first: State, second: State, user: User, now: Now) -> ProofOnly<Bool> {
  proved require look_alike(first, second, user.id)
  claim result

  proof cards_agree(first, second, user, user.id, now)
  proof if first.ring.watched_by(user.id) is some(id) { cards_agree(first, second, user, id, now) }
  prove every monday: Date {
    first.promises.has((user.id, monday)) == second.promises.has((user.id, monday))
  } by {
    own_rows_agree(first, second, user.id, (user.id, monday))
  }

  replies_agree(first, second, db => home.overview(user, db, now))
}

fn journals_agree(
  first: State,
  second: State,
  user: User,
  now: Now,
  before: Date?,
) -> ProofOnly<Bool> {
  proved require look_alike(first, second, user.id)
  claim result

  proof cards_agree(first, second, user, user.id, now)
  replies_agree(first, second, db => journal.mine(user, db, now, before))
}

proof fn own_rows_agree(first: State, second: State, user_id: Text, key: PromiseKey) {
  require look_alike(first, second, user_id) and key.0 == user_id
  claim first.promises.has(key) == second.promises.has(key)
  claim identical(first.promise_at(key), second.promise_at(key))
  claim identical(visible_promise(first, user_id, key), first.promise_at(key))
  claim identical(visible_promise(second, user_id, key), second.promise_at(key))
}

proof fn cards_agree(first: State, second: State, user: User, author: Text, now: Moment) {
  require look_alike(first, second, user.id)
  claim if cards.by_author(first, user, author, now) returns in_first
      and cards.by_author(second, user, author, now) returns in_second {
    identical(in_first, in_second)
  }

  promises_agree(first, second, user, author)
}

proof fn promises_agree(first: State, second: State, user: User, author: Text) {
  require look_alike(first, second, user.id)
  claim if access.promises_of(first, user, author) returns in_first
      and access.promises_of(second, user, author) returns in_second {
    identical(in_first, in_second)
  }

  if access.promises_of(first, user, author) returns in_first
      and access.promises_of(second, user, author) returns in_second {
    same_members_sorted(in_first, in_second, (a, b) => a.week.monday < b.week.monday)
  }
}

// ## Mutations of promises and goals

pub fn make_keeps_secrets(
  edit first: State,
  edit second: State,
  user: User,
  now: Now,
  monday: Date,
  words: Words,
) -> ProofOnly<Bool> fails nothing {
  proved require look_alike(first, second, user.id)
  claim result

  proof own_rows_agree(first, second, user.id, (user.id, monday))
  effects_agree(
    edit first,
    edit second,
    user.id,
    db => promising.make(user, edit db, now, monday, words),
  )
}

pub fn reword_keeps_secrets(
  edit first: State,
  edit second: State,
  user: User,
  now: Now,
  monday: Date,
  change: Edit<Words>,
) -> ProofOnly<Bool> fails nothing {
  proved require look_alike(first, second, user.id)
  claim result

  proof own_rows_agree(first, second, user.id, (user.id, monday))
  effects_agree(
    edit first,
    edit second,
    user.id,
    db => promising.reword(user, edit db, now, monday, change),
  )
}

pub fn withdraw_keeps_secrets(
  edit first: State,
  edit second: State,
  user: User,
  now: Now,
  seen: Seen<Subject>,
) -> ProofOnly<Bool> fails nothing {
  proved require look_alike(first, second, user.id)
  claim result

  effects_agree(
    edit first,
    edit second,
    user.id,
    db => promising.withdraw(user, edit db, now, seen),
  )
}

pub fn report_keeps_secrets(
  edit first: State,
  edit second: State,
  user: User,
  now: Now,
  monday: Date,
  outcome: Outcome?,
) -> ProofOnly<Bool> fails nothing {
  proved require look_alike(first, second, user.id)
  claim result

  proof own_rows_agree(first, second, user.id, (user.id, monday))
  effects_agree(
    edit first,
    edit second,
    user.id,
    db => promising.report(user, edit db, now, monday, outcome),
  )
}

pub fn write_note_keeps_secrets(
  edit first: State,
  edit second: State,
  user: User,
  now: Now,
  seen: Seen<Subject>,
  text: NoteText,
) -> ProofOnly<Bool> fails nothing {
  proved require look_alike(first, second, user.id)
  claim result

  effects_agree(
    edit first,
    edit second,
    user.id,
    db => check_ins.write_note(user, edit db, now, seen, text),
  )
}

pub fn mark_keeps_secrets(
  edit first: State,
  edit second: State,
  user: User,
  now: Now,
  seen: Seen<Subject>,
  outcome: Outcome,
  last_word: NoteText?,
) -> ProofOnly<Bool> fails nothing {
  proved require look_alike(first, second, user.id)
  claim result

  effects_agree(
    edit first,
    edit second,
    user.id,
    db => check_ins.mark(user, edit db, now, seen, outcome, last_word),
  )
}

pub fn set_goal_keeps_secrets(
  edit first: State,
  edit second: State,
  user: User,
  change: Edit<Goal>,
) -> ProofOnly<Bool> fails nothing {
  proved require look_alike(first, second, user.id)
  claim result

  effects_agree(edit first, edit second, user.id, db => goals.set(user, edit db, change))
}

// The clubs still look alike afterward, so a series of these calls learns no more than one does.
fn effects_agree<T, E>(
  edit first: State,
  edit second: State,
  user_id: Str,
  send: fn(edit State) -> T fails E,
) -> ProofOnly<Bool> {
  (in_first, in_second) = (reply(() => send(edit first)), reply(() => send(edit second)))
  proof_only(identical(in_first, in_second) and look_alike(first, second, user_id))
}
