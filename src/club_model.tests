// A plain model of NOTES.md, for history.tests. It shares no logic with the server. It keeps each
// member's watcher and every break where the server keeps a list, and it numbers the weeks.
import ./helpers { monday, server_time, this_week }
import ./promise { Outcome, Words }

pub const names: List<Text> = ["Ann", "Bo", "Cy", "Di", "Ed"]

// People are numbered as in `names`. Someone who is alone is linked to themselves, and someone who
// is away has no link.
pub data Link { watcher: Int, quiet_since: Moment }
pub data Slot { author: Int, week: Int }

pub data Verdict { outcome: Outcome, watcher: Int, at: Moment }

pub data Pledge {
  words: Words,
  writers: List<Int> = [],
  report: Outcome? = none,
  mark: Verdict? = none,
}

pub data Absence { since: Moment, until_week: Int }
pub data PastBreak { person: Int, since: Moment, until: Moment }

pub data Club {
  order: List<Int> = [],
  links: Map<Int, Link> = Map(),
  last_check_ins: Map<Int, Moment> = Map(),  // or when they were admitted, if that's later
  away: Map<Int, Absence> = Map(),
  past_breaks: List<PastBreak> = [],
  first_weeks: Map<Int, Int> = Map(),  // when each person was first admitted
  asking: Set<Int> = Set(),
  pledges: Map<Slot, Pledge> = Map(),
}

pub type Move =
  | ask
  | admit
  | decline
  | leave
  | remove
  | go_away
  | change_date
  | come_back
  | make
  | reword
  | withdraw
  | report
  | note
  | mark

// The organizer admits, declines or removes `person`, who makes any other move themselves. With
// `has_old_screen`, they're looking at words that the promise no longer has. A break is until
// the slot's week.
pub data Step {
  move: Move,
  person: Int,
  slot: Slot,
  words: Words,
  outcome: Outcome,
  has_old_screen: Bool = false,
}

pub fn Club.watcher_of(self, person: Int) -> Int? {
  watcher = try @links.get(person)?.watcher
  if watcher == person { none } else { watcher }
}

pub fn Club.watched_by(self, person: Int) -> Int? {
  try @links.keys().first_where(other => @watcher_of(other) == person)
}

pub fn Club.allows(self, step: Step) -> Bool {
  Step { move, person, slot, outcome, .. } = step
  match move {
    :ask => return not @order.has(person)
    :admit | :decline => return @asking.has(person)
    :leave | :remove => return @order.has(person)
    :go_away => return @links.has(person) and 1 <= slot.week - this_week() <= 8
    :change_date => return @away.has(person) and 1 <= slot.week - this_week() <= 8
    :come_back => return @away.has(person)
    :make =>
      return @links.has(person) and not @pledges.has(slot) and 0 <= slot.week - this_week() <= 1
    else => {}
  }

  pledge = @pledges.get(slot) else return false
  if step.has_old_screen { return false }
  (has_begun, is_over) = (slot.week <= this_week(), slot.week < this_week())
  is_watcher = @watcher_of(slot.author) == person
  pledge.mark is none and match move {
    :report => has_begun
    :note => is_watcher or person == slot.author
    :mark => is_watcher and has_begun and (outcome is :kept or is_over or pledge.report == :missed)
    else => not is_over and pledge.writers.all(writer => writer == person)
  }
}

pub fn Club.apply(edit self, step: Step, now: Moment) {
  Step { move, person, slot, words, outcome, .. } = step
  match move {
    :ask => _ = @asking.add(person)
    :admit => @seat(person, now)
    :decline => _ = @asking.swap_remove(person)
    :leave | :remove => {
      if @away.has(person) { @end_break(person, now) } else { @unlink(person) }
      @order.retain(other => other != person)
    }
    :go_away => {
      @unlink(person)
      @away[person] = Absence { since: now, until_week: slot.week }
    }
    :change_date => {
      edit absence = @away.get(person) else never
      absence.until_week = slot.week
    }
    :come_back => @relink(person, now)
    :make => @pledges[slot] = Pledge { words }
    :reword => @pledges[slot] = Pledge { words, writers: @pledges.get(slot)?.writers else never }
    :withdraw => _ = @pledges.swap_remove(slot)
    :report | :note | :mark => {
      edit pledge = @pledges.get(slot) else never
      match move {
        :report => pledge.report = outcome
        :note => pledge.writers.push(person)
        else => pledge.mark = Verdict { outcome, watcher: person, at: now }
      }

      if person != slot.author {
        @links[slot.author] = Link { watcher: person, quiet_since: now }
        @last_check_ins[slot.author] = now
      }
    }
  }
}

fn Club.seat(edit self, newcomer: Int, now: Moment) {
  _ = @asking.swap_remove(newcomer)
  if not @first_weeks.has(newcomer) { @first_weeks[newcomer] = this_week() }
  @last_check_ins[newcomer] = now
  present = @order.filter(person => @links.has(person))
  overlooked = present.min_by(person => @links.get(person)?.quiet_since else never) else newcomer
  @order.insert(@order.find(overlooked) else 0, newcomer)
  @links[newcomer] = Link {
    watcher: @links.get(overlooked)?.watcher else newcomer,
    quiet_since: now,
  }

  @links[overlooked] = Link { watcher: newcomer, quiet_since: now }
}

fn Club.unlink(edit self, leaver: Int) {
  watched = @watched_by(leaver)
  heir = @links.swap_remove(leaver)?.watcher else never
  if watched is some(person) {
    @links[person] = Link { watcher: heir, quiet_since: @whole_wait(person) }
  }
}

fn Club.end_break(edit self, person: Int, now: Moment) {
  since = @away.swap_remove(person)?.since else never
  @past_breaks.push(PastBreak { person, since, until: now })
}

fn Club.relink(edit self, returner: Int, now: Moment) {
  @end_break(returner, now)
  place = @order.find(returner) else never
  onward = @order[place..] + @order[..place]
  watched = onward.first_where(person => @links.has(person)) else returner
  watcher = @links.get(watched)?.watcher else returner
  if edit @links.get(watched) is some(link) { link.watcher = returner }
  @links[returner] = Link { watcher, quiet_since: @whole_wait(returner) }
}

// Where a clock starts if it counts all the time since the last check-in, apart from breaks.
fn Club.whole_wait(self, person: Int) -> Moment {
  last = @last_check_ins.get(person) else never
  taken = @past_breaks.filter(it => it.person == person and it.since >= last)
  last + Duration.from_ms(taken.sum(it => (it.until - it.since).ms()))
}

// Brings back those whose Monday has come, and returns how many there were.
pub fn Club.catch_up(edit self) -> Int {
  var count = 0
  for person, absence in copy @away {
    if absence.until_week > this_week() { continue }
    @relink(person, monday(absence.until_week).start_of_day())
    count += 1
  }

  count
}

// What a card says, with names in place of numbers.
pub data Shown {
  week: Int,
  words: Text,
  writers: List<Text>,
  report: Outcome?,
  mark: (Outcome, Text)?,
}

pub fn Club.journal(self, author: Int) -> List<Shown> {
  @cards_of(author, (_, _) => true).reversed()
}

pub fn Club.first_screen(self, reader: Int, author: Int) -> List<Shown> {
  @cards_of(author, (week, mark) => {
    (reader == author or reader == mark.watcher)
      and (week >= this_week() or server_time() - mark.at < 72h)
  })
}

// These are oldest first, and include all the open ones.
fn Club.cards_of(self, author: Int, shows_marked: fn(Int, Verdict) -> Bool) -> List<Shown> {
  var found = List<Shown>()
  for slot, pledge in @pledges {
    if slot.author != author { continue }
    if pledge.mark is some(verdict) and not shows_marked(slot.week, verdict) { continue }
    found.push(Shown {
      week: slot.week,
      words: pledge.words,
      writers: pledge.writers.map(writer => names[writer]),
      report: pledge.report,
      mark: pledge.mark.map(mark => (mark.outcome, names[mark.watcher])),
    })
  }

  found.sorted_by(card => card.week)
}

// ## Recent weeks

pub type Sign = kept | missed | waiting | away | blank

pub fn Club.recent_weeks(self, reader: Int, author: Int) -> List<(Int, Sign)> {
  var row = List<(Int, Sign)>()
  for week in this_week() - 6..this_week() {
    if week >= (@first_weeks.get(author) else never) {
      row.push((week, @sign(reader, author, week)))
    }
  }

  row
}

// This counts back from today, where the server counts forward from the first promise.
pub fn Club.streak(self, reader: Int, author: Int) -> Int {
  var streak = 0
  for week in reverse 0..=this_week() {
    match @sign(reader, author, week) {
      :kept => streak += 1
      :missed => return streak
      :blank if week < this_week() => return streak
      else => {}
    }
  }

  streak
}

fn Club.sign(self, reader: Int, author: Int, week: Int) -> Sign {
  if @pledges.get(Slot { author, week }) is some(pledge) {
    verdict = pledge.mark else return :waiting
    if verdict.watcher == reader {
      return if verdict.outcome is :kept { :kept } else { :missed }
    }
  }

  if @was_away(author, week) { :away } else { :blank }
}

pub fn Club.open_while_away(self, author: Int) -> List<Int> {
  open = @cards_of(author, (_, _) => false).map(card => card.week)
  open.filter(week => week < this_week() and @was_away(author, week))
}

// Someone who has a watcher is present, so all of their breaks have ended.
fn Club.was_away(self, author: Int, week: Int) -> Bool {
  taken = @past_breaks.filter(it => it.person == author)
  (starts, ends) = (monday(week).start_of_day(), monday(week + 1).start_of_day())
  time_away = taken.sum(it => max((min(it.until, ends) - max(it.since, starts)).ms(), 0))
  time_away > 84h.ms()
}
