// The club's weeks, which run from Monday to Sunday in its time zone.
import time
import tzdata
import zone { Zone }

pub data Week { monday: time.Date, starts: Moment, ends: Moment }

pub type Timing = ahead | running | over

pub fn Week.timing(self, now: Moment) -> Timing {
  if now >= @ends { :over } else if now >= @starts { :running } else { :ahead }
}

pub fn containing(moment: Moment, zone_name: Str) -> Week { week_in(load(zone_name), moment) }

// Returns the weeks that are over, from the one that has `moment` in it. Loading a zone is slow
// enough to notice over years of them, so this does it once.
pub fn over_since(moment: Moment, now: Moment, zone_name: Str) -> List<Week> {
  club_zone = load(zone_name)
  var over = List<Week>(), week = week_in(club_zone, moment)
  while week.ends <= now {
    over.push(week)
    week = week_in(club_zone, week.ends)
  }

  over
}

fn load(zone_name: Str) -> Zone {
  tzdata.load(zone_name) else panic("a zone's name is checked before it's saved")
}

fn week_in(club_zone: Zone, moment: Moment) -> Week {
  monday = club_zone.to_local(moment).date.monday()
  next_monday = monday.plus_days(7) else panic("it isn't the year 9999")
  Week { monday, starts: club_zone.start_of_day(monday), ends: club_zone.start_of_day(next_monday) }
}

// These are the weeks that someone can make a promise for.
pub fn this_and_next(now: Moment, zone_name: Str) -> List<Week> {
  claim result.size == 2

  this_week = containing(now, zone_name)
  [this_week, containing(this_week.ends, zone_name)]
}

// From one Monday to the next is one week.
pub fn count_from(earlier: time.Date, later: time.Date) -> Int {
  (later.day_number() - earlier.day_number()) / 7
}

// A count below zero goes back.
pub fn monday_after(monday: time.Date, count: Int) -> time.Date {
  monday.plus_days(7 * count) else panic("it isn't the year 9999")
}
