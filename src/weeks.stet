// The club's weeks, which run from Monday to Sunday in its time zone.
import time
import tzdata

pub data Week { monday: time.Date, starts: Moment, ends: Moment }

pub type Timing = ahead | running | over

pub fn Week.timing(self, now: Moment) -> Timing {
  if now >= @ends { :over } else if now >= @starts { :running } else { :ahead }
}

pub fn containing(moment: Moment, zone_name: Str) -> Week {
  zone = tzdata.load(zone_name) else panic("a zone's name is checked before it's saved")
  monday = zone.to_local(moment).date.monday()
  next_monday = monday.plus_days(7) else panic("it isn't the year 9999")
  Week { monday, starts: zone.start_of_day(monday), ends: zone.start_of_day(next_monday) }
}

// These are the weeks that someone can make a promise for.
pub fn this_and_next(now: Moment, zone_name: Str) -> List<Week> {
  claim result.size == 2

  this_week = containing(now, zone_name)
  [this_week, containing(this_week.ends, zone_name)]
}
