// How the page names a week.
import locale
import time { Date }

pub fn date_range(monday: Date) -> Text {
  sunday = monday.plus_days(6) else monday
  "{locale.date(monday, :month_and_day)} – {locale.date(sunday, :month_and_day)}"
}

pub fn monday_name(monday: Date) -> Text {
  "{locale.date(monday, :weekday)}, {locale.date(monday, :month_and_day)}"
}
