// The last few weeks at a glance, with a bead for each.
import icons { Icon }
import locale
import time { Date }
import ../../src/journal { Journal }

const most_weeks_shown = 12

table Bead | label: Str {
  kept     | "kept"
  missed   | "missed"
  open     | "not marked yet"
  away     | "away"
  blank    | "no promise"
}

fn bead_for(mine: Journal, monday: Date) -> Bead {
  entry = mine.entries.first_where(it => it.monday == monday)
    else return if mine.weeks_away.has(monday) { :away } else { :blank }
  match entry.outcome {
    some(:kept) => :kept
    some(:missed) => :missed
    none => :open
  }
}

pub view WeekStrip(mine: Journal) {
  weeks_since_joining = (mine.this_monday.day_number() - mine.first_monday.day_number()) / 7
  weeks_shown = min(weeks_since_joining + 1, most_weeks_shown)

  <ol aria-label="Recent weeks">
    for place in 1..=weeks_shown {
      monday = mine.this_monday.plus_days(7 * (place - weeks_shown)) else continue
      bead = bead_for(mine, monday)
      <li>
        <span class="bead {bead.name}" role="img" aria-label={bead.label} data-tip={bead.label}>
          match bead {
            :kept => <Icon name={icons.check}/>
            :missed => <Icon name={icons.x}/>
            :open => <Icon name={icons.ellipsis}/>
            :away => <Icon name={icons.pause}/>
            :blank => {}
          }
        </span>
        <small class="muted">{locale.date(monday, :month_and_day)}</small>
      </li>
    }
  </ol>
}
