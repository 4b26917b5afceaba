// The last few weeks at a glance, with a bead for each.
import icons { Icon }
import locale
import time { Date }
import ../../src/recent_weeks { RecentWeeks }
import ../../src/timeline { PastWeek }

// To a watcher, a blank week may have had a promise that someone else marked.
table Bead | own_label: Str   | watcher_label: Str {
  kept     | "kept"           | "kept"
  missed   | "missed"         | "missed"
  open     | "not marked yet" | "waiting for a mark"
  away     | "away"           | "away"
  blank    | "no promise"     | "nothing to show"
}

fn bead_for(week: PastWeek) -> Bead {
  promised = week.entry else return if week.is_away { :away } else { :blank }
  match promised.outcome {
    some(:kept) => :kept
    some(:missed) => :missed
    none => :open
  }
}

pub view OwnWeeks(weeks: List<PastWeek>) {
  <ol aria-label="Recent weeks">
    for week in weeks key week.monday {
      bead = bead_for(week)
      <Week monday={week.monday} bead={bead} label={bead.own_label}/>
    }
  </ol>
}

pub view WatchedWeeks(name: Str, recent: RecentWeeks) {
  beads = recent.weeks.map(week => bead_for(week))
  kept = beads.count(bead => bead is :kept)
  marked = beads.count(bead => bead is :kept | :missed)

  if not beads.is_empty() {
    <div class="stack recent">
      <div class="row">
        <h3>"Recent weeks"</h3>
        if marked > 0 { <span class="figure">"Kept {kept} of {marked}"</span> }
        if recent.streak > 0 {
          <span class="figure success">"Streak: {recent.streak.with_noun("week", "weeks")}"</span>
        }
      </div>
      <ol aria-label="{name}'s recent weeks">
        for i, week in recent.weeks key week.monday {
          <Week monday={week.monday} bead={beads[i]} label={beads[i].watcher_label}/>
        }
      </ol>
      <small class="muted">"Only the marks that you made yourself show or count here."</small>
    </div>
  }
}

view Week(monday: Date, bead: Bead, label: Str) {
  <li>
    <span class="bead {bead.name}" role="img" aria-label={label} data-tip={label}>
      match bead {
        :kept => <Icon name={icons.check}/>
        :missed => <Icon name={icons.x}/>
        :open => <Icon name={icons.ellipsis}/>
        :away => <Icon name={icons.pause}/>
        :blank => {}
      }
    </span>
    <small class="muted">{locale.date(monday, :month_and_day)}</small>
  </li>
}
