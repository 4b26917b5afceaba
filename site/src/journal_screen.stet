// Someone's own record, and every promise that they've made.
import locale
import time { Date }
import ../../src/journal { Journal }
import ./promise_card { PromiseCard }
import ./shell { Shell }
import ./week_strip { OwnWeeks }

view JournalScreen(before: Date? = none) at "/journal" in Shell {
  live mine = await Server.journal.mine(before)

  <title>"Your journal"</title>
  <header>
    <hgroup>
      <h1>"Your journal"</h1><p>"Every promise you've made. Only you see this page."</p>
    </hgroup>
  </header>
  if not @mine.has_promised {
    <p class="empty">"Your journal begins with your first promise."</p>
    if not @mine.weeks_away.is_empty() { <OwnWeeks weeks={@mine.weeks}/> }
  } else {
    <Figures mine={@mine}/>
    <OwnWeeks weeks={@mine.weeks}/>
    <div class="journal">
      for card in @mine.promises key card.subject.monday { <PromiseCard card={card}/> }
    </div>
    <nav class="row" aria-label="Pages">
      if before is not none { <a href="/journal">"Newest promises"</a> }
      if @mine.has_older and @mine.promises.last() is some(oldest) {
        <a class="end" href="/journal?before={oldest.subject.monday}">"Older promises"</a>
      }
    </nav>
  }
}

view Figures(mine: Journal) {
  record = mine.record
  marked = record.kept + record.missed

  <dl class="stats">
    <div>
      <dt>"Promises kept"</dt>
      <dd>
        if marked == 0 { "–" } else { "{record.kept} of {marked}" }
      </dd>
    </div>
    <div>
      <dt>"Share kept"</dt>
      <dd>
        if marked == 0 { "–" } else { {locale.percent(F64(record.kept) / F64(marked))} }
      </dd>
    </div>
    <div><dt>"Current streak"</dt><dd>{record.streak.with_noun("week", "weeks")}</dd></div>
    <div><dt>"Best streak"</dt><dd>{record.best_streak.with_noun("week", "weeks")}</dd></div>
  </dl>
}
