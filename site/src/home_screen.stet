// The first screen, which depends on whether the user is in the ring.
import ../../src/account
import ../../src/home { Overview }
import ./doorstep { AskForPlace, Waiting }
import ./own_promises { OwnPromise }
import ./promise_form { NewPromise }
import ./shell { Shell }
import ./week_names { date_range }

view HomeScreen() at "/" in Shell {
  live me = await Server.account.me()
  live overview = await Server.home.overview()

  match @me.standing {
    :outside => <AskForPlace/>
    :waiting => <Waiting is_organizer={@me.is_organizer}/>
    :seated => <ThisWeek overview={@overview}/>
  }
}

view ThisWeek(overview: Overview) {
  <title>"This week"</title>
  <header>
    <hgroup><h1>"This week"</h1><p>{date_range(overview.monday)}</p></hgroup>
  </header>
  <div class="columns halves">
    <div class="stack" id="mine">
      <h2>"Your promise"</h2>
      for card in overview.promises key card.subject.monday { <OwnPromise card={card}/> }
      <NewPromise free_weeks={overview.free_weeks} watcher={overview.watcher}/>
    </div>
  </div>
}
