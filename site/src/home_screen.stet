// The first screen, which depends on whether the user is in the ring.
import ../../src/account
import ../../src/home { Overview }
import ./doorstep { Doorstep }
import ./goal_line { GoalLine, OwnGoal }
import ./neighbors { Neighbors }
import ./own_promises { OwnPromise }
import ./promise_form { NewPromise }
import ./shell { Shell }
import ./taking_breaks { BreakOffer, OnBreak }
import ./watching { MarkReminder, WatchedPromises }
import ./week_names { date_range }
import ./week_strip { WatchedWeeks }

view HomeScreen() at "/" in Shell {
  live me = await Server.account.me()
  live overview = await Server.home.overview()

  match @me.standing {
    :outside | :waiting => <Doorstep me={@me} overview={@overview}/>
    :present => <ThisWeek own_name={@me.name} overview={@overview}/>
    :away(back_on) => <OnBreak back_on={back_on} overview={@overview}/>
  }
}

view ThisWeek(own_name: Str, overview: Overview) {
  <title>"This week"</title>
  if overview.watched is some(watched) { <MarkReminder watched={watched}/> }
  <header>
    <hgroup><h1>"This week"</h1><p>{date_range(overview.monday)}</p></hgroup>
    if overview.watcher is some(watcher) and overview.watched is some(watched) {
      <Neighbors watcher={watcher} own_name={own_name} watched={watched.name}/>
    }
  </header>
  <div class="columns halves">
    <div class="stack" id="mine">
      <h2>"Your promise"</h2>
      <OwnGoal goal={overview.goal}/>
      for card in overview.promises if card.timing is not :over key card.subject.monday {
        <OwnPromise card={card}/>
      }
      <NewPromise free_weeks={overview.free_weeks} watcher={overview.watcher}/>
      for card in overview.promises.reversed() if card.timing is :over key card.subject.monday {
        <OwnPromise card={card}/>
      }
    </div>
    <div class="stack" id="theirs">
      if overview.watched is some(watched) {
        <h2>"Looking after {watched.name}"</h2>
        <GoalLine goal={watched.goal}/>
        // The key keeps a half-written note from being sent to the next person.
        <WatchedPromises key={watched.id} watched={watched}/>
        <WatchedWeeks name={watched.name} recent={watched.recent}/>
      } else {
        <h2>"Nobody to look after yet"</h2>
        <p class="empty">
          "You're the only one in the ring for now. When someone joins or comes back from a break, you'll watch each other."
        </p>
      }
    </div>
  </div>
  <BreakOffer/>
}
