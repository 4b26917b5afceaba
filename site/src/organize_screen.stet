// Where organizers answer the people who have asked for a place.
import avatar { Avatar }
import icons { Icon }
import widgets/dialog
import widgets/relative_time { RelativeTime }
import widgets/toasts
import ../../src/circle { Member }
import ../../src/time_zone
import ../../src/waiting { Newcomer }
import ./quiet
import ./shell { Shell }
import ./time_zone_form { TimeZoneForm }
import ./week_names { monday_name }

view OrganizeScreen() at "/organize" in Shell {
  live newcomers = await Server.waiting.list()
  live members = await Server.circle.members()
  live zone_setting = await Server.time_zone.setting()

  <title>"Organize"</title>
  <header>
    <hgroup>
      <h1>"Waiting for a place"</h1>
      <p>{next_place(@members)}</p>
    </hgroup>
    <a class="button" href="/people"><Icon name={icons.mail}/>"Invite someone"</a>
  </header>
  if @newcomers.is_empty() {
    <p class="empty">
      "Nobody is waiting. Share this site's address, and people can ask for a place."
    </p>
  } else {
    <ul class="list newcomers">
      for newcomer in @newcomers {
        <NewcomerRow newcomer={newcomer} is_first={@members.is_empty()}/>
      }
    </ul>
  }
  <AwayList members={@members}/>
  <section class="setting">
    <hgroup>
      <h2>"The club's week"</h2>
      <p>
        "A week ends at midnight on Sunday in this time zone. Promises that are already made keep their deadlines."
      </p>
    </hgroup>
    <TimeZoneForm setting={@zone_setting}/>
  </section>
}

fn next_place(members: [Member]) -> Text {
  if members.is_empty() { return "The first person you admit will begin the ring." }
  overlooked = members.first_where(member => member.is_most_overlooked)
    else return "Everyone is away, so the next newcomer will have no watcher at first."
  watcher = overlooked.watcher else return "The next newcomer will pair up with {overlooked.name}."
  time = quiet.describe(overlooked.quiet_days)
  "The next newcomer goes between {watcher} and {overlooked.name}, the quietest link ({time})."
}

view AwayList(members: List<Member>) {
  if members.any(member => member.back_on is not none) {
    <section class="setting">
      <hgroup>
        <h2>"On a break"</h2><p>"They keep their places, and come back by themselves."</p>
      </hgroup>
      <ul class="list on-break">
        for member in members {
          back_on = member.back_on else continue
          <li>
            <Avatar name={member.name}/>
            <div>
              <strong>{member.name}</strong><small>"Away until {monday_name(back_on)}"</small>
            </div>
          </li>
        }
      </ul>
    </section>
  }
}

view NewcomerRow(newcomer: Newcomer, is_first: Bool) {
  <li tabindex="-1">
    <Avatar name={newcomer.name}/>
    <div>
      <strong>{newcomer.name}</strong>
      <small>
        "{newcomer.email} · asked " <RelativeTime at={newcomer.asked_at} is_past={true}/>
      </small>
      if not newcomer.greeting.is_blank() { <p class="written">{newcomer.greeting}</p> }
    </div>
    <button class="ghost" aria-label="Decline {newcomer.name}" on.click={await decline(newcomer)}>
      "Decline"
    </button>
    <button
      class="primary"
      aria-label="Admit {newcomer.name}"
      on.click={await admit(newcomer, is_first)}
    >
      "Admit"
    </button>
  </li>
}

fn admit(newcomer: Newcomer, is_first: Bool) {
  name = copy newcomer.name
  news = match await Server.waiting.admit(newcomer.id) {
    some(place) => "{place.watcher} now watches {name}, who watches {place.watched}."
    none if is_first => "{name} has begun the ring."
    none => "{name} is in the ring, and has no watcher yet."
  }

  toasts.show(news, kind: :success)
}

fn decline(newcomer: Newcomer) {
  if await dialog.confirm(
    "Decline {newcomer.name}?",
    detail: "They can ask again later.",
    accept: "Decline them",
  ) {
    await Server.waiting.decline(newcomer.id)
  }
}
