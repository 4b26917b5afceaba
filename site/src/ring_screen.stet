// Who watches whom, and how long each link has gone without a check-in.
import icons { Icon }
import router
import extra/data_table
import widgets/dialog
import widgets/toasts
import ../../src/account
import ../../src/circle { Member }
import ./quiet { Warmth }
import ./ring_picture { RingPicture }
import ./shell { Shell }
import ./taking_breaks { BreakOffer }
import ./week_names { monday_name }

view RingScreen() at "/ring" in Shell {
  live me = await Server.account.me()
  live members = await Server.circle.members()

  <title>"The ring"</title>
  <header>
    <hgroup>
      <h1>"The ring"</h1>
      <p>"Each arrow runs from a watcher to the person they look after."</p>
    </hgroup>
  </header>
  if @members.is_empty() {
    <p class="empty">"Nobody is in the ring yet. It begins when you admit someone."</p>
  } else {
    <div class="columns halves">
      <div class="stack">
        <RingPicture members={@members}/>
        if @members.any(member => member.watcher is not none) { <Legend/> }
      </div>
      <MemberTable members={@members} may_remove={@me.is_organizer}/>
    </div>
  }
  match @me.standing {
    :present => <BreakOffer><LeaveButton is_away={false}/></BreakOffer>
    :away(back_on) => <section>
      <div class="row">
        <p class="muted">"You're on a break until {monday_name(back_on)}."</p>
        <a class="button end" href="/">"Change or end it"</a>
        <LeaveButton is_away={true}/>
      </div>
    </section>
    :outside | :waiting => {}
  }
}

view LeaveButton(is_away: Bool) {
  <button on.click={await leave(is_away)}><Icon name={icons.log_out}/>"Leave the ring"</button>
}

view Legend() {
  <div class="legend muted">
    <p class="row">
      "Quiet for:"
      for warmth in Warmth.all {
        <span class="status {warmth.tone}">{warmth.label}</span>
      }
    </p>
    <p>"The dotted link has gone longest without a check-in, so the next newcomer joins there."</p>
  </div>
}

view MemberTable(members: List<Member>, may_remove: Bool) {
  live table =
    data_table.table(members, member => member.id, columns(may_remove), default_sort: "quiet_since")

  <div class="stack members">
    if members.size > 10 { <data_table.Search table={@table}/> }
    <data_table.Table table={@table} label="Members" cards={false}>
      view cell(member, field) { <Cell member={member} field={field}/> }
    </data_table.Table>
    if members.size > 25 { <data_table.Footer table={@table}/> }
  </div>
}

fn columns(may_remove: Bool) -> List<data_table.Column> {
  var shown: List<data_table.Column> = [
    data_table.column("name", "Member", cell_class: "person"),
    data_table.column("watcher", "Watched by", cell_class: "person"),
    data_table.column("quiet_since", "Quiet for", searchable: false),
  ]

  if may_remove { shown.push(data_table.actions_column("Remove")) }
  shown
}

view Cell(member: Member, field: Str) {
  match field {
    "name" => <strong>
      {member.name} if member.is_me { " (you)" }
    </strong>
    "watcher" => match member.back_on {
      some(monday) => <span class="muted">"Away until {monday_name(monday)}"</span>
      none => "{member.watcher else "Nobody yet"}"
    }
    "quiet_since" => if member.watcher is not none {
      <span class="status {quiet.warmth(member.quiet_days).tone}">
        {quiet.describe(member.quiet_days)}
      </span>
    }
    else => if not member.is_me {
      <button
        class="ghost icon small"
        aria-label="Remove {member.name}"
        data-tip="Remove from the ring"
        on.click={await remove(member)}
      >
        <Icon name={icons.user_minus}/>
      </button>
    }
  }
}

fn leave(is_away: Bool) {
  effect = if is_away {
    "Your break will end, and you'll lose your place."
  } else {
    "Your watcher will take over the person you look after, with any open promise."
  }

  afterward = "To come back, you'll need to be admitted again, and your next watcher will read your goal and open promises."
  detail = "{effect} You keep your own promises. {afterward}"
  if await dialog.confirm(
    "Leave the ring?",
    detail: detail,
    accept: "Leave",
    is_destructive: true,
  ) {
    await Server.circle.leave()
    router.push("/")
    toasts.show("You've left, and the ring has closed up.")
  }
}

fn remove(member: Member) {
  detail = if member.back_on is none {
    "Their watcher will take over the person they look after, with any open promise."
  } else {
    "Their break will end, and they'll lose their place."
  }

  if await dialog.confirm(
    "Remove {member.name}?",
    detail: detail,
    accept: "Remove them",
    is_destructive: true,
  ) {
    await Server.circle.remove(member.id)
  }
}
