// The club's two emails. Neither depends on any promise, since a mailbox outlasts being someone's
// watcher.
import error
import json { Json }
import smtp
import unicode
import server/jobs
import server/mail
import server/saved_state { Tx }
import ./account { name_of }
import ./account_mail
import ./mail_settings { Mailer }
import ./ring { Ring }
import ./state { database, State }
import ./weeks

type Occasion = new_neighbor | new_week

data Letter { member: Text, occasion: Occasion }
Letter is Json { is_saved = true }

data Letters {}

Letters is jobs.Queue {
  name = "letters"
  Value = Letter
}

// Writes to each newcomer and returner, and to everyone present who has a different neighbor.
pub fn announce_changes(before: Ring, after: Ring, edit tx: Tx) {
  if after == before { return }
  for seat in after.seats {
    if seat.away is not none { continue }
    member = seat.member
    is_unchanged = before.is_present(member)
      and before.watcher_of(member) == after.watcher_of(member)
      and before.watched_by(member) == after.watched_by(member)
    if not is_unchanged {
      Letters {}.add(edit tx, member, Letter { member, occasion: :new_neighbor })
    }
  }
}

pub fn greet_new_week(edit db: State, edit tx: Tx) {
  week = weeks.containing(tx.now, db.time_zone)
  is_monday_by_day = 8h <= tx.now - week.starts < 24h
  if not is_monday_by_day or db.greeted_monday == week.monday { return }
  db.greeted_monday = week.monday
  for seat in db.ring.seats {
    if seat.away is not none { continue }
    Letters {}.add(edit tx, "everyone", Letter { member: seat.member, occasion: :new_week })
  }
}

// Sends the letters until the server stops. account_mail.stet logs what's wrong with the settings.
pub fn send_all() {
  (mailer, site_url) = account_mail.read_settings() catch _ { return }
  Letters {}.run_calls(database, :one_peer, job => send(mailer, site_url, job.value))
}

// A letter may have waited, so it describes the ring as it is now.
fn send(mailer: Mailer, site_url: Href, letter: Letter) {
  db = database.state()
  if not db.ring.is_present(letter.member) or db.unsubscribed.has(letter.member) { return }
  email = database.members().get(letter.member)?.name else return
  address =
    smtp.Address.parse_international(email) else fail jobs.give_up(error.other("bad address"))
  settings_url: Href = "{site_url}/account"
  message = smtp.Mail {
    sender: smtp.Mailbox { name: "The Check-In Ring", address: mailer.sender },
    to: [smtp.Mailbox { name: "", address }],
    subject: subject(letter.occasion),
    text: "{neighbors(db, letter.member)}\n\nMake your promise, and check in: {site_url}\n\nTo stop these emails: {settings_url}\n",
  }

  with mail.Transport = mailer.relay { jobs.require_sent(mail.try_send("", message)) }
}

table subject(occasion: Occasion) -> Str {
  :new_neighbor => "Your place in the ring"
  :new_week     => "A new week in the ring"
}

fn neighbors(db: State, member: Str) -> Text {
  (some(watcher), some(watched)) = (db.ring.watcher_of(member), db.ring.watched_by(member))
    else return "You're the only one in the ring for now."
  "You look after {name_on_one_line(db, watched)}, and {name_on_one_line(db, watcher)} looks after you."
}

// A name can hold line breaks, with which its owner could add a paragraph in the club's voice.
fn name_on_one_line(db: State, member: Str) -> Text {
  name = name_of(db, member)
  parts = unicode.split_where(name, it => it.is_space() or unicode.category(it) is :control)
  parts.filter(part => not part.is_empty()).join(" ")
}
