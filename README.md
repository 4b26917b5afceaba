# The Check-In Ring

An accountability club arranged in a circle. Each member makes one promise a week, and their watcher reads it, cheers them on, and marks it kept or missed. Newcomers join at the link that has gone longest without a check-in, and the ring closes up when someone leaves. A member can take a break until one of the next eight Mondays, and keep their place. A watcher sees a row of that person's recent weeks, with a count and a streak, in which only their own marks show. Members also get a private journal with streaks, and an email on Mondays. NOTES.md has the rules.

## Starting it
    ADMIN_EMAIL=you@example.com ADMIN_PASSWORD=choose-a-long-one stet run --watch

That needs Node 22.15 or later. Open http://127.0.0.1:8081, sign in as the admin, and set the club's time zone under Organize. Others create an account and ask for a place, and you admit them there. Mail, such as the code to join, is printed in the terminal. With no settings the server still starts, but has no organizer. Admins appoint organizers under People, and can demote or disable each other.

To check a change, run `stet prove --thorough` and `stet test --thorough --scripts`, which needs Python 3 and Chromium. Run `stet accept` after changing a saved type.

Start reading at src/ring.stet and src/promise.stet, then src/state.stet for the rules and src/access.stet for who sees what. src/privacy.stet has the proofs about leaks. The page starts in site/src/app.stet.

## What's proved
### About saved data
These are proved for every mutation and job, including any that's added later, and are checked again at each save.
- With two or more members present, each watches the next one who is present, is watched by one, and can be reached from any other. Nobody watches themselves, and someone who is away has no link.
- A newcomer goes into the link whose clock is oldest, or in a tie the first of them, directly before the person they'll watch. If nobody is present, they're listed first. Everyone else keeps their order, so a leaver's watcher inherits the person whom they watched, and a returner gets their own place back.
- Only you start your break or choose its date. It starts at that moment, and the date is one of the next eight Mondays. Nobody else can bring you back before that Monday has begun in the club's zone.
- A link's clock restarts when an admission makes that link, or when its watcher writes a note on that person's promise or marks it. It restarts at that moment. When someone's watcher leaves or goes away, their clock goes back to their last check-in, or to their own admission, so a newcomer who passes through can't hide how long they've waited. A returner's clock counts from there too, and from then on leaves out the time that they were away. Nothing else moves a clock.
- Only an organizer admits someone, and only if they asked. Only you or an organizer can remove you.
- Only a member who is present makes a promise, never for a week that's over, and nobody has two for one week.
- Only its author writes a promise, and it can't be reworded or withdrawn once a watcher has checked in or its week is over. Only the current watcher marks it, and never early. A marked promise never changes. Nobody can forge or edit a note, or add more than 50 to a promise.
- Only you set your goal, or turn your emails on or off. Only you or an organizer can set your name, and only an organizer the time zone.

### About who can read what
- A query or a mutation can look inside a saved promise or goal through just one function, which opens it for the author and the current watcher, and for nobody else.
- Looking up someone's promises gives their author all of them, and their watcher the open ones and those that this watcher marked. Anyone else gets none. So a new watcher doesn't get what someone else marked, someone who has left or is away reads nobody else's, and nobody reads theirs.
- No reply or refusal depends on a promise or a goal that its caller may not read, or on whether there is one. A mutation changes no promise but the one that it names, and copies none to another table.

That last proof covers only the exports that src/privacy.stet lists. Today it leaves out `waiting.list`, `account.is_admin`, joining, signing in, passwords and everything in src/people.stet. The compiler keeps all of those, the emails and any new export from looking inside a promise or a goal, but not from finding out whether there is one. The proof says nothing of panics or how long a reply takes. The links' clocks aren't secret, so members and organizers can tell when someone was checked in on, and therefore that they had a promise.

### About recent weeks
- The first screen is sent the recent weeks and the streak of the person whom you look after now, and none if that's nobody. It gets them from a query, which the compiler keeps from changing anything, so looking is no check-in.
- The row has at most six weeks, oldest first and with no gaps, and ends with last week. A week has a promise in it just when there's one that you may read, and then has that promise's mark. So every mark in it is your own. The proof about replies, above, covers the streak too. How far back the row goes, which weeks are away, the count and the streak's length are only tested.

### About valid requests
- A valid request to ask for a place, admit, leave, remove, start a break, change its date, come back or set a goal is carried out. So is one to make, reword, withdraw, report on, write a note on or mark a promise, and what's saved is what was sent. A report, a note, a mark or a withdrawal is refused unless its sender saw the promise's present words. That's proved of each mutation, and not of the sign-in and the route that lead to it.

### Where all of these stop
The proofs trust Stet's store, including that it saves changes one at a time. They take as given who is signed in, their role, the server's time, and when each week starts and ends. They don't cover the page, or a call that panics.

Organizers are trusted, and need no second organizer's agreement. One can become the watcher of anyone who is present, and so read their open promises and goal, by removing the people in between, by admitting themselves again and again and writing a note each time, or by admitting spare accounts of their own. Once the spare accounts have left, only the neighbors' emails and the server's log show it. By changing the time zone, they can also move the end of a break by about a day.

## What's only checked at run time
- When the server starts on data that another release saved, it checks that each promise is saved under its own author and week, and otherwise won't start. The proofs about reading and about valid requests rest on that. No other rule is checked against older changes.

## What's only tested
- That the routes which the proof leaves out don't show whether there is a promise. Scenes try the app's routes as a bystander, an admin, a visitor, a new watcher, a watcher who was replaced, has left, was removed or is away, and the last watcher of an author who has left, was removed or is away.
- Which of the promises that you may read are on the first screen and in the journal, and that each card shows what was saved. Drawn histories of up to ten weeks, with five people, their breaks and some restarts, compare what's accepted, and what the screens are sent, including a watcher's recent weeks and streak, with a plain model.
- That people come back within the hour. The hourly job's step is proved to end just the breaks that are due, but not to run on time.
- Neighbors who leave, go away or come back at once, other races, old screens, lost replies, crashes and restarts. Each simulated race runs in under ten orders.
- Which week a moment falls in, in every zone that can be chosen. Streaks, the record of past breaks, which weeks count as away, emails, accounts, and everything that the page shows.
- Size. The largest ring that's tested has 200 members. Checking a change takes time that grows with the square of the ring's size, so it's meant for hundreds of people, and not many thousands.

## Stet's parts
The page uses the starter's look, data_table, zoomable, dialog, toasts, menus, tooltips, combobox, relative_time, avatar and icons. It leaves out tabs, since each screen has its own address. The waiting list, Organize's list of who is away and the accounts are plain lists and not data tables, since their rows have no columns to compare.

## Putting it online
For a hosting service, run `stet release --verify --target x86_64-linux-gnu` and then `stet deploy docker`, which adds a Dockerfile and out/backup. Ship everything in out/, and give it these settings. `stet doc DEPLOY BACKUPS` has the rest.
- HOST=0.0.0.0 serves other machines, and PORT is 8080 by default. HOSTS lists the names that people call it by, separated by commas, such as notes.example.com or a router's nas.lan or nas.fritz.box. The server refuses any other, apart from an address or a local name such as localhost.
- STET_BEHIND_PROXY=https says that a proxy in front of it handles TLS. With no proxy, as on a local network, set it to `none`. Passwords and cookies then travel unencrypted.
- DATA is the folder that it saves in, which has to be on a disk that lasts. After the first start, set DATA_THERE=1, so that it won't start empty if that disk is missing. Back it up with `out/backup --from FOLDER --to NEW_FOLDER`, and never with cp.
- ADMIN_EMAIL and ADMIN_PASSWORD add an admin. Use an address that's yours, since its mail can reset the password. If no admin can sign in, a new address adds another.
- SMTP is the mail relay's HOST:PORT, and SMTP_LOGIN is user:password@HOST if it needs a login. MAIL_FROM is the sender's address, and SITE_URL is where a mail's links lead.
