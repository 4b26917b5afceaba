# The Check-In Ring

An accountability club arranged in a circle. Each member makes one promise a week, and their watcher reads it, cheers them on, and marks it kept or missed. Newcomers join at the link that has gone longest without a check-in, and the ring closes up when someone leaves. A member can take a break until one of the next eight Mondays, and keep their place, though their promises keep their deadlines. Someone who has left still has their goal and open promises on their first screen, since their next watcher will read them. A watcher sees a row of that person's recent weeks, with a count and a streak, in which only their own marks show. Members also get a private journal with streaks, and an email on Mondays. NOTES.md has the rules.

## Starting it
    ADMIN_EMAIL=you@example.com ADMIN_PASSWORD=choose-a-long-one stet run --watch

That needs Node 22.15 or later. Open http://127.0.0.1:8081, sign in as the admin, and set the club's time zone under Organize. Others create an account and ask for a place, and you admit them there. Mail, such as the code to join, is printed in the terminal. With no settings the server still starts, but has no organizer. Admins appoint organizers under People, and can demote or disable each other.

Demoting or disabling an admin withdraws every unaccepted invitation for an organizer or admin, and People says which went. **Accounts that have already accepted stay,** with their roles, even if that admin invited or promoted them. So look through People for any organizer or admin that you don't know. If an earlier release demoted or disabled an admin, look for such invitations too, since it withdrew none. An invitation for a member stays. A remaining admin may still promote that account, and its link then gives the new role.

To check a change, run `stet prove --thorough` and `stet test --thorough --scripts`, which needs Python 3 and Chromium. Run `stet accept` after changing a saved type.

Start reading at src/ring.stet and src/promise.stet, then src/state.stet for the rules and src/access.stet for who sees what. src/privacy.stet has the proofs about leaks. The page starts in site/src/app.stet.

## What's proved
A member is *present* unless they're on a break. A *check-in* is a watcher's note or mark. Each link has a *clock*, which shows how long it has gone without one.

### About the ring and the promises
These hold for every change that the server saves, including any kind that's added later.
- With two or more members present, they form exactly one ring, in which each watches the next. Nobody watches themselves, and someone who is away has no link.
- A newcomer goes into the link whose clock has run longest, or the first of them in a tie. They're listed just before the person they'll watch, or first if nobody is present.
- Members never change order. So a leaver's watcher inherits the person whom the leaver watched, and someone who comes back from a break gets their own place.
- Only an organizer admits someone, and only if they asked. Only you or an organizer can remove you.
- Only you start your break or choose its date. It starts at once, and the date is one of the next eight Mondays. Nobody else can bring you back before that Monday.
- A link's clock restarts at each check-in, and both of a newcomer's links start at their admission.
- When your watcher leaves or goes away, your link's clock counts from the last check-in on you, or else from your admission. So a newcomer who passes through can't hide how long you've waited. It counts from there when you come back from a break too, leaving out your time away. Nothing else moves a clock.
- Only a member who is present makes a promise, and never for a week that's over. Nobody has two for one week.
- Only its author writes a promise. They can't reword or withdraw it once a watcher has checked in or its week is over.
- Only the current watcher marks a promise. They can mark it kept as soon as its week begins. They can't mark it missed until the week is over, unless its author has said that they missed it. A marked promise never changes.
- Nobody can forge or edit a note, and each person can add at most 50 to a promise.
- Only you set your goal or change your email setting. Only you or an organizer can set your name, and only an organizer the time zone.

### About who can read what
These hold for the calls that src/privacy.stet lists, which include every one that reads a promise or a goal today.
- Only its author and their current watcher can read a promise or a goal. So someone who has left or is away reads nobody else's, and nobody else reads theirs.
- Authors can read all of their own promises. A watcher can read the open ones and those that they marked themselves, but not what someone else marked.
- No reply or refusal gives away a promise or a goal that you may not read, or even whether there is one. The exception is the clocks: members and organizers can tell when someone was checked in on, and so that they had a promise.
- A call changes no promise but the one that it names, and copies none into the club's other records.

The list leaves out the emails, the waiting list, joining, signing in, passwords, `account.is_admin` and everything in src/people.stet. None of those reads a promise, but it isn't proved that they hide whether there is one. A call that's added later isn't covered until it's listed, and could leak a promise while every proof still passes.

### About recent weeks
- Your first screen is sent the recent weeks and the streak of the person you look after now, and none if that's nobody. Looking at them changes nothing, so it's no check-in.
- The row has at most six weeks, oldest first and with no gaps, and ends with last week.
- A week shows a promise, with its mark, exactly when there's one that you may read. So every mark in the row is your own.
- The streak gives away nobody else's marks either. It can therefore be shorter or longer than the one in that person's journal.

How far back the row goes, which weeks are away, which open promises' cards say so, the count and the streak's length are only tested.

### About valid requests
- A valid request to ask for a place, admit, leave, remove, start a break, change its date, come back or set a goal is carried out.
- So is one to make, reword, withdraw, report on, write a note on or mark a promise. For these, what's saved is what was sent.
- A report, a note, a mark or a withdrawal is refused if the promise's words aren't the ones that its sender saw.

### Where all of these stop
The proofs trust Stet's store, including that it saves changes one at a time. They take as given who is signed in, their role, the server's time, and when each week starts and ends. They don't cover the page, how a request reaches the code that handles it, how long a reply takes, or a call that panics.

Whoever runs the server is trusted. Promises and goals are saved as plain text, so anyone who can read the data folder can read them, and a withdrawn promise can stay in its files.

Organizers are trusted too, and need no second organizer's agreement.
- One can become the watcher of anyone who is present, and so read their open promises and goal. They can do it by removing the people in between, by admitting themselves again and again and writing a note each time, or by admitting spare accounts of their own. Once the spare accounts have left, only the neighbors' emails and the server's log show it.
- By changing the time zone, one can move the turn of the week by about a day. That can end a break early or late, or let people promise for a week that had just ended.

## What's only checked at run time
- When the server starts on data that another release saved, it checks that each promise is saved under its own author and week, and otherwise won't start. The proofs about reading and about valid requests rest on that. No other rule is checked against older changes.

## What's only tested
- That the routes which the proof leaves out don't show whether there is a promise. Scenes try the app's routes as a bystander, an admin, a visitor, a new watcher, a watcher who was replaced, has left, was removed or is away, and the last watcher of an author who has left, was removed or is away.
- Which of the promises that you may read are on the first screen and in the journal, and that each card shows what was saved. Drawn histories of up to ten weeks, with five people, their breaks and some restarts, compare what's accepted, and what the screens are sent, including a watcher's recent weeks and streak, with a plain model.
- That people come back within the hour. The hourly job's step is proved to end just the breaks that are due, but not to run on time.
- Neighbors who leave, go away or come back at once, other races, old screens, lost replies, crashes and restarts. Each simulated race runs in only a dozen or so orders, and most in fewer.
- That demoting or disabling an admin withdraws the right invitations, and ends their links. Drawn histories of changes to accounts are compared with a plain model. The compiler checks only that nothing outside src/people.stet disables an account or changes its role.
- Which week a moment falls in, in every zone that can be chosen. Streaks, the record of past breaks, which weeks count as away, emails, accounts, and everything that the page shows.
- That a promise is saved for the week that its author chose. The server is proved to save it for the week that it's sent, and drawn histories of typing, picking, reloads, midnight and another device test which week the form sends.
- That someone's goal and open promises are on their first screen wherever they stand, and what the dialogs for leaving and for a break tell them.
- That names fit. Chromium measures the screens and dialogs that show one, at five widths from 320 to 1,280 pixels, with names of up to 100 W's. It tries no other browser, and only Latin letters.
- Size. The largest ring that's tested has 200 members. Checking a change takes time that grows with the square of the ring's size, so it's meant for hundreds of people, and not many thousands.

## Stet's parts
The page uses the starter's look, data_table, zoomable, dialog, toasts, menus, tooltips, combobox, relative_time, avatar and icons. It leaves out tabs, since each screen has its own address. The waiting list, Organize's list of who is away and the accounts are plain lists and not data tables, since their rows have no columns to compare.

## Putting it online
For a hosting service, run `stet release --verify --target x86_64-linux-gnu` and then `stet deploy docker`, which adds a Dockerfile and out/backup. Ship everything in out/, and give it these settings. `stet doc DEPLOY BACKUPS` has the rest.
- HOST=0.0.0.0 serves other machines, and PORT is 8080 by default. HOSTS lists the names that people call it by, separated by commas, such as notes.example.com or a router's nas.lan or nas.fritz.box. The server refuses any other, apart from an address or a local name such as localhost.
- STET_BEHIND_PROXY=https says that a proxy in front of it handles TLS. With no proxy, as on a local network, set it to `none`. Passwords and cookies then travel unencrypted.
- DATA is the folder that it saves in, which has to be on a disk that lasts. After the first start, set DATA_THERE=1, so that it won't start empty if that disk is missing. Back it up with `out/backup --from FOLDER --to NEW_FOLDER`, and never with cp.
- ADMIN_EMAIL and ADMIN_PASSWORD add an admin. Use an address that's yours, since its mail can reset the password. If no admin can sign in, a new address adds another.
- SMTP is the mail relay's HOST:PORT, and SMTP_LOGIN is user:password@HOST if it needs a login. MAIL_FROM is the sender's address, and SITE_URL is where a mail's links lead.
