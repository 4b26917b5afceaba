# The Check-In Ring

This is a web app for a club of people who are working on personal goals, and who keep each other to them. The members sit in a ring, and each one watches the next. Every week you make one promise, which only you and your watcher can read, and your watcher later marks it kept or missed.

An organizer admits newcomers, and the app puts each one at the link that has gone longest without a *check-in*, which is a watcher's note or mark. When someone leaves or takes a break, the ring closes up, and their watcher takes over the person they were watching. NOTES.md has the club's rules in full.

## From an empty club to a kept promise
You need Stet, and Node 22.15 or later. Start the server in this folder:

    ADMIN_EMAIL=you@example.com ADMIN_PASSWORD=choose-a-long-one stet run --watch

1. Open http://127.0.0.1:8081, and sign in with that address and password. You're called Admin, and you're the club's first organizer.
2. Press **Ask for a place**, then **Admit yourself**, and then **Admit**. The ring now has one member.
3. Open the same address in a private window, and press **Create an account**. Enter `bo@example.com`, the name `Bo` and the password `bos-long-password`, and press **Join**.
4. Until you set up mail, it's printed in the terminal, on lines that begin with `mail:`. Copy Bo's code from there into **Code**, press **Join** again, and then press **Ask for a place**.
5. In the first window, Bo appears under "Waiting for a place". Press **Admit**. The page says "Admin now watches Bo, who watches Admin."
6. In Bo's window, type `Run twice` under **I promise to…**, and press **Make my promise**.
7. In the first window, go to **This week**. Under "Looking after Bo", press **Mark kept**, and then **Yes, kept**.

Bo's promise now says "Kept" and "Marked by Admin", and his **Journal** shows a streak of 1 week. The club is saved in the folder data/.

## Running a club
Set the club's time zone under Organize, since it decides when each week ends. Admins appoint organizers under People, and can demote or disable each other. Without ADMIN_EMAIL and ADMIN_PASSWORD, a new server starts with no organizer.

Demoting or disabling an admin withdraws every unaccepted invitation for an organizer or admin. An invitation for a member stays. A remaining admin may still promote that person, and their link then gives that role. **Accounts that have already accepted keep their roles,** so look through People for any organizer or admin that you don't know. If an earlier release demoted or disabled an admin, look for such invitations too, since it withdrew none.

### Limits to know about
- **Whoever runs the server is trusted.** Promises and goals are saved as plain text, so anyone who can read the data folder can read them, and a withdrawn promise can stay in its files.
- **Organizers are trusted,** and each can act alone. One can become the watcher of anyone who is present, and so read their open promises and goal. They can do it by removing the people in between, by admitting themselves again and again and writing a note each time, or by admitting spare accounts. Once those have left, only the neighbors' emails and the server's log show it.
- By changing the time zone, an organizer can move the turn of the week by about a day. That can end a break early or late, or let people promise for a week that had just ended.
- A watcher's notes on an open promise pass to the next watcher.
- Someone who starts and ends many breaks floods their neighbors with email.
- If the server's time was briefly far ahead, weeks can be left showing as away, and links looking fresh.
- The dialog for removing someone doesn't tell two people with the same name apart.
- Someone who is removed isn't told.
- The app is meant for hundreds of people, and not many thousands. Checking a change takes time that grows with the square of the ring's size, and the largest ring that's tested has 200 members.

## What's proved
Stet's prover shows that these hold for every input. A member is *present* unless they're on a break, and each link's *clock* shows how long it has gone without a check-in.

**Every change that the server saves keeps these rules,** even a kind of change that's added later.
- Two or more present members form exactly one ring, and nobody watches themselves. Members never change order, so a leaver's watcher inherits the person they watched, and someone who comes back from a break has their old place.
- A newcomer has asked, is admitted by an organizer, and goes into the link whose clock has run longest, or the first of them in a tie. Only you or an organizer can remove you.
- Only you start your break, choose its date from the next eight Mondays, or end it early.
- A clock restarts at each check-in, and on both of a newcomer's links. When your watcher leaves or goes away, or you come back, yours counts from the last check-in on you, or else your admission, leaving out your breaks. Nothing else moves a clock.
- Only a present member makes a promise, at most one for each week, and never for a week that's over. Only its author rewords or withdraws it, and only until a watcher checks in or its week ends.
- Only the current watcher marks a promise, and not before its week begins. It isn't marked missed before the week ends, unless its author says that they missed it. A marked promise never changes.
- Nobody forges or edits a note, or adds more than 50 to a promise.
- Only you set your goal or your email setting. Only you or an organizer can set your name, and only an organizer the time zone.

**Promises and goals stay private** in the calls that src/privacy.stet lists, which today include every one that reads them.
- Authors can read all of their own. Otherwise only their current watcher can, who gets the goal, the open promises and those that they marked themselves.
- No reply or refusal gives away one that you may not read, or whether there is one. The exception is the clocks, from which members and organizers can tell when someone was checked in on, and so that they had a promise.
- A call changes no promise but the one that it names, and copies none into the club's other records.
- A watcher is sent recent weeks only for the person they look after now. There are at most six, in order and with no gaps, ending with last week. Each shows a promise and its mark exactly when the watcher may read it. Their streak leaves out other watchers' marks too, so it can differ from the journal's.

**Valid requests are carried out.** That covers asking for a place, admitting, leaving, removing, starting, moving or ending a break, and setting a goal. It also covers making, rewording, withdrawing, reporting on, writing a note on and marking a promise, where what's saved is what was sent. A report, a note, a mark or a withdrawal is refused if the promise's words aren't the ones that its sender saw.

**The proofs stop here.**
- They trust Stet's store, including that it saves one change at a time. They take as given who is signed in, their role, the server's time, and when each week starts and ends.
- They don't cover the page, how a request reaches its code, how long a reply takes, or a call that panics.
- The list in src/privacy.stet leaves out the emails, the waiting list, joining, signing in, passwords, `account.is_admin` and all of src/people.stet. None of those reads a promise, but it isn't proved that they hide whether there is one. A new call could leak a promise while every proof still passes, until it's listed.
- The proofs about privacy and valid requests need each promise to be saved under its own author and week. The server checks that when it starts on data that another release saved, and otherwise won't start. No other rule is checked against older changes.

## What's only tested
- Everything that the page shows is only tested, and so are the emails, the accounts, and which invitations are withdrawn. The compiler does check that only src/people.stet disables an account or changes its role.
- So is which week a moment falls in, in every zone that can be chosen. That goes too for streaks and counts, the record of past breaks, which weeks and cards count as away, how far back a row of weeks goes, and which of the promises that you may read are on each screen. Drawn histories of five people over up to ten weeks compare the server with a plain model.
- The server is proved to save a promise for the week that it's sent, but it's only tested that the form sends the week that its author chose.
- The hourly job is proved to end just the breaks that are due, but only tested to run on time.
- Tests try the routes as a bystander, an admin, a visitor and past and new watchers, to see that even the unlisted ones don't show whether there is a promise.
- Tests also try races, old screens, lost replies, crashes and restarts. Each race runs in only a dozen or so orders, and most in fewer.
- Chromium checks that names of up to 100 W's fit, at five widths from 320 to 1,280 pixels. No other browser is tried, and only Latin letters.

## Working on it
Start reading at src/ring.stet and src/promise.stet. Then src/state.stet leads to the rules for every change, src/access.stet says who may see and do what, and src/privacy.stet has the proofs about leaks. The page starts in site/src/app.stet, and AGENTS.md has the house rules.

To check a change, run `stet prove --thorough` and then `stet test --thorough --scripts`, which needs Python 3 and Chromium. Run `stet accept` after changing a saved type.

### Stet's parts
The page uses the starter's look, data_table, zoomable, dialog, toasts, menus, tooltips, combobox, relative_time, avatar and icons. It leaves out tabs, since each screen has its own address. The waiting list, Organize's list of who is away and the accounts are plain lists and not data tables, since their rows have no columns to compare.

## Putting it online
For a hosting service, run `stet release --verify --target x86_64-linux-gnu` and then `stet deploy docker`, which adds a Dockerfile and out/backup. Ship everything in out/, and give it these settings. `stet doc DEPLOY BACKUPS` has the rest.
- HOST=0.0.0.0 serves other machines, and PORT is 8080 by default. HOSTS lists the names that people call it by, separated by commas, such as notes.example.com or a router's nas.lan or nas.fritz.box. The server refuses any other, apart from an address or a local name such as localhost.
- STET_BEHIND_PROXY=https says that a proxy in front of it handles TLS. With no proxy, as on a local network, set it to `none`. Passwords and cookies then travel unencrypted.
- DATA is the folder that it saves in, which has to be on a disk that lasts. After the first start, set DATA_THERE=1, so that it won't start empty if that disk is missing. Back it up with `out/backup --from FOLDER --to NEW_FOLDER`, and never with cp.
- ADMIN_EMAIL and ADMIN_PASSWORD add an admin. Use an address that's yours, since its mail can reset the password. If no admin can sign in, a new address adds another.
- SMTP is the mail relay's HOST:PORT, and SMTP_LOGIN is user:password@HOST if it needs a login. MAIL_FROM is the sender's address, and SITE_URL is where a mail's links lead.
