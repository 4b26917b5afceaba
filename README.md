# The Check-In Ring

An accountability club arranged in a circle. Each member makes one promise a week, and their watcher reads it, cheers them on, and marks it kept or missed. Newcomers join at the link that has gone longest without a check-in, and the ring closes up when someone leaves. Members also get a private journal with streaks, and an email on Mondays. NOTES.md has the rules.

## Starting it
    ADMIN_EMAIL=you@example.com ADMIN_PASSWORD=choose-a-long-one stet run --watch

That needs Node 22.15 or later. Open http://127.0.0.1:8081, sign in as the admin, and set the club's time zone under Organize. Others create an account and ask for a place, and you admit them there. Mail, such as the code to join, is printed in the terminal. With no settings the server still starts, but has no organizer. Admins appoint organizers under People, and can demote or disable each other.

To check a change, run `stet prove --thorough` and `stet test --thorough --scripts`, whose scripts need Python 3 and Chromium. Run `stet accept` after changing a saved type.

Start reading at src/ring.stet and src/promise.stet, then src/state.stet for the rules and src/access.stet for who sees what. The page starts in site/src/app.stet.

## What's proved
- With two or more members, everyone watches one other person, is watched by one, and can be reached from anyone else. Nobody watches themselves.
- A newcomer goes into the link whose last check-in is oldest, and a leaver's watcher inherits the person whom they watched. Nobody else's watcher changes.
- Only an organizer admits someone, and only if they asked. Only you or an organizer can remove you. Only its watcher, or an admission, restarts a link's clock.
- A query or a mutation can look inside a saved promise or goal through just one function, which opens it for the author and the current watcher, and for nobody else.
- Only its author writes a promise, and it can't be reworded or withdrawn once a watcher has checked in or its week is over. Only the current watcher marks it, and never early. A marked promise never changes, and nobody can forge or edit a note.

The rules about saved data are proved for every mutation, and checked again at each save. The proofs trust Stet's store, including that it saves changes one at a time.

## What's only tested
- That no reply gives a promise away by some other means, such as a copy, a count or a refusal, and that a new watcher gets the open promises but not the marked ones.
- That what's allowed goes through, as when a note or a mark restarts its link's clock.
- Neighbors who leave at once, other races, old screens, lost replies, crashes and restarts.
- Which week a moment falls in, streaks, emails, accounts, and everything that the page shows.
- Size. The largest ring that's tested has 200 members. Checking a change takes time that grows with the square of the ring's size, so it's meant for hundreds of people, and not many thousands.

## Stet's parts
The page uses the starter's look, data_table, zoomable, dialog, toasts, menus, tooltips, combobox, relative_time, avatar and icons. It leaves out tabs, since each screen has its own address. The waiting list and the accounts are plain lists and not data tables, since their rows have no columns to compare.

## Putting it online
For a hosting service, run `stet release --verify --target x86_64-linux-gnu` and then `stet deploy docker`, which adds a Dockerfile and out/backup. Ship everything in out/, and give it these settings. `stet doc DEPLOY BACKUPS` has the rest.
- HOST=0.0.0.0 serves other machines, and PORT is 8080 by default. HOSTS lists the names that people call it by, separated by commas, such as notes.example.com or a router's nas.lan or nas.fritz.box. The server refuses any other, apart from an address or a local name such as localhost.
- STET_BEHIND_PROXY=https says that a proxy in front of it handles TLS. With no proxy, as on a local network, set it to `none`. Passwords and cookies then travel unencrypted.
- DATA is the folder that it saves in, which has to be on a disk that lasts. After the first start, set DATA_THERE=1, so that it won't start empty if that disk is missing. Back it up with `out/backup --from FOLDER --to NEW_FOLDER`, and never with cp.
- ADMIN_EMAIL and ADMIN_PASSWORD add an admin. Use an address that's yours, since its mail can reset the password. If no admin can sign in, a new address adds another.
- SMTP is the mail relay's HOST:PORT, and SMTP_LOGIN is user:password@HOST if it needs a login. MAIL_FROM is the sender's address, and SITE_URL is where a mail's links lead.
