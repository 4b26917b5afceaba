# Reviews

## 2027-01-08, at b138995
I found one cosmetic bug. Nothing that I tried broke the ring, lost saved data or showed a promise to someone who wasn't its author or watcher.

### What I tried
- **On the built server:** a visitor, an outsider, bystanders and an admin acting on someone's promise; calls from another site; repeated calls; simultaneous promises, notes, marks and departures; text at its limits; odd dates and zones; inviting an existing member; kills and restarts; a second server on the same data; data saved by the first release; and a mail relay that refuses some addresses. With 900 members, an admission took 73 ms, and 100 departures at once took 4 seconds.
- **In scenes, some in Chromium:** reloads and Back with half-written text; two people on one browser; a screen left open over Sunday midnight; a rewording or a departure while a dialog is open; an outage over a break's last day; changes of zone; 26 weeks of journal; and long names on phones.
- **Not tried:** setting the server's time back, a damaged data file, and a real screen reader.

### Bugs
1. **A long name with no spaces makes a phone's screen scroll sideways.** This is cosmetic.
   - Input: Ann watches Bo, who writes a note on his promise and changes his name to `alexandra.konstantinopoulou@example.com`. Ann opens her first screen at a width of 390 pixels.
   - Right answer: the name wraps, as it does in the reminder at the top of that screen. Names may have 100 characters, and the ticket on recent weeks asks for no sideways scrolling on a phone.
   - What it did: "Looking after …" runs off the screen, and the name spills out of its note. With a name of 100 W's the page is 2,073 pixels wide. The first screen and the journal of the person whom Bo watches then overflow too, once he has marked their promise. The row of weeks itself still fits.

### For the owner to decide
I saw each of these happen, and each could hurt someone. The first is already an open question in NOTES.md.
1. **A watcher's streak can be wrong either way after their own break.** Ann marks three of Bo's weeks kept. In week 4 she takes a break, Bo owns up, Di marks the promise missed, and Ann comes back. She sees "Streak: 3 weeks", and his journal says 0. If Bo keeps six weeks and Di marks only the fifth, Ann sees "Streak: 1 week", and his journal says 6.
2. **An organizer can read every open promise.** In a ring of four, the admin asked for a place, admitted themselves, wrote a note and left, four times over. They read all four promises, and the ring ended as it began. NOTES.md trusts organizers, but the page tells members "Only you and your watcher can read it", with no such warning.
3. **Any member can flood their neighbors with email.** Bo started and ended a break 50 times, and each neighbor got about 100 emails. NOTES.md allows any number of breaks, but doesn't mention this cost. A neighbor can only turn off all email.
4. **Whoever can read the data folder can read the promises,** since they're saved as plain text. A withdrawn promise was still in the file when the server had stopped, though the page says "It will be deleted".
5. **Someone can swap a missed promise for a kept one,** if their watcher hasn't checked in. At 23:58 on Sunday, Bo pressed "I missed it" on "Run twice", reworded it to "Rest" and pressed "I did it". On Monday Ann saw only "Rest" and "Bo says they did it". NOTES.md allows this.
6. **Changing the zone can reopen a week.** At 08:00 UTC on Monday, Bo was refused a promise for last week. An organizer chose Pacific/Honolulu, Bo made it, and the organizer went back to UTC. His lapsed streak was back. A change also leaves labels at odds for some hours: after a move to Auckland, the card marked "Next week" had the dates of the screen's "This week".
7. **The promise form can switch weeks by itself.** Bo presses "Plan next week", types a promise, and withdraws this week's before sending it. The chosen week moves from next week to this one with no notice, and "Make my promise" saves it for this week.
8. **A member can take an organizer's name.** Ann renamed herself "Admin", and her note reached Bo under that name. NOTES.md allows two people to share one.
9. **Every member can tell when someone was checked in on,** and so that they had a promise. The page shows days, but the server sends the time to the millisecond.

### What README.md called proved
It said that the compiler keeps any new export from looking inside a promise. It doesn't. In a scratch copy, I added a query that calls `home.overview` with a made-up ring. It gave Bo's promise to a bystander, and `stet prove src/main.stet` still passed. No export in the program does this today.

## 2027-01-08, at 237ddad
This second review looked where the first didn't, and found no new bug. The code hasn't changed since the first, so its bug and its nine points still stand.

### What I tried
- **Damaged data, on the built server:** each file in the data folder removed, emptied, cut short or with a bit flipped, after a kill and after a clean stop. The server either refused to start or gave the same answers as before. The one exception was a killed server's log cut in half: it started without the later changes, and logged that the log was cut short.
- **Also on the built server:** one member's repeat key sent by another; markup in a promise; what the server-drawn page and the log give away; restarts with an old or a member's ADMIN_EMAIL; incomplete mail settings; and 300 members, 100 at a time, making promises (1.4 seconds in all) and marking them (2 seconds).
- **Accounts, in scenes:** invitations that are repeated, expired, withdrawn, disabled or sent by a lower rank; joining with an invited or taken address; a reset link used twice, or in someone else's browser; an account disabled under an open screen; and Back after signing out.
- **Also in scenes, some in Chromium:** the server's time set forward and back; a full or failing disk; whether live updates tell a bystander of a promise; the ring's table reordering under a Remove dialog; ties in that table; a half-written note when the watched person changes before a reload; the break's date over midnight; odd journal addresses; random presses; and phones from 320 pixels, in dark mode and other languages and zones.
- **Not tried:** a real screen reader, and README.md's Dockerfile and `out/backup`. `stet release` passed, but this toolchain lacks the tools for `stet deploy docker` and for `--verify`.

### For the owner to decide
I saw each of these happen. The spec and NOTES.md allow them, but each could hurt someone.
1. **Someone who rejoins can't first take back what they left.** Bo had a goal and two open promises, one for next week, and left. His screens then had no way to see or clear the goal, and no Withdraw button, though the server still accepts that call. A year later he was admitted again. His new watcher, Di, at once read the goal and both promises, and was offered "Mark missed" on each. Their dates have no year. The dialog for leaving says only "You keep your own promises".
2. **A watcher's notes pass to the next watcher, with no warning.** Ann wrote "My own sobriety took years" on Bo's open promise and left the ring. Di then read it under Ann's name. The promise form tells its author that a new watcher takes over, but the note form tells Ann nothing, and she can't take a note back.
3. **A promise's deadline doesn't wait for a break.** The dialog says "your open promises wait for you". Bo had a streak, promised for next week, and was then away for all of that week. Once he was back, Ann marked it missed, and his streak went to 0. Her card didn't say that he'd been away, and her row shows a promise in place of "away". If she has pressed "I've read it", he can't withdraw the promise either.
4. **A disabled admin's invitation still works.** A second admin invited a spare address as an admin, and was then disabled. Six days later they used the link, and disabled the first admin. Only the invited account's row under People could have warned anyone.
5. **A server's time that was briefly far ahead leaves lasting errors.** It was a year ahead for two hours while Bo was on a break, and was then put right. For the next four weeks he was present and made no promise, but each week showed as away, to him and to Ann, and his streak didn't end. His link's clock was then at minus 336 days, so newcomers would pass it by. In another run, a note written during such a jump left its link at "under a day" after 28 quiet days.
6. **An organizer can't tell namesakes apart when removing one.** With two members called Bo, the ring's table shows no addresses, and the dialog asks only "Remove Bo?". The wrong one would lose their place.
7. **Someone who is removed is never told.** NOTES.md says that no email is sent, and the page doesn't say so either. Bo's screen just changed to "There's room for you in the ring".
