# Reviews

## 2027-01-08, at b138995
I found one cosmetic bug. Nothing that I tried broke the ring, lost saved data or showed a promise to someone who wasn't its author or watcher.

### What I tried
- **On the built server:** a visitor, an outsider, bystanders and an admin acting on someone's promise; calls from another site; repeated calls; simultaneous promises, notes, marks and departures; text at its limits; odd dates and zones; inviting an existing member; kills and restarts; a second server on the same data; data saved by the first release; and a mail relay that refuses some addresses. With 900 members, an admission took 73 ms, and 100 departures at once took 4 seconds.
- **In scenes, some in Chromium:** reloads and Back with half-written text; two people on one browser; a screen left open over Sunday midnight; a rewording or a departure while a dialog is open; an outage over a break's last day; changes of zone; 26 weeks of journal; and long names on phones.
- **Not tried:** setting the server's time back, a damaged data file, and a real screen reader.

### Bugs
1. **A long name with no spaces makes a phone's screen scroll sideways.** This is cosmetic.
   - Input: Ann watches Bo, who writes a note on his promise and changes his name to `alexandra.konstantinopoulou@example.com`. Ann opens her first screen at a width of 390 pixels.
   - Right answer: the name wraps, as it does in the reminder at the top of that screen. Names may have 100 characters, and the ticket on recent weeks asks for no sideways scrolling on a phone.
   - What it did: "Looking after …" runs off the screen, and the name spills out of its note. With a name of 100 W's the page is 2,073 pixels wide. The first screen and the journal of the person whom Bo watches then overflow too, once he has marked their promise. The row of weeks itself still fits.

### For the owner to decide
I saw each of these happen, and each could hurt someone. The first is already an open question in NOTES.md.
1. **A watcher's streak can be wrong either way after their own break.** Ann marks three of Bo's weeks kept. In week 4 she takes a break, Bo owns up, Di marks the promise missed, and Ann comes back. She sees "Streak: 3 weeks", and his journal says 0. If Bo keeps six weeks and Di marks only the fifth, Ann sees "Streak: 1 week", and his journal says 6.
2. **An organizer can read every open promise.** In a ring of four, the admin asked for a place, admitted themselves, wrote a note and left, four times over. They read all four promises, and the ring ended as it began. NOTES.md trusts organizers, but the page tells members "Only you and your watcher can read it", with no such warning.
3. **Any member can flood their neighbors with email.** Bo started and ended a break 50 times, and each neighbor got about 100 emails. NOTES.md allows any number of breaks, but doesn't mention this cost. A neighbor can only turn off all email.
4. **Whoever can read the data folder can read the promises,** since they're saved as plain text. A withdrawn promise was still in the file when the server had stopped, though the page says "It will be deleted".
5. **Someone can swap a missed promise for a kept one,** if their watcher hasn't checked in. At 23:58 on Sunday, Bo pressed "I missed it" on "Run twice", reworded it to "Rest" and pressed "I did it". On Monday Ann saw only "Rest" and "Bo says they did it". NOTES.md allows this.
6. **Changing the zone can reopen a week.** At 08:00 UTC on Monday, Bo was refused a promise for last week. An organizer chose Pacific/Honolulu, Bo made it, and the organizer went back to UTC. His lapsed streak was back. A change also leaves labels at odds for some hours: after a move to Auckland, the card marked "Next week" had the dates of the screen's "This week".
7. **The promise form can switch weeks by itself.** Bo presses "Plan next week", types a promise, and withdraws this week's before sending it. The chosen week moves from next week to this one with no notice, and "Make my promise" saves it for this week.
8. **A member can take an organizer's name.** Ann renamed herself "Admin", and her note reached Bo under that name. NOTES.md allows two people to share one.
9. **Every member can tell when someone was checked in on,** and so that they had a promise. The page shows days, but the server sends the time to the millisecond.

### What README.md called proved
It said that the compiler keeps any new export from looking inside a promise. It doesn't. In a scratch copy, I added a query that calls `home.overview` with a made-up ring. It gave Bo's promise to a bystander, and `stet prove src/main.stet` still passed. No export in the program does this today.
