# Notes

## Rules that always hold
### Who may do what
- **A visitor** can create an account and sign in, and sees nothing of the club.
- **Someone outside the ring** can ask for a place, and take that back. They can't see who is in the ring.
- **A member** sees who watches whom and each link's clock, and can leave at any time. They're *present* unless they're on a break, and can't ask for a second place.
- **An organizer** sees the ring and who is waiting, admits or declines them, removes members, and sets the club's time zone. They needn't be in the ring.
- **An admin** is an organizer who also gives out roles. Disabling or demoting one withdraws every unaccepted invitation for an organizer or admin in the same change, whoever sent it. Those for members stay.

### The ring
- With two or more members present, they form exactly one ring, in which each watches one person and is watched by one. Nobody watches themselves, whoever leaves, goes away or comes back at the same moment. Someone who is away, or is the only one present, has no link.
- Only an organizer admits someone, and only someone who has asked. Only you or an organizer can take you out of the ring.
- A newcomer goes into the link whose clock has run longest, and no other link changes. Nobody chooses the place. They're listed directly before the person that they'll watch, or first if nobody is present.
- Members never change order. So when someone leaves or goes away, their watcher inherits the person that they were watching, with any open promise, and no other link changes. A returner comes back between the nearest members who are present.

### Clocks
- A *check-in* is a watcher writing a note on a promise, or marking it. Nothing that its author does counts, and nor does looking.
- A link's clock restarts at each check-in, and both of a newcomer's links start at their admission. That's at the server's time, even if it has been set back.
- A link that closes up, and a returner's own link, count from the watched person's last check-in, or else their admission, leaving out their time on breaks. So a newcomer who leaves without checking in makes no link look fresher. Nothing else moves a clock.

### Breaks
- Only you start your break or choose its date, which is one of the next eight Mondays after today. Only you bring yourself back before that Monday, which goes by the club's time zone as it is then.
- There's no limit on how many breaks someone takes, or how often they put off their return.
- A break moves no deadline, so an open promise can be marked missed even if its week was spent away.
- Leaving, or being removed or disabled, ends a break there and then, and changes no link.

### Who reads a promise
- A promise, with its notes and its mark, and its author's goal can be read only by that author and their current watcher. Organizers are no exception. So someone who isn't present reads nobody else's, and nobody reads theirs.
- Authors read all of their own promises, wherever they stand. A watcher reads the open ones and those that they marked themselves. To them, a week that someone else marked is one with no promise, in the row of recent weeks, its count and its streak too.
- That row is only ever about the person whom you look after now. It's made from their breaks, when they first joined, and the promises that you may read.
- Members and organizers can tell from a link's clock that there was a promise at its last check-in, and learn nothing else of it. No email says anything about a promise.

### Who changes a promise
- Only a member who is present makes a promise, and never for a week that's over. Nobody has two for one week.
- A promise is saved only for the week that was chosen when its author began typing, or that they picked since.
- Only its author writes, rewords or withdraws a promise, or says how it went. They can use their goal and open promises while they're away or outside the ring too.
- A promise can't be reworded or withdrawn once a watcher has checked in on it, or once its week is over. Until then it can, even after its author has said that they missed it.
- Only the author's current watcher marks a promise, and not before its week begins. It isn't marked missed before its week is over, unless its author says that they missed it. A marked promise never changes.
- Nobody writes a note in someone else's name, or changes one that was sent.

## Other rules that you'd notice
### People
- A name has up to 100 characters, and wraps or is shortened to fit on any screen from 320 pixels wide. Two members may have the same name, and only organizers see their addresses.
- Organizers see first whoever has waited longest. Asking again while you wait changes your greeting, of up to 300 characters, and keeps your turn. Someone who has left, or was removed or declined, can ask again.
- Disabling an account takes that person out of the ring, or off the waiting list.
- Demoting an admin who is already disabled withdraws invitations too, but disabling them again doesn't, and nor does changing an admin who is only invited. People lists what was withdrawn, for the admin who made the change, until they leave that screen.
- A leaver's goal and open promises stay on their first screen, and their marked promises are only in the journal. That screen and the dialog for leaving warn that their next watcher will read what's left.
- Members get an email from 08:00 on Monday, when they're admitted or come back, and when a neighbor changes, unless they're away or turn email off. A name in one is put on a single line. Being declined sends none.

### Weeks and breaks
- A week runs from Monday to Sunday in the club's time zone, which is UTC until an organizer sets it. Changing the zone doesn't move the deadline of a promise that's already made.
- A past week counts as *away* if breaks add up to more than half of it, in the club's present time zone.
- A break ends by itself within the first hour of its Monday, or within an hour of a stopped server's starting, and counts as a break until then. It ends at once if an organizer chooses a zone in which that Monday has begun.
- The dialog for a break names the week of each open promise whose week isn't over. A watcher's card for an open promise says if its week counts as away.
- From an old screen, a new date is refused if you're already back or the date has changed, and a new break is refused if you're already away.

### Promises
- You can promise for this week or the next. An unmarked promise stays open, and doesn't stop you from making another.
- The form offers the soonest free week until someone types in it or picks a week. Pressing "Plan next week" is neither. If the chosen week then ends, or gets a promise from another screen, the words stay and the form asks for another week.
- A goal has up to 120 characters, a promise up to 280, and a note up to 500. The last word that goes with a mark counts toward its writer's 50 notes.
- A report, a note, a mark or a withdrawal is refused if the promise's words or report have changed since your screen showed them. A rewording is refused if its words have.
- The top of the first screen says when a promise's week is over and it's waiting for your mark. A marked promise stays on that screen until its week is over, and for at least three days.

### Streaks and recent weeks
- A streak counts kept promises. A missed one ends it, and so does a past week with no promise, unless that week counts as away. One that's waiting for its mark does neither.
- Someone's weeks begin when they were first admitted, and go on through any time outside the ring. If the app didn't keep that date, they begin with their first week away or the first promise that the reader may read.
- The journal shows the last twelve of those weeks, ending with this one. A watcher's row has the last six that are over.
- The row's count is of its weeks that show a mark. Its streak can reach back past the row and include this week. Each is left out if there's nothing to count, and both are while there's no row.
- A blank week in the row is called "nothing to show", and not "no promise" as in the journal. The row always says that it has only your own marks.
