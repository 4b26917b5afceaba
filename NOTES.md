# Notes

## Open questions
- **May an admin promote someone whose invitation as a member was waiting when another admin was disabled or demoted?** Today they may, and the old link then opens an account with that role. Members' invitations have to stay, and changing an invited account withdraws nothing, so the role counts as the remaining admin's own choice. The alternative is to refuse such a promotion until the person has accepted.

## Rules that always hold
### Who may do what
- **A visitor** can create an account and sign in, and sees nothing of the club.
- **Someone outside the ring** can ask for a place, take that back, and read their own old promises. They use their goal and open promises just as on a break, and nobody else can read those. They can't see who is in the ring.
- **A member of the ring** sees who watches whom, and how long each link has been quiet. They make promises, check in on the one person that they watch, and can take a break or leave at any time.
- **A member who is away** still sees the ring, uses their own open promises as before, and can leave. They can't make a promise or ask for a place. Every other member is *present*.
- **An organizer** sees the ring and who is waiting, admits or declines them, removes members, and sets the club's time zone. They needn't be in the ring. They're trusted not to make themselves someone's watcher, and need no second organizer's agreement.
- **An admin** is an organizer who also gives out roles.
- Once an admin is disabled or demoted, no invitation that was waiting then can make anyone an organizer or admin. Those for either role are withdrawn in the same change, whoever sent them. Those for members stay, though a remaining admin can still give that account a role.

### The ring
- With two or more members present, they form exactly one ring: each watches one person, is watched by one, and can be reached from any other by following the links.
- Nobody watches themselves, whoever leaves, goes away or comes back at the same moment. Someone who is the only one present has no watcher.
- Only an organizer admits someone, and only someone who has asked.
- A newcomer goes into the link that has gone longest without a check-in. Only links between present members count. Nobody chooses the place, and no other link changes.
- A newcomer is listed directly before the person that they'll watch, or first if nobody is present.
- A check-in is a watcher writing a note on a promise, or marking it. Nothing that the promise's author does counts.
- A link's clock restarts at each check-in, and both of a newcomer's links start at their admission. It restarts at the server's time, even if that has been set back, which may make it the quietest.
- When a departure or a break closes up a link, its clock goes back to the watched person's last check-in, or else their admission. A returner's own link counts from there too. Time that someone spent on breaks never counts on their clock. Nothing else moves a clock.
- A newcomer who leaves without checking in makes no link look fresher.
- Only you or an organizer can take you out of the ring.
- When someone leaves, their watcher inherits the person that they were watching, with any open promise. No other link changes.

### Breaks
- Only you start your break or choose its date, which is one of the next eight Mondays after today.
- Only you bring yourself back before that Monday, which goes by the club's time zone as it is then.
- There's no limit on how many breaks someone takes, or how often they put off their return. An organizer can remove someone who never comes back.
- The club's present time zone says whether a past week was mostly a break.
- A break never changes the order of the members.
- Someone who is away watches nobody and has no watcher. So nobody else can read their promises or goal, and they can read nobody else's.
- The ring closes around them as if they had left, and they come back between the nearest members who are present.
- A break moves no deadline, and an open promise can be marked missed even if its week was spent away.
- Leaving, or being removed or disabled, ends a break there and then. It changes no link.

### Promises
- A promise can be read only by its author and their current watcher. That covers its notes, its mark and the author's goal, and organizers are no exception.
- A watcher reads the open promises, and only those old ones that they marked themselves.
- Members and organizers see each link's clock, and so can tell that there was a promise at its last check-in. They learn nothing else of it.
- Only a member who is present makes a promise, and never for a week that's over. Nobody has two promises for one week.
- A promise is never saved for a week other than the one that was chosen when its author began typing, unless they picked another.
- Only its author writes, rewords or withdraws a promise, or says how it went.
- A promise can't be reworded or withdrawn once a watcher has checked in on it, or once its week is over. Until then it can, even after its author has said that they missed it.
- Only the author's current watcher marks a promise, so nobody marks their own.
- A promise isn't marked before its week begins. It isn't marked missed before its week is over, unless its author says that they missed it.
- A marked promise never changes.
- Nobody writes a note in someone else's name, or changes one that was sent.

### Recent weeks
- The row of recent weeks, its count and its streak are always about the person that you look after now. If you look after nobody, you see none of them.
- They're made from that person's breaks, when they first joined, and the promises that you may read. Nothing in them depends on a promise that someone else marked, or on whether there is one.
- So a watcher never sees a mark that someone else made, even though their streak can then be shorter or longer than the journal's. Such a week counts as one with no promise.
- Looking at them is no check-in, and changes nothing.

## Other rules that you'd notice
- A week runs from Monday to Sunday in the club's time zone, which is UTC until an organizer sets it. Changing the zone doesn't move the deadline of a promise that's already made.
- You can promise for this week or the next. An unmarked promise stays open, and doesn't stop you from making another.
- The form for a promise offers the soonest free week until someone types in it or picks a week. Pressing "Plan next week" is neither. If the chosen week then ends, or gets a promise from another screen, the words stay and the form asks for another week.
- If links have been quiet equally long, a newcomer goes into the one that the ring's screen lists first.
- Disabling an account takes that person out of the ring, or off the waiting list.
- Changing an account that's only invited withdraws no invitation, and nor does disabling an admin who is already disabled. Demoting a disabled admin does. People lists the withdrawn invitations, for the admin who made the change, until they leave that screen.
- Someone who has left, or was removed or declined, can ask again.
- A leaver's goal stays, and their open promises stay open. If they're admitted again, their new watcher gets them, as the dialog for leaving says. Until then they're on the leaver's first screen with the same warning, and marked promises are only in the journal.
- A name has up to 100 characters, and wraps or is shortened to fit on any screen from 320 pixels wide.
- Two members may have the same name, and only organizers see their addresses.
- A break ends by itself within the first hour of its Monday, or within an hour of a stopped server's starting, and counts as a break until then. It ends at once if an organizer chooses a zone in which that Monday has begun.
- From an old screen, a new date is refused if you're already back or the date has changed, and a new break is refused if you're already away.
- A report, a note, a mark or a withdrawal is refused if the promise's words or report have changed since your screen showed them. A rewording is refused if its words have.
- A promise has up to 280 characters. Its author and their watcher may each add 50 notes of up to 500. The last word that goes with a mark counts as one.
- A marked promise stays on the first screen until its week is over, and for at least three days.
- A streak counts kept promises. A missed one ends it, and so does a past week with no promise. One that's waiting for its mark does neither. Nor does a past week with no promise, if breaks add up to more than half of it, and the journal shows that week as away.
- The dialog for a break says that open promises keep their deadlines, and names the week of each one whose week isn't over. A watcher's card for an open promise says if breaks added up to more than half of its week, once that week is over.
- A journal's weeks begin when its owner was first admitted. For someone who was admitted before the app kept that date, they begin with their first promise or week away.
- The row of recent weeks has the last six that are over, oldest first, and none from before the person first joined. If the app didn't keep that date, it begins with their first week away or the first promise that you may read. Weeks between leaving and being admitted again are in it too.
- The row's count is of its weeks that show a mark. Its streak follows the usual rule, so it can reach back past the row and include this week. Each is left out if there's nothing to count, and both are while there's no row.
- A blank week in the row is called "nothing to show", and not "no promise" as in the journal. The row always says that it has only your own marks.
- The top of the first screen says when a promise is waiting for your mark, which is once its week is over.
- Members get an email from 08:00 on Monday, when they're admitted or come back, and when a neighbor changes, unless they're away or turn email off. No email says anything about a promise, and a name in one is put on a single line. Being declined or removed sends none.
