# Notes

## Open questions
The brief leaves these open. Each has the answer that the app gives today.

- **Are organizers trusted not to make themselves someone's watcher?** Settle this before a release. Today they are. An organizer can reach anyone's open promise and goal by removing the people in between, by admitting themselves again and again and writing a note each time, or by admitting spare accounts of their own. Once the spare accounts have left, only the neighbors' emails and the server's log show it. The alternative is for a second organizer to agree to each admission and removal.
- **What is a check-in?** A watcher writing a note on a promise, or marking it. Nothing that the promise's author does counts.
- **How long has a new link gone without one?** Both of a newcomer's links count from their admission, so that newcomers don't all land in one spot. When someone leaves, the link that closes up counts from the last time that anyone checked in on the person whom they watched, or else from that person's own admission.
- **May a watcher read old promises?** Only those that they marked themselves. The brief hands on "any open promise", so a new watcher doesn't get someone's past.
- **What happens to a leaver's own open promise?** It stays open, and only they can read it. If they come back, their new watcher gets it.
- **May others know that a promise exists?** Members and organizers see when each link was last checked in on, and so that there was a promise then. They learn nothing else of it. The alternative is to show the clocks only to organizers.
- **May an author back out of a promise that they've missed?** Until their watcher checks in or the week ends, they can reword or withdraw it, even after saying that they missed it. The alternative is for a report to fix the words.
- **What if the server's time is set back by over a minute?** A check-in takes the earlier time, so that link may look the quietest, and get the next newcomer. If clocks never went back instead, a time that was once set too far ahead would spoil them until it came.
- **May two members have the same name?** They may, and only organizers see their addresses. So a note can seem to be from someone else. The alternative is to refuse a name that's taken.

## Rules that always hold
### Who may do what
- **A visitor** can create an account and sign in, and sees nothing of the club.
- **Someone outside the ring** can ask for a place, take that back, and read their own old promises. They can't see who is in the ring.
- **A member of the ring** sees who watches whom, and how long each link has been quiet. They make promises, check in on the one person that they watch, and can leave at any time.
- **An organizer** sees the ring and who is waiting, admits or declines them, removes members, and sets the club's time zone. They needn't be in the ring.
- **An admin** is an organizer who also gives out roles.

### The ring
- With two or more members there is exactly one ring: everyone watches one person, is watched by one, and can be reached from anyone else by following the links.
- Nobody watches themselves, even if neighbors leave at the same moment. Someone who is alone has no watcher.
- Only an organizer admits someone, and only someone who has asked.
- A newcomer goes into the link that has gone longest without a check-in. Nobody chooses the place, and no other link changes.
- A link's clock restarts at each check-in, and when an admission makes the link. It restarts at the server's time, even if that has been set back. When a departure closes up a link, its clock goes back to the watched person's last check-in, or their admission. Nothing else moves it.
- A newcomer who leaves without checking in makes no link look fresher.
- Only you or an organizer can take you out of the ring.
- When someone leaves, their watcher inherits the person that they were watching, with any open promise. No other link changes.

### Promises
- A promise can be read only by its author and their current watcher. That covers its notes, its mark and the author's goal, and organizers are no exception.
- Only a member of the ring makes a promise, and never for a week that's over. Nobody has two promises for one week.
- Only its author writes, rewords or withdraws a promise, or says how it went.
- A promise can't be reworded or withdrawn once a watcher has checked in on it, or once its week is over.
- Only the author's current watcher marks a promise, so nobody marks their own.
- A promise isn't marked before its week begins. It isn't marked missed before its week is over, unless its author says that they missed it.
- A marked promise never changes.
- Nobody writes a note in someone else's name, or changes one that was sent.

## Other rules that you'd notice
- A week runs from Monday to Sunday in the club's time zone, which is UTC until an organizer sets it. Changing the zone doesn't move the deadline of a promise that's already made.
- You can promise for this week or the next. An unmarked promise stays open, and doesn't stop you from making another.
- If links have been quiet equally long, a newcomer goes into the one that the ring's screen lists first.
- Disabling an account takes that person out of the ring, or off the waiting list.
- Someone who has left, or was removed or declined, can ask again.
- A report, a note, a mark or a withdrawal is refused if the promise's words or report have changed since your screen showed them. A rewording is refused if its words have.
- A promise has up to 280 characters. Its author and their watcher may each add 50 notes of up to 500. The last word that goes with a mark counts as one.
- A marked promise stays on the first screen until its week is over, and for at least three days.
- A streak counts kept promises. A missed one ends it, and so does a past week with no promise. One that's waiting for its mark does neither.
- Members get an email from 08:00 on Monday, when they're admitted, and when a neighbor changes, unless they turn email off. No email says anything about a promise, and a name in one is put on a single line. Being declined or removed sends none.
