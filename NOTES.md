# Notes

These are the rules that must always hold, and then the others that SPEC.md and README.md don't give.

## Rules that must always hold

Who may see and do what:

- A **visitor** who isn't signed in sees nothing about races or people.
- A **resident** sees every race on the calendar, and every start list, result and paddler's times, but never anyone's email address. They sign up, withdraw and suggest estimates only for themselves.
- Only a **starter** schedules or removes races, signs up or withdraws someone else, approves estimates, publishes start lists, runs the race clock, enters, corrects or removes finishes, records, names or discards crossings, corrects others' names, and invites or disables residents. An **admin** is a starter who also gives out roles.
- No request gives a paddler a name that another already has.
- An invitation never gives one person's races, times or estimates to another.

The race:

- A paddler's expected time is the middle of their last three times in that craft, or else their approved estimate. Nobody is given a start from an estimate that wasn't approved.
- A list is published with one start for everyone who signed up, in the craft that they chose. Only they can change that craft, and nobody has two starts in one race.
- The slowest expected boat starts at zero, and every boat's start plus its expected time comes to the same finish.
- A published start never shifts or disappears, even if someone withdraws or an old time is corrected. So a published race is never removed, even if it's called off or has no results.
- A removed race never comes back to the calendar, and takes no more boats.
- Nobody is given a start that the running clock has reached.
- Once a race with a published list is due or has begun, only a starter changes who withdrew from it.
- A finish belongs to a boat on the start list, and comes after that boat's start.
- A saved crossing is never lost, changed or used twice. It waits until a starter discards it, or gives it to one boat at exactly its reading. No race is over, or has a winner, while one waits.

The desk:

- First across the line wins. On one open desk, a boat that's tapped later never gets an earlier finish.
- The race clock goes by the server's, and counts the time that a phone spends asleep. While the page is in view, even offline, a jump in the phone's own clock changes no finish, crossing, call or reading, nor when a resident is told that it's too late to withdraw.
- Scrolling never gives a boat a finish. A touch that would time or name a boat records nothing if it lands within 0.3 seconds of the page scrolling, or gets more than 30 pixels from where it landed. Neither limit applies to "Boat across".
- A tap, or a press of "Boat across", stays on the starter's device until it's saved or they discard it. One that didn't get through is listed on the desk, is only sent again when they ask, and is refused if the clock was reset meanwhile. A boat can't be tapped again while its tap from that run of the clock is unsaved.

## Other rules

People:

- There may be several starters. A starter may race, and approve their own estimate. Everyone can see who approved one.
- Names are the same if they differ only in case, in the spaces around them, or in how an accent was typed. One that's in use is refused with a suggestion to add an initial. Someone who is joining is only told once their code is right, and can use that code again.
- Anyone can keep or recapitalize their own name, even one that they already share, but can't go back to a shared name that they gave up. An admin who's added by the settings is called "Admin", even if someone else is.
- A name stays in use while its paddler is invited or disabled. Deleting an invitation frees it, unless they have an approved estimate.
- An address that's already invited can only be invited again under the name that its paddler now has, which sends a new link and takes the name as it was typed. Any other name is refused, with whose address it is, and no mail is sent.
- A guest's times don't follow them to an account.

Times:

- Estimates and starts are in whole seconds, and finishes in tenths, so a stopwatch's hundredths are dropped. Nothing may be over ten hours. An estimate that's typed as a bare number is minutes.
- A paddler's time is their finish less their own start, to the nearest second, and counts as soon as it's entered. A boat that withdrew or didn't finish gets none. There is one course, so times from different races are compared as they are.
- "Last three" goes by the races' dates, and not by when the finishes were entered. Of two races at the same time, the one that was scheduled later counts as newer.
- An approved estimate stands until there are three times in that craft. The starter sees the times so far beside it, and can revise it. Once there are three, no estimate is taken for that craft.

The calendar:

- A race can't be scheduled or moved into the past, but once it has begun its date can be corrected to any time.
- A race has begun once its clock is started, it has a result or a crossing waits. It's over when every boat has finished, failed to finish or withdrawn, and a crossing that's saved late reopens it. One that isn't over moves to "Past races" twelve hours after it was due.
- Calling off a race stops its clock. A starter who hasn't seen that the clock was started or reset is asked to look again.
- An unpublished race can be removed whatever its date, even if it's called off, and removing it again does nothing. The starter confirms its name, date, time and number of boats, which counts those whose estimates still wait. It's refused if one of those, or any boat's paddler or craft, has changed since they were asked.

The start list:

- Residents can sign up or change craft until the list is published or the race is due, whichever is first. The starter can add a boat until the race is over, but not for someone who is already signed up.
- A list can't be published while it's empty, or while anyone who has signed up has no expected time.
- A late entry joins a published list only if it's no slower than the slowest boat on it. If the clock has reached its start, the refusal says what that would have been.
- A resident can leave an unpublished race at any time. They can withdraw from a published list, or come back to the same start, whenever the race isn't due and hasn't begun, so moving it later reopens that. Otherwise their screen says to tell the starter, until they have a result or the race is over. If the slowest boat withdraws, nobody leaves at zero.

Timing and naming:

- A boat's call stays up for three seconds, unless the next is due sooner. The call and the countdown always show whole, with as many of the shortest names as fit and a count of the rest, as in "and 4 others" or "Go, 1 boat!". Each boat that's called, or next, says so on its button.
- A finger is timed as it lands, and several may be down at once. Two presses of "Boat across" in one tenth are two crossings.
- The boats' buttons keep their places while the desk is open, and a late entry's goes last. On a desk 390 pixels wide, a first and a last name of up to ten letters each show whole, and a longer name is cut off after two lines.
- While a race is on the clock, "Boat across" stays in view and in one place, and a press moves no button. No touch below or beside it leaves the desk or reaches a boat, so a phone has no tabs meanwhile, and "Back to the race" leads to them.
- A crossing, whether pressed or typed, has to be at 0:01 or later, in a published race that isn't called off. It's only offered to boats that have no outcome and left at least a second earlier. Of two starters who use the same crossing or boat at once, one is refused and told why.
- Naming goes on to the next crossing after each tap, and then back to any that was skipped. A starter only ever names the crossing that they were shown. If someone else names or discards that one, the desk says so, and offers no boat until they choose another. A name that didn't get through isn't kept, and its crossing still waits.
- A starter can discard a crossing, take a name off or swap two finishes during a race or after it. Discarding asks first, and a swap is refused if either finish would be less than a second after its start.

Results:

- A finisher's place is one more than the number of earlier finishes and earlier waiting crossings, so those in the same tenth share a place. A waiting crossing is nobody's time, so the chart, the margin and the spreads leave it out.
- At every width from 320 to 1,920 pixels, a race's start list, results and charts show each name whole, with any "Didn't finish" or "Withdrawn" beside it. A row's start shows without scrolling sideways.
