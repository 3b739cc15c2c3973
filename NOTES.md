# Notes

## Rules that must always hold

Who may see and do what:

- A **visitor** who isn't signed in sees nothing about races or people.
- A **resident** sees every race that's on the calendar, and every start list, result and paddler's times. They sign themselves up, withdraw themselves, and suggest their own estimates. They can't do any of that for someone else, and they never see anyone's email address.
- A **starter** also schedules and removes races, signs up or withdraws anyone, approves estimates, publishes start lists, runs the race clock, enters and corrects finishes, records, names and discards crossings, corrects names, and invites or disables residents.
- An **admin** is a starter who also gives out roles.
- No request gives a paddler a name that another already has.
- An invitation never gives one person's races, times or estimates to another.

The race:

- Only a starter can approve an estimate.
- Only a starter can enter, correct or remove a finish.
- Only a starter can record, name or discard a crossing, which is a race clock reading with no name yet.
- A saved crossing is never lost, changed or used twice. It waits until a starter discards it, or gives it to one boat at exactly its reading.
- No race is over, or has a winner, while a crossing waits.
- My expected time is the middle of my last three times in that craft, or else my approved estimate. Nobody is given a start from an estimate that wasn't approved.
- A list is published with one start for everyone who signed up, in the craft that they chose. Only they can change that craft.
- The slowest expected boat starts at zero.
- Every boat's start plus its expected time comes to the same finish.
- A published start never shifts or disappears, even if someone withdraws or an old time is corrected.
- Nobody has two starts in one race.
- Nobody is given a start that the running clock has reached.
- A finish belongs to a boat on the start list, and comes after that boat's start.
- Once a race with a published list is due or has begun, only a starter changes who withdrew from it.
- Only a starter can remove a race from the calendar.
- A race with a published list is never removed, even if it's called off or has no results, since its starts and everyone's times rest on it.
- A removed race never comes back to the calendar, and takes no more boats.
- First across the line wins. On one open desk, a boat that's tapped later never gets an earlier finish.
- While the desk is in view, a jump in the phone's clock changes no finish.
- Scrolling never gives a boat a finish.
- A tap, or a press of "Boat across", stays on the starter's device until it's saved or they discard it.

## Other rules

- Estimates and starts are in whole seconds, and finishes in tenths, so a stopwatch's hundredths are dropped. Nothing may be over ten hours. An estimate that's typed as a bare number is minutes.
- A paddler's time is their finish less their own start, to the nearest second. It counts as soon as it's entered. A boat that withdrew or didn't finish gets none.
- "Last three" goes by the races' dates, and not by when the finishes were entered. Of two races at the same time, the one that was scheduled later counts as newer. A wrong date decides them too, until the starter corrects it.
- There is one course, so times from different races are compared as they are.
- An approved estimate stands until there are three times in that craft, and while a new suggestion waits. The starter sees the times so far beside it, and can revise it. Once there are three, no estimate is taken for that craft.
- There may be several starters. A starter may race, and approve their own estimate. Everyone can see who approved one.
- Anyone who confirms an email address may join, unless the site is set to require an invitation.
- A guest's times don't follow them to an account. The starter can set the newcomer's estimate from them, and rename the guest to free the name.
- A race can't be scheduled or moved into the past, but once it has begun its date can be corrected to any time.
- Residents can sign up or change craft until the list is published or the race is due, whichever is first. The starter can add a boat until the race is over, but not for someone who is already signed up.
- A list can't be published while it's empty, or while anyone who has signed up has no expected time.
- A late entry joins a published list only if it's no slower than the slowest boat on it, since nobody else's start may move. If the clock has reached its start, the refusal says what that would have been, and nothing is saved. A clock runs until it's reset or the race is called off. With no clock, it doesn't matter when the race was due.
- If the slowest boat withdraws from a published list, nobody leaves at zero. A boat that withdrew can come back, to the same start.
- A resident may withdraw from a published list, or come back, until the race is due or has begun, and again if it's moved later before it begins. From then until they have a result or the race is over, their screen says to tell the starter. They can leave an unpublished race at any time.
- A race has begun once its clock is started, or it has a result. A waiting crossing counts as one.
- A race is over, and has a winner, when every boat has finished, failed to finish or withdrawn, and no crossing waits. One that's saved late reopens the race.
- A finisher's place is one more than the number of earlier finishes and earlier waiting crossings, so those in the same tenth share a place.
- The race clock counts down from ten seconds. A finish is timed at the tap, and a second tap doesn't replace it. A finger is timed as it lands, and several may be down at once.
- The race clock goes by the server's. A jump in the phone's own clock changes no tap, press, call or reading while the page is in view, even offline, and nor does it change when a resident is told that it's too late to withdraw. The time that the phone spends asleep counts.
- A touch on a boat, whether to time it or to name it, records nothing if it lands while the page is moving, or ever gets more than 30 pixels from where it landed. The page counts as moving for 0.3 seconds after it last scrolled. Neither limit applies to "Boat across", since a stray crossing can be discarded.
- On a desk 390 pixels wide, a first and a last name of up to ten letters each show whole on a boat's button. A longer name is cut off after two lines.
- The clock's "Go" call and its countdown always show whole. It names as many boats as fit, choosing the shortest names, and counts the rest, as in "and 4 others". If no name fits, it gives just the count, as in "Go, 1 boat!".
- A call stays up for three seconds, unless the next is due sooner. Each boat that's called, or next, says so on its button.
- The boats' buttons keep their places while the desk is open, and a late entry's goes last.
- A tap that didn't get through is listed on the desk, and is only sent again when the starter asks. Its boat can't be tapped again meanwhile.
- Each press of "Boat across" is a crossing, timed as a tap is. Two in one tenth are two crossings, but one that's sent again never counts twice, even after it was named or discarded.
- A starter can also type a crossing, with or without the clock. One before 0:01 is refused, and so is one in a race that's unpublished or called off.
- While a race is on the clock, "Boat across" stays in view and in one place, and a press moves no button. It can be pressed from 0:01, and goes with the clock once the race is over.
- No touch below or beside "Boat across" leaves the desk or reaches a boat. On a phone the desk therefore has no tabs while that button is there, and "Back to the race" leads to them.
- A crossing can be given to any boat that has no outcome, and left at least a second earlier. Only those are offered. Of two starters who use the same crossing or boat at once, one is refused and told why.
- Naming takes one tap a boat, and the buttons that time a boat are put away until the starter leaves it. After each tap it goes on to the next crossing, and then back to any that was skipped.
- A starter only ever names the crossing that they were shown. If someone else names or discards that one, the desk says so, and offers no boat until they choose another.
- A press that didn't get through is only sent again when the starter asks, and is refused if the clock was reset meanwhile. A name that didn't get through isn't kept, and its crossing still waits.
- During a race or after it, a starter can discard a crossing after confirming, take the name off any finish so that it waits as a crossing, or swap two finishes unless either would be less than a second after its start. Each is refused if what they saw has changed. Correcting or removing a finish makes no crossing.
- At every width from 320 to 1,920 pixels, a race's start list, results and charts show each name whole, on more lines if need be. So does a "Didn't finish" or "Withdrawn" beside it, and a row's start shows without scrolling sideways.
- A waiting crossing is nobody's time. The results list it as "Not yet named", with its reading and the place that it holds. The chart, the margin and the spreads leave it out.
- A race can't be called off, or its clock reset, while it has results. Calling it off stops the clock, and keeps its boats and starts. A starter who hasn't seen that the clock was started or reset is asked to look again.
- Names are the same if they differ only in case, in the spaces around them, or in how an accent was typed. One that's in use is refused on joining, inviting, renaming and adding a guest, with a suggestion to add an initial. Someone who is joining is only told once their code is right, and can use that code again.
- A name stays in use while its paddler is invited or disabled. Deleting an invitation frees it, unless they have an approved estimate.
- Anyone can keep or recapitalize their own name, even one that they already share. Someone who gives up a shared name can't go back to it.
- An address that's already invited can only be invited again under the name that its paddler now has, which sends a new link and takes the name as it was typed. Any other name is refused, with whose address it is, and no mail is sent. The starter can still rename someone who is invited.
- An admin who's added by the settings is called "Admin", even if someone else is.
- A race that isn't over moves to "Past races" twelve hours after it was due.
- A race that isn't published can be removed whatever its date, and whether or not it's called off. The starter confirms its name, date, time and number of boats, which counts those whose estimates still wait.
- A removal is refused if the name, date, time or boats have changed since the question was asked, even if there are as many boats as before. A change of craft counts, but new notes or an approved estimate don't.
- A removed race's link and open screens say "This race was removed from the calendar.", and nothing about it can be changed. Removing it again does nothing. Its sign-ups go to no other race, and its guests and everyone's estimates stay.
