# Reviews

## 2027-01-09, of 3fc4072

Three bugs. None is in the server, or in removing a race.

**What I tried.** In scenes: removing a race on a slow or broken connection, under other starters' open dialogs, and as it's published; publishing, approving and correcting while the record changes; signing out with an unsaved tap; naming in an outage; reloading half-filled forms; odd names, years and invitations. On the built server, with Chromium: quick and long touches, a phone whose clock is wrong or steps, widths from 390 to 1,920 pixels, printing, `kill -9` during a race, and seven crossings given to one boat at once. With 520 races of 40 boats, the slowest query took 86 ms. I tried no real phone. To move only the phone's clock, I gave the page a `Date` with an offset, since a scene's `move_clock` moves the server's too.

### Bugs, worst first

**1. If the starter's phone steps its clock forward just before a tap, that finish and the later ones are saved late, with no warning.**

- *Input:* Open the desk of a running race on a phone that's 60 seconds slow, and tap Ann. The phone then puts its clock right. Tap Bo a second later, and Cy 45 seconds after that. Reload, and tap Di.
- *Right answer:* Ann, Bo, Cy, Di, at about 0:03.6, 0:05.6, 0:50.7 and 0:52.8, which is when they were tapped by the server's clock. SPEC.md goes by the order across the line, and README.md said that a phone's clock before and after a reload differs only by the time that a call takes.
- *What it did:* It saved Ann at 0:03.5, **Bo at 1:05.6, Cy at 1:50.7** and Di at 0:52.8, so Di came second. The desk was still a minute out at Cy's tap, though it had been online throughout. With a step of just 3 seconds, taps at 0:07.6 and 0:52.7 were saved as 0:10.5 and 0:55.6. Such times also go into those paddlers' next starts.

**2. The screens can be wrong about whether sign-ups are open, and can keep a resident from signing up.**

- *Input:* (a) A race is due in 30 minutes, and Ann opens it on a phone that's an hour fast. (b) With a right clock, she opens the calendar and the race an hour before it's due, and leaves both open for 14 hours.
- *Right answer:* (a) She can sign up, as NOTES.md says that she may until the race is due. README.md said that her screen goes by the server's clock for that. (b) Sign-ups are shown as closed, and after twelve hours the race is under "Past races".
- *What it did:* (a) It said "Sign-ups have closed, but the starter can still add you.", and gave her no form. The server took her sign-up when it was sent directly. (b) Both screens still said "Sign-ups open" and offered to sign her up, and the race still led the calendar.

**3. The start list cuts off ordinary names, and hides that a boat didn't finish.**

- *Input:* (a) Publish a race with Christopher Lee and Christopher Lindqvist, and open it 820 pixels wide, as on a tablet. (b) Mark Margaret Olsen and Bo Li "Started but didn't finish", and open the race 1,280 pixels wide.
- *Right answer:* Each row says whose start it is, and both boats are marked "Didn't finish". Nothing else on the race's screen says what became of them.
- *What it did:* (a) Both rows read "Christopher…", one leaving at 1:00 and one at 2:00. (b) Bo Li had the mark, but her row read just "Margaret Olsen…". A "Withdrawn" mark goes the same way, though that row is struck through. At 768 pixels or less, and in print, the names were whole.

### For the owner to decide

README.md or NOTES.md allows each of these, but they could hurt someone.

- **A trial that was published can't be removed,** even with no results. Anyone who tries the race clock has to publish first, so that trial stays on the calendar for good, which is what the ticket complained of. It's the open question in NOTES.md.
- **A late entry in a stopwatch race can get a start that has gone by.** A guest who was added 15 minutes after the race was due got a start at 1:00, which can't be changed. Their wait on the dock would count in their time.
- **In a stopwatch race that's run early, a resident can withdraw after crossing the line.** The starter can still type her finish over that, if they notice.
- **Two names can look the same.** With "Ann Lee" taken, another resident could become "Ann Lee" with two spaces, a no-break space or an invisible character. The starter could then tap the wrong boat. "Not yet named" is accepted as a name too.

## 2027-01-09, a second review, of 54865d1

Four more bugs, numbered on from those above, since README.md cites those by number. The code hasn't changed since then. I found none in working out the starts, the places or the chart.

**What I tried.** On the built server, with Chromium's touch input: flicks and swipes on the desk, a phone held sideways, and a clock that steps back. Also there: upgrading the first release's data, inviting an address twice, disabling someone whose screen is open, sorting and searching the tables, accented names, the chart with ties and a race of over an hour, printing 60 boats, and the years 1 and 9999 in two time zones. In scenes: quick clicks and keys on the desk, odd typed times, double clicks on Approve and Decline, a suggestion that changes while the starter types, a session that ends during a race, and leaving the desk in an outage. I tried no real phone.

### Bugs, worst first

**4. A finger that stops the desk from scrolling gives a boat a finish, and can make it the winner.**

- *Input:* Open the desk of a running race of twelve boats, on a touch screen of 390 by 664 pixels, where they don't all fit. Flick the boats upward, and 0.2 seconds later put a finger on them to stop them gliding, and lift it. Then tap each boat as it finishes, Ann first. (I sent `Input.dispatchTouchEvent` six moves of 22 pixels, 16 ms apart, and then a touch of 100 ms.)
- *Right answer:* Ann wins. That finger was scrolling, and Chromium sent no click for it. SPEC.md says that first across the line wins, and src/taps.tests that "a touch that the browser takes for scrolling isn't a finish".
- *What it did:* Ed, whose button was passing under the finger, was given a finish at 0:03.5. His real tap then did nothing, and **Ed won**, ahead of Ann at 0:06.8. There was no message, just the reading on his button. All six such touches on a boat saved a finish, and one on "Boat across" saved a crossing. A sideways swipe of 280 pixels also finished the boat that it began on.

**5. Inviting a second person at the same address gives them the first one's races, with no warning.**

- *Input:* A starter invites Ann Lee at lees@example.com, and adds her to a race, which she wins before she has used the link. The starter then invites her husband, Tom Lee, at the same address.
- *Right answer:* Ann is still the winner. The starter is told that the address is taken, as they are once she has accepted, or is asked first. NOTES.md lets an invitation be sent again, but this one is for someone else.
- *What it did:* The form cleared as for any invitation. Ann was gone from Accounts and Paddlers, the race's **winner was Tom Lee**, and he had her kayak estimate, her finish and her win.

**6. If the starter's phone steps its clock back before the first tap, finishes are saved early, with no warning.** This is bug 1 the other way round, which README.md doesn't warn of. It says that a clock that steps back is tested.

- *Input:* Open the desk of a running race on a phone that's 60 seconds fast, which then puts its clock right. Tap Ann a second later, then Bo, and Cy 23 seconds after that. I moved the phone's clock as in the first review.
- *Right answer:* 1:10.7, 1:11.5 and 1:34.2, which is when they were tapped by the server's clock.
- *What it did:* It saved **Ann at 0:10.7 and Bo at 0:11.5**, and Cy at 1:34.2. The order was right, but those two times are a minute too fast, and go into their next starts.

**7. On a phone that's held sideways, the boats can't be seen to name a crossing.**

- *Input:* While a race of twelve boats is on the clock, press "Boat across" and then "Name them", in a window of 667 by 331 pixels, or 740 by 300.
- *Right answer:* The starter can read the boats and tap one, as README.md says under "Taking a close finish".
- *What it did:* However it was scrolled, at most 8 pixels of the boats' 82-pixel buttons showed, between the question and "Boat across". At 750 by 342 it was 17. It works with the phone upright.

### For the owner to decide

README.md and NOTES.md allow these or say nothing of them, but they could hurt someone.

- **Leaving the desk in an outage stops all timing until the connection is back.** The phone's tabs are 9 pixels under "Boat across". I touched one while offline, and within 40 seconds the desk gave way to "The server can't be reached", which Back didn't undo. A starter who goes Back to the desk from the race's screen while offline gets "Setting the clock…", and can't time a boat. An unsaved press was kept.
- **Publishing doesn't mention that a paddler's new estimate is waiting.** Ann was approved at 18:00 and had since suggested 24:00. Neither the race's screen nor the question said so, and they gave her a start from 18:00, which can never be changed once it's published.
- **Someone who is disabled stays signed up.** Bo was disabled, and then published with no mark beside him. He was the slowest, so the first boat that would really leave was at 3:30.
- **A mistyped invitation can't be put right once that person has an approved estimate.** Deleting it keeps the name in use, so inviting them at the right address is refused with "Try adding an initial", and their times can't follow them. Delete doesn't warn of that.
