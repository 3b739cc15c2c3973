# Reviews

## 2027-01-09, of 3fc4072

Three bugs. None is in the server, or in removing a race.

**What I tried.** In scenes: removing a race on a slow or broken connection, under other starters' open dialogs, and as it's published; publishing, approving and correcting while the record changes; signing out with an unsaved tap; naming in an outage; reloading half-filled forms; odd names, years and invitations. On the built server, with Chromium: quick and long touches, a phone whose clock is wrong or steps, widths from 390 to 1,920 pixels, printing, `kill -9` during a race, and seven crossings given to one boat at once. With 520 races of 40 boats, the slowest query took 86 ms. I tried no real phone. To move only the phone's clock, I gave the page a `Date` with an offset, since a scene's `move_clock` moves the server's too.

### Bugs, worst first

**1. If the starter's phone steps its clock forward just before a tap, that finish and the later ones are saved late, with no warning.**

- *Input:* Open the desk of a running race on a phone that's 60 seconds slow, and tap Ann. The phone then puts its clock right. Tap Bo a second later, and Cy 45 seconds after that. Reload, and tap Di.
- *Right answer:* Ann, Bo, Cy, Di, at about 0:03.6, 0:05.6, 0:50.7 and 0:52.8, which is when they were tapped by the server's clock. SPEC.md goes by the order across the line, and README.md said that a phone's clock before and after a reload differs only by the time that a call takes.
- *What it did:* It saved Ann at 0:03.5, **Bo at 1:05.6, Cy at 1:50.7** and Di at 0:52.8, so Di came second. The desk was still a minute out at Cy's tap, though it had been online throughout. With a step of just 3 seconds, taps at 0:07.6 and 0:52.7 were saved as 0:10.5 and 0:55.6. Such times also go into those paddlers' next starts.

**2. The screens can be wrong about whether sign-ups are open, and can keep a resident from signing up.**

- *Input:* (a) A race is due in 30 minutes, and Ann opens it on a phone that's an hour fast. (b) With a right clock, she opens the calendar and the race an hour before it's due, and leaves both open for 14 hours.
- *Right answer:* (a) She can sign up, as NOTES.md says that she may until the race is due. README.md said that her screen goes by the server's clock for that. (b) Sign-ups are shown as closed, and after twelve hours the race is under "Past races".
- *What it did:* (a) It said "Sign-ups have closed, but the starter can still add you.", and gave her no form. The server took her sign-up when it was sent directly. (b) Both screens still said "Sign-ups open" and offered to sign her up, and the race still led the calendar.

**3. The start list cuts off ordinary names, and hides that a boat didn't finish.**

- *Input:* (a) Publish a race with Christopher Lee and Christopher Lindqvist, and open it 820 pixels wide, as on a tablet. (b) Mark Margaret Olsen and Bo Li "Started but didn't finish", and open the race 1,280 pixels wide.
- *Right answer:* Each row says whose start it is, and both boats are marked "Didn't finish". Nothing else on the race's screen says what became of them.
- *What it did:* (a) Both rows read "Christopher…", one leaving at 1:00 and one at 2:00. (b) Bo Li had the mark, but her row read just "Margaret Olsen…". A "Withdrawn" mark goes the same way, though that row is struck through. At 768 pixels or less, and in print, the names were whole.

### For the owner to decide

README.md or NOTES.md allows each of these, but they could hurt someone.

- **A trial that was published can't be removed,** even with no results. Anyone who tries the race clock has to publish first, so that trial stays on the calendar for good, which is what the ticket complained of. It's the open question in NOTES.md.
- **A late entry in a stopwatch race can get a start that has gone by.** A guest who was added 15 minutes after the race was due got a start at 1:00, which can't be changed. Their wait on the dock would count in their time.
- **In a stopwatch race that's run early, a resident can withdraw after crossing the line.** The starter can still type her finish over that, if they notice.
- **Two names can look the same.** With "Ann Lee" taken, another resident could become "Ann Lee" with two spaces, a no-break space or an invisible character. The starter could then tap the wrong boat. "Not yet named" is accepted as a name too.
