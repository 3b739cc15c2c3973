# Dock to Dock Pursuit

This web app runs a floating home community's paddling race. Slower boats leave first, timed so that everyone should reach the finish together, and first across the line wins.

Residents sign up in a kayak, on a paddleboard or in a rowboat. Each is expected to take the middle of their last three times in that craft, or else an estimate that the starter has approved. The *starter*, who runs the race, publishes the start list and enters the finishes. A chart then shows how close it was. SPEC.md is the owner's brief, and NOTES.md has the other rules.

## Running a first race

You need Stet, and Node 22.15 or later. This command starts the server with an admin, who can run races. A published race can never be removed, so it keeps this trial's data in a folder that you can throw away.

    DATA=tmp/trial ADMIN_EMAIL=you@example.com ADMIN_PASSWORD=a-long-password stet run --watch

1. Open http://127.0.0.1:8081, and sign in with that address and password.
2. Press **Schedule a race**. Name it First Pursuit, choose any time tomorrow, and press **Open sign-ups**.
3. Press **Add a boat** and then **New guest**. Enter Ann's name, craft and estimate from the table below, and press **Add this boat**. Do the same for Bo and Cy. The start list now gives each the start that's in the table, so that all three are expected at the line at 25:00.
4. Press **Publish start list**, and then **Publish**. Those starts are now fixed.
5. Press **Starter's desk**. Type each boat's finish from the table, and press the **Save** beside it. A finish is the time since the first boat left, so don't take off the boat's own start.
6. Press **See the results**.

| Guest | Craft | Estimate | Start | Finish |
|-|-|-|-|-|
| Ann | Kayak | 18:00 | 7:00 | 25:04 |
| Bo | Rowboat | 25:00 | 0:00 | 25:20 |
| Cy | Paddleboard | 21:30 | 3:30 | 24:52.5 |

**Cy wins,** 11.5 seconds ahead of Ann, though Ann went round faster. Under "How close was it?", the chart shows Cy 7.5 seconds early, Ann 4 seconds late and Bo 20 seconds late.

For a real race, leave out `DATA`. Residents join with a code that's mailed to them, which `stet run` prints. They sign themselves up and suggest a first estimate, which the starter approves. The admin can make other people starters under Accounts.

## On race day

You can time a race with a stopwatch, and type in the finishes as above. Or press **Start the clock** on the desk. The race clock counts down ten seconds and calls each boat, and you tap each boat's button as it finishes.

**In a close finish,** catch the times first, and name the boats afterwards.

1. Press **Boat across**, at the foot of the desk, as each bow crosses. Each press saves a *crossing*, which is a reading of the race clock with no name yet. Have someone note the order of the boats. With a stopwatch, type each reading under Crossings instead.
2. Press **Name them**, or any reading under Crossings. The desk puts away the buttons that time a boat, and asks who crossed at that reading. Tap the boat, and it asks about the next. Boat across still works meanwhile, and a second starter can do the naming on their own phone.
3. To be rid of a stray press, choose its reading and press the bin. If a name is wrong, open that boat's **⋯** menu in the list of finishes. **Take the name off** makes its reading wait again, and **Swap with another boat** exchanges two finishes.

Residents see a waiting crossing as "Not yet named". It holds its place, and the race has no winner until every one is named or discarded. If the desk says that a press isn't saved, it's still on that phone. Save it before you name the others, so that their order is right. Saving one twice does no harm.

**If a race won't be run,** choose **Call off the race** in its **⋯** menu. It stays on the calendar as "Called off", and can be put back on with the same boats. If it shouldn't be there at all, choose **Remove from the calendar**. That can't be undone, and the race's link then says that it was removed. Those who had signed up aren't moved to another race or sent a message, but guests and estimates stay.

## Limits

**Before a race**

- A race can't be removed once its start list is published, since everyone's times rest on its starts. So don't publish a trial among your real races.
- Publishing doesn't mention a new suggestion that waits beside an approved estimate, and uses the approved one. Nor does it mention a paddler who has been disabled, who still gets a start.
- A mistyped invitation can't be moved to the right address once its paddler has an approved estimate. Deleting it leaves their name in use, and their times can't follow them to a new one.
- Names that only look alike, as with an extra space in the middle, count as different.
- The calendar and a race's screen go by the phone's own clock, as it was when they were opened, to show whether sign-ups are open and which races are past. So a wrong clock can hide the sign-up form, and a screen that's left open can offer a sign-up that the server refuses.

**With a stopwatch**

- If the race is run early, a resident can withdraw after crossing the line to dodge a fast time. The app can't tell that the race has begun until it's due or a result is typed.
- A late entry can be given a start that has already gone by, so the starter has to check that.

**At the desk**

- Opening the desk, or returning to it, needs a connection. So in an outage, stay on it, and don't reload.
- Crossings can't be named on a phone that's held sideways, which has no room for the boats.
- A boat can't be tapped while the list moves, since that finger may only be stopping it. A tap counts half a second after the list comes to rest, and Boat across counts meanwhile.
- A jump in the phone's clock while it sleeps, or while the desk is out of view, can't be told from a sleep. The race clock is then wrong until it next reaches the server, which it tries at once. If it was ahead when a boat or Boat across was touched, it stays ahead to keep the boats in order, so reload the desk once it's online.
- After a sleep that the browser doesn't report, as on some laptops, the race clock is behind until it reaches the server.
- Two phones' race clocks, or one's before and after a reload, may differ by the time that a call to the server takes. So have one phone time a close finish.
- The desk has been tried in Chromium and a simulated browser, but not on real phones. Stet's pages are experimental, and `stet doc KNOWN.pages` lists their known bugs.

## What's proved

**No request can break these rules,** even one that's added later. They're also checked on every save (src/rules.stet and src/state.stet).

- Only a starter can change or remove a race, approve an estimate, publish a start, or record or change a finish or a crossing. A resident changes nobody else's name, sign-up, suggestion or withdrawal.
- Nobody is given a name that another paddler has, apart from a new admin who sets their own, as the settings' admin does.
- A resident can't sign up once a race is due. Nor can they withdraw from a published list, or come back to it, once the race is due or has begun.
- A list is published with one start for each person who signed up, in the craft of their sign-up. Each start comes from that paddler's last three times in that craft, or else from their approved estimate.
- A published start never changes or disappears, and a late entry never gets one that the race clock has reached.
- A finish belongs to a boat on the start list, and is at least a second after its start.
- A saved crossing is never lost, changed or used twice. Naming it gives exactly its reading to a boat that had no result.
- A race that has a result or a waiting crossing isn't called off, and keeps its clock. A published race is never removed, and a removed one never changes.

**These answers are right for every input** (src/history.stet, src/handicap.stet, src/start_list.stet, src/sheets.stet, src/results.stet and src/races.stet).

- An expected time is the middle of the paddler's latest three times in that craft. In every start list the slowest boat leaves at zero, and all the expected finishes coincide.
- A published race's screen is sent the saved starts and the waiting crossings, with each finisher's right place and time. Its winners are the boats with the earliest finish, and it has none while a crossing waits.
- The calendar lists each race that wasn't removed once. It names the same winners, once the race is over.

**These requests save what the starter sent or saw.**

- Publishing saves the starts that they were looking at. An estimate that they approve, a finish and a crossing are each saved as they were sent.
- A tap never replaces a result, and a press that's sent again changes no crossing.
- A swap, or taking a name off, only goes through on the finishes that they saw. A race is only called off with the clock that they saw, and only removed with the name, date, time and boats that they confirmed.
- An invitation changes no race, time or estimate, and renames nobody, though it may retype their name, as in another case.

The proofs begin at what the server is sent, so none says that a finish is when the boat really crossed. They trust Stet's libraries for storage, for who is calling, for the time and for which names are alike. They don't rule out a panic. Rows from an earlier release are only checked against their types, and for a finish that doesn't follow its start or a paddler with two starts.

## What's only tested

The tests use the real page and server as several people, with stale screens, simultaneous calls, lost replies and restarts. Nothing but the tests shows these things.

- The server accepts fair requests. src/season.tests plays random seasons on it and on a plain model, and the two have to agree.
- A visitor sees nothing, and a resident sees no email address. src/access.tests tries every route in each role.
- The start list is right before it's published, and so are the margin, the spreads, the counts of boats and wins, and a paddler's own screen.
- Accounts work, a guest, a suggestion or an added boat's estimate is saved as it was typed, and a time such as 24:31.5 is read and written correctly.
- The page shows what the server said, in windows from 320 to 1,920 pixels wide, and sends what the starter was shown.
- The desk times each tap and press correctly, and loses none, through several fingers, scrolling, clock jumps, sleeps and outages.

## Finding your way

These commands run the proofs and the tests, which need Chromium. The last needs Python, and isn't in the gate.

    stet prove --thorough
    stet test --thorough --scripts
    stet build && slow/calendar_cost.py

- src/ is the server. Start with state.stet for the data, rules.stet for its rules, and access.stet for who may do what. sheets.stet puts together all that a race's screen shows.
- site/ is the page, which starts in site/src/app.stet, and share/ has what both sides use.
- The tests are in src/, and share the helpers in src/helpers/. AGENTS.md has advice on making a change.
- Every resident may see all the race data, so no table is private. package.stet lets only the code for accounts look up an email address.
- The tables are extra/data_table's, apart from the starter's finish sheet. Each of its rows is a form that has to stay in starting order and handle a clash with another starter, so it uses neither that nor its grid. widgets/tabs is left out of "Add a boat", where two buttons do, and out of the desk, where one button switches between timing and naming and the timing buttons have to keep their state while they're put away. The waiting crossings are a row of buttons, and not a table, since a table that grew would move the buttons under it. There's no part for charts, so those are our own.
- After changing a saved type, run `stet accept` and commit saved/.

## Putting it online

**Anyone who can reach the site and confirm an email address may join,** and then sees every race and paddler. To require an invitation, set `anyone_may_join` to false in share/joining.stet before you build it. A starter then invites each resident under Accounts, where they can also disable an account.

For a hosting service, run `stet release --verify --target x86_64-linux-gnu` and then `stet deploy docker`, which adds a Dockerfile and out/backup. Ship everything in out/, and give it these settings. `stet doc DEPLOY BACKUPS` has the rest.
- HOST=0.0.0.0 serves other machines, and PORT is 8080 by default. HOSTS lists the names that people call it by, separated by commas, such as notes.example.com or a router's nas.lan or nas.fritz.box. The server refuses any other, apart from an address or a local name such as localhost.
- STET_BEHIND_PROXY=https says that a proxy in front of it handles TLS. With no proxy, as on a local network, set it to `none`. Passwords and cookies then travel unencrypted.
- DATA is the folder that it saves in, which has to be on a disk that lasts. After the first start, set DATA_THERE=1, so that it won't start empty if that disk is missing. Back it up with `out/backup --from FOLDER --to NEW_FOLDER`, and never with cp.
- ADMIN_EMAIL and ADMIN_PASSWORD add an admin. Use an address that's yours, since its mail can reset the password. If no admin can sign in, a new address adds another.
- Any admin can demote or disable another.
- SMTP is the mail relay's HOST:PORT, and SMTP_LOGIN is user:password@HOST if it needs a login. MAIL_FROM is the sender's address, and SITE_URL is where a mail's links lead.
