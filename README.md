# Dock to Dock Pursuit

A web app for a floating home community's paddling race. Slower boats leave first, timed so that everyone should reach the finish together, and first across the line wins.

Residents sign up in a kayak, on a paddleboard or in a rowboat. Each is expected to take the middle of their last three times in that craft, or else an estimate that the starter has approved. The starter publishes the start list, and then taps each boat across the line on the race clock, or types in the finishes from a stopwatch. A chart shows how close it was. NOTES.md has the rules.

A resident can't withdraw from a published list once the race is due or has begun, so nobody can dodge a fast time after crossing the line. **A stopwatch race that's run early isn't covered,** since until it's due or a result is typed, the app can't tell that it has begun.

## Calling a race off, or removing it

Both are in the race's **⋯** menu.

- **Call off the race** when a real race won't be run. It stays on the calendar as "Called off", so that people know not to come, and it can be put back on with the same boats.
- **Remove from the calendar** a race that shouldn't be there, such as a twin or a trial. There's no undo, and its link then says that it was removed. Those who had signed up aren't moved to another race or sent a message, but guests and estimates stay.

**A race can't be removed once its start list is published,** since published starts never disappear and everyone's times rest on them. So don't publish a trial that you mean to remove.

## Taking a close finish

Catch the times first, and name the boats afterwards.

1. Press **Boat across**, at the foot of the starter's desk, as each bow crosses. Each press saves a *crossing*: a reading of the race clock with no name yet. Have someone note the order of the boats. With a stopwatch, type each reading under Crossings instead.
2. Press **Name them**, or any reading under Crossings. The desk puts away the buttons that time a boat, and asks who crossed at that reading. Tap the boat, and it asks about the next. Boat across still works meanwhile, and a second starter can do the naming on their own phone.
3. To be rid of a stray press, choose its reading and press the bin. If a name is wrong, open that boat's **⋯** menu in the list of finishes. **Take the name off** makes its reading wait again, and **Swap with another boat** exchanges two finishes.

Residents see a waiting crossing as "Not yet named". It holds its place, and the race has no winner until every one is named or discarded. If the desk says that a press isn't saved, it's still on that phone. Save it before you name the others, so that their order is right. Saving one twice does no harm.

## What the desk can't do

- **A boat can't be tapped while the list moves,** since that finger may only be stopping it. A tap counts half a second after the list comes to rest, and Boat across counts meanwhile.
- **A jump in the phone's clock while it sleeps can't be told from the sleep,** and nor can one while the desk is out of view. The race clock is then wrong until it next reaches the server, which it tries at once. If it was ahead when a boat or Boat across was touched, it stays ahead to keep the boats in order, so reload the desk once it's online. While the desk is in view, a jump changes nothing. So after a sleep that the browser doesn't report, as on some laptops, the race clock is behind until it reaches the server.
- **Opening the desk, or returning to it, needs a connection.** So in an outage, stay on it, and don't reload. A phone's tabs are put away while a race is on the clock, so that a near miss of Boat across can't take you off it.

## Starting it

    ADMIN_EMAIL=you@example.com ADMIN_PASSWORD=a-long-password stet run --watch

Open http://127.0.0.1:8081 and sign in with those. The admin can run races, and can make other people starters under Accounts. Residents join with a code that's mailed to them, which `stet run` prints. It starts with no settings too, but then nobody can schedule a race. It needs Node 22.15 or later, and the tests need Chromium.

    stet prove --thorough
    stet test --thorough --scripts
    stet build && slow/calendar_cost.py  # needs Python, and isn't in the gate

## What's proved, and what's tested

**Proved for every request that changes something,** including any that's added later (src/state.stet). These are checked on every save as well.

- Only a starter can approve an estimate, change a race, publish a start, or enter, correct or remove a finish. An approval names the starter who gave it.
- A resident changes nobody's name, sign-up, suggested estimate or withdrawal but their own. Not even a starter changes the craft of someone else's sign-up, though they can withdraw it and add another.
- Nobody is given a name that another paddler has, whatever its case or the spaces around it. The one exception is an admin who has no name yet and sets their own, which is how the settings add one. Two who already share a name may keep it. Names that only look alike, as with an extra space in the middle, count as different.
- A resident can't sign up once a race is due. Nobody changes the sign-ups once the list is published, though a starter can still add a late entry to the list.
- A resident can't withdraw from a published list, or come back to it, once the race is due or has begun. It has begun if its clock is started, a boat has a result or a crossing waits.
- A list is published with one start for each person who signed up, in the craft of their sign-up, and with no others. Nobody has two starts in a race, even by a late entry.
- Each start, whether published or added late, comes from that paddler's last three times in that craft if they have three, and otherwise from the estimate that's approved for them in that craft.
- A published start is never changed or removed.
- A late entry never gets a start that the app's race clock has reached. With a stopwatch, it's for the starter to check that. The clock is only started once the list is published, and from before zero.
- A finish belongs to a boat on the start list, and is at least a second after its start.
- Only a starter can record, name or discard a crossing. A new one waits, at 0:01 or later, in a published race that isn't called off.
- A saved crossing is never removed, and its reading never changes. It's named or discarded at most once. When it's named, a boat that had no outcome gets exactly that reading as its finish. An outcome is a finish, or a mark that the boat withdrew or didn't finish.
- Only a starter can remove a race from the calendar, and no race is both published and removed. A removed one never comes back or changes, and nor do its sign-ups.
- A race that has results, or a waiting crossing, isn't called off and keeps its clock, and no boat's outcome changes in one that's called off.

**Proved for the times and starts** (src/history.stet, src/handicap.stet and src/start_list.stet):

- The three times are the paddler's own saved finishes in that craft, less their starts, to the nearest second. They're the latest three by the races' dates.
- The expected time is the middle one. One odd time can't pull it outside the other two.
- In every start list the slowest boat leaves at zero, all the expected finishes coincide, and a faster boat never leaves ahead of a slower one.

**Proved for what's sent to a screen** (src/sheets.stet, src/results.stet and src/races.stet):

- Once a list is published, the race's screen is sent just the saved starts, in starting order, each with its paddler's name, craft and outcome. The list before that is only tested.
- It's sent each waiting crossing once, earliest first, with its reading and place. While one waits it's sent no winners, and nobody who finished behind one is first.
- Otherwise the winners that it's sent are just the boats with the earliest saved finish. It's told that the race is over just when it has begun, every boat is accounted for and no crossing waits. Each finisher's place, time on the water and distance from the expected finish are right, and a place counts earlier crossings too. The winning margin and the two spreads are only tested.
- A removed race's screen is sent nothing. What it says instead is only tested.
- The calendar lists every race once, apart from those that were removed, with the reader's saved start. It names no winners until a race is over, and then the same ones as the race's screen. The name, date and count of boats that it gives are only tested.

**Proved for single requests:**

- An invitation changes no race, time or estimate, and renames nobody, apart from the case of their name, the spaces around it or how an accent was typed. That a refused one names the address's owner, sends no mail and leaves their link working is only tested.
- Publishing saves the starts that the starter was looking at.
- The craft of a sign-up or of a neighbor's added boat is saved as it was sent, and so is an estimate that's approved. Adding a guest, suggesting an estimate, and the estimate that comes with an added boat are only tested.
- A typed or tapped finish, or the starter's mark that a boat withdrew or didn't finish, is saved as it was sent, and changes no other boat's. A tap never replaces a finish or a mark, and withdrawing or coming back never changes a result.
- A race is only called off with the clock that the starter saw.
- A race is only removed with the name, date, time and boats that the starter confirmed. That changes no other race, and no sign-up, name, estimate or finish. Removing it again changes nothing.
- A pressed or typed crossing is saved at the reading that was sent, and a press that's sent again changes no crossing. Naming or discarding one touches no other crossing, and no other boat.
- Taking a name off leaves that boat with no finish, and one new crossing at that reading. A swap exchanges just those two finishes. Both only go through on the finishes that the starter saw. That correcting or removing a finish makes no crossing is only tested.

**Where the proofs stop.** They begin at what the server is sent. So it's only tested that the page sends what the starter was shown, that each press gets an id of its own, and that a time such as 24:31.5 is read and written correctly. A tap or a press is timed by the starter's phone, so nothing proves that a saved finish is when the boat really crossed.

The proofs also take the word of Stet's libraries for how rows are stored, for who is calling and in what role, for the time, and for which names are alike. They cover calls that return, so they don't rule out a panic. The rules would also hold of a server that refused every change, so that fair requests are accepted is only tested. Rows that an earlier release saved are checked at start-up against their types, and for two of the rules: a finish follows its start, and nobody has two starts.

**Only tested:** who may read what, what the race clock shows, a paddler's own screen and count of wins, accounts, and all that the page draws.

- The scenes are tests that use the real page and server as several people, with stale screens, simultaneous calls, lost replies and restarts.
- src/taps.tests tries the desk with several fingers, a clock that steps back, and outages with a reload or a closed tab. That's in Chromium and a simulated browser, and the clock hasn't been tried on real phones. Two phones' clocks, or one's before and after a reload, may differ by the time that a call to the server takes, so have one phone tap a close finish.
- src/presses.tests does the same for Boat across, and checks among thirty boats on a phone that it stays in view and moves no button. src/near_misses.tests touches all round it, in windows of several sizes. src/naming.tests names crossings while another starter does, and on a slow connection.
- src/phone_clock.tests gives the phone a clock of its own, and checks each reading against the server's through random jumps, sleeps and outages.
- src/scrolling.tests makes random touches on a moving or a still page, and checks that only the taps time or name a boat. test/flick.mjs stops real glides in Chromium.
- src/desk_layout.tests draws random fleets in Chromium, from 320 to 1,200 pixels wide, and checks that names, calls and countdowns aren't cut off and that no button moves. src/start_table.tests checks the names and marks on a race's screen, up to 1,920 pixels.
- A resident's screen goes by the server's clock to tell that it's too late to withdraw. But whether it offers a sign-up goes by the phone's clock when the screen was opened, which can be wrong (bug 2 in REVIEWS.md).
- src/names.tests checks that someone who is joining can't tell that a name is in use without the right code.
- src/season.tests plays random seasons against a plain model, with changes of craft, corrections, moved dates, withdrawals and late entries as a race falls due or its clock runs, races that are called off or removed, and crossings that are named, discarded, swapped and taken back. The two have to accept the same steps, and give the same starts, places, winners and expected times.
- src/access.tests tries every route as someone who is signed out, as a resident and as a starter. It also changes the email address of a paddler who has a race at each stage, and checks that no reply to a resident or a visitor differs. Besides that, package.stet lets only the code for accounts look up a member's record.

## Finding your way

- src/ is the server. Start with state.stet for the data and its rules, and access.stet for who may do what. sheets.stet puts together all that a race's screen shows.
- site/ is the page, which starts in site/src/app.stet. share/ has what both sides use.
- Every resident may see all the race data, so no table is private. Only starters see email addresses.
- The tables are extra/data_table's, apart from the starter's finish sheet. Each of its rows is a form that has to stay in starting order and handle a clash with another starter, so it uses neither that nor its grid. widgets/tabs is left out of "Add a boat", where two buttons do, and out of the desk, where one button switches between timing and naming and the timing buttons have to keep their state while they're put away. The waiting crossings are a row of buttons, and not a table, since a table that grew would move the buttons under it. There's no part for charts, so those are our own.
- After changing a saved type, run `stet accept` and commit saved/.

## Putting it online
Stet's pages are experimental, and `stet doc KNOWN.pages` lists their known bugs.

**Anyone who can reach the site and confirm an email address may join,** and then sees every race and paddler. To require an invitation, set `anyone_may_join` to false in share/joining.stet before you build it. A starter then invites each resident under Accounts, where they can also disable an account.

For a hosting service, run `stet release --verify --target x86_64-linux-gnu` and then `stet deploy docker`, which adds a Dockerfile and out/backup. Ship everything in out/, and give it these settings. `stet doc DEPLOY BACKUPS` has the rest.
- HOST=0.0.0.0 serves other machines, and PORT is 8080 by default. HOSTS lists the names that people call it by, separated by commas, such as notes.example.com or a router's nas.lan or nas.fritz.box. The server refuses any other, apart from an address or a local name such as localhost.
- STET_BEHIND_PROXY=https says that a proxy in front of it handles TLS. With no proxy, as on a local network, set it to `none`. Passwords and cookies then travel unencrypted.
- DATA is the folder that it saves in, which has to be on a disk that lasts. After the first start, set DATA_THERE=1, so that it won't start empty if that disk is missing. Back it up with `out/backup --from FOLDER --to NEW_FOLDER`, and never with cp.
- ADMIN_EMAIL and ADMIN_PASSWORD add an admin. Use an address that's yours, since its mail can reset the password. If no admin can sign in, a new address adds another.
- Any admin can demote or disable another.
- SMTP is the mail relay's HOST:PORT, and SMTP_LOGIN is user:password@HOST if it needs a login. MAIL_FROM is the sender's address, and SITE_URL is where a mail's links lead.
