# Dock to Dock Pursuit

A web app for a floating home community's paddling race. Slower boats leave first, timed so that everyone should reach the finish together, and first across the line wins.

Residents sign up in a kayak, on a paddleboard or in a rowboat. Each is expected to take the middle of their last three times in that craft, or else an estimate that the starter has approved. The starter publishes the start list, and then taps each boat across the line on the race clock, or types in the finishes from a stopwatch. A chart shows how close it was. NOTES.md has the rules.

A resident can't withdraw from a published list once the race is due or has begun, so nobody can dodge a fast time after crossing the line. **A stopwatch race that's run early isn't covered,** since until it's due or a result is typed, the app can't tell that it has begun.

## Starting it

    ADMIN_EMAIL=you@example.com ADMIN_PASSWORD=a-long-password stet run --watch

Open http://127.0.0.1:8081 and sign in with those. The admin can run races, and can make other people starters under Accounts. Residents join with a code that's mailed to them, which `stet run` prints. It starts with no settings too, but then nobody can schedule a race. It needs Node 22.15 or later, and the tests need Chromium.

    stet prove --thorough
    stet test --thorough --scripts
    stet build && slow/calendar_cost.py  # needs Python, and isn't in the gate

## What's proved, and what's tested

**Proved for every mutation,** including any that's added later (src/state.stet). These are checked on every save as well.

- Only a starter can approve an estimate, change a race, publish a start, or enter, correct or remove a finish. An approval names the starter who gave it.
- A resident changes nobody's name, sign-up, suggested estimate or withdrawal but their own. Not even a starter changes the craft of someone else's sign-up, though they can withdraw it and add another.
- Nobody is given a name that another paddler has, whatever its case or the spaces around it. The one exception is an admin who has no name yet and sets their own, which is how the settings add one. Two who already share a name may keep it.
- A resident can't sign up once a race is due, or withdraw from its published list or come back once it's due, its clock is started or a boat has a result. Nobody changes the sign-ups once the list is published.
- A list is published with one start for each person who signed up, in the craft of their sign-up, and with no others. Nobody has two starts in a race, even by a late entry.
- Each start, whether published or added late, comes from that paddler's last three times in that craft if they have three, and otherwise from the estimate that's approved for them in that craft.
- A published start is never changed or removed.
- A late entry never gets a start that the running clock has reached. A clock is only started once the list is published, and from before zero.
- A finish belongs to a boat on the start list, and is at least a second after its start.
- A race is never removed. One that has results isn't called off and keeps its clock, and no boat's outcome changes in one that's called off.

**Proved for the times and starts** (src/history.stet, src/handicap.stet and src/start_list.stet):

- The three times are the paddler's own saved finishes in that craft, less their starts, to the nearest second. They're the latest three by the races' dates.
- The expected time is the middle one. One odd time can't pull it outside the other two.
- In every start list the slowest boat leaves at zero, all the expected finishes coincide, and a faster boat never leaves ahead of a slower one.

**Proved for what's sent to a screen** (src/sheets.stet, src/results.stet and src/races.stet):

- Once a list is published, the race's screen is sent just the saved starts, in starting order, each with its paddler's name, craft and outcome. The list before that is only tested.
- The winners that it's sent are just the boats with the earliest saved finish, and it's told that the race is over just when it has begun and every boat is accounted for. Each finisher's place, time on the water and distance from the expected finish are right. The winning margin and the two spreads are only tested.
- The calendar lists each race once, with the reader's saved start. It names no winners until a race is over, and then the same ones.

**Proved for single requests:** publishing saves the starts that the starter was looking at. The craft of a sign-up or of a neighbor's added boat, an approved estimate, a typed or tapped finish, and the starter's mark that a boat withdrew or didn't finish are saved as they were sent. A finish or a mark changes no other boat's. A tap never replaces an outcome, and withdrawing or coming back never changes a result. A race is only called off with the clock that the starter saw. Adding a guest, and the estimate that comes with an added boat, are only tested for this.

**Where the proofs stop.** They take the word of Stet's libraries for how rows are stored, for who is calling and in what role, for the time, and for which names are alike. They cover calls that return, so they don't rule out a panic. The rules would also hold of a server that refused every change, so that fair requests are accepted is only tested. Rows that an earlier release saved are checked at start-up against their types, and for two of the rules: a finish follows its start, and nobody has two starts.

**Only tested:** who may read what, what the race clock shows, a paddler's own screen and count of wins, accounts, and all that the page draws.

- The scenes use the real page and server as several people, with stale screens, simultaneous calls, lost replies and restarts.
- src/taps.tests tries the desk with several fingers, a clock that steps back, and outages with a reload or a closed tab. That's in Chromium and a simulated browser, and the clock hasn't been tried on real phones. Two phones' clocks, or one's before and after a reload, may differ by the time that a call to the server takes, so have one phone tap a close finish.
- src/desk_layout.tests draws random fleets in Chromium, from 320 to 1,200 pixels wide, and checks that names, calls and countdowns aren't cut off and that no button moves.
- A resident's screen goes by the server's clock to tell that a race is due. A scene's phone and server share a clock, so one that's wrong isn't tested.
- src/names.tests checks that someone who is joining can't tell that a name is in use without the right code.
- src/season.tests plays random seasons against a plain model, with changes of craft, corrections, moved dates, withdrawals and late entries as a race falls due or its clock runs, and called-off races. The two have to accept the same steps, and give the same starts, winners and expected times.
- src/access.tests tries every route as someone who is signed out, as a resident and as a starter. It also changes the email address of a paddler who has a race at each stage, and checks that no reply to a resident or a visitor differs. Besides that, package.stet lets only the code for accounts look up a member's record.

## Finding your way

- src/ is the server. Start with state.stet for the data and its rules, and access.stet for who may do what. sheets.stet puts together all that a race's screen shows.
- site/ is the page, which starts in site/src/app.stet. share/ has what both sides use.
- Every resident may see all the race data, so no table is private. Only starters see email addresses.
- The tables are extra/data_table's, apart from the starter's finish sheet. Each of its rows is a form that has to stay in starting order and handle a clash with another starter, so it uses neither that nor its grid. widgets/tabs is left out of "Add a boat", where two buttons do. There's no part for charts, so those are our own.
- After changing a saved type, run `stet accept` and commit saved/.

## Putting it online
Stet's pages are experimental, and `stet doc KNOWN.pages` lists their known bugs.

**Anyone who can reach the site and confirm an email address may join,** and then sees every race and paddler. To require an invitation, set `anyone_may_join` to false in share/joining.stet before you build it. A starter then invites each resident under Accounts, where they can also disable an account.

For a hosting service, run `stet release --verify --target x86_64-linux-gnu` and then `stet deploy docker`, which adds a Dockerfile and out/backup. Ship everything in out/, and give it these settings. `stet doc DEPLOY BACKUPS` has the rest.
- HOST=0.0.0.0 serves other machines, and PORT is 8080 by default. HOSTS lists the names that people call it by, separated by commas, such as notes.example.com or a router's nas.lan or nas.fritz.box. The server refuses any other, apart from an address or a local name such as localhost.
- STET_BEHIND_PROXY=https says that a proxy in front of it handles TLS. With no proxy, as on a local network, set it to `none`. Passwords and cookies then travel unencrypted.
- DATA is the folder that it saves in, which has to be on a disk that lasts. After the first start, set DATA_THERE=1, so that it won't start empty if that disk is missing. Back it up with `out/backup --from FOLDER --to NEW_FOLDER`, and never with cp.
- ADMIN_EMAIL and ADMIN_PASSWORD add an admin. Use an address that's yours, since its mail can reset the password. If no admin can sign in, a new address adds another.
- Any admin can demote or disable another.
- SMTP is the mail relay's HOST:PORT, and SMTP_LOGIN is user:password@HOST if it needs a login. MAIL_FROM is the sender's address, and SITE_URL is where a mail's links lead.
