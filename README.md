# Dock to Dock Pursuit

A web app for a floating home community's paddling race. Slower boats leave first, timed so that everyone should reach the finish together, and first across the line wins.

Residents sign up in a kayak, on a paddleboard or in a rowboat. Each is expected to take the middle of their last three times in that craft, or else an estimate that the starter has approved. The starter publishes the start list, and then taps each boat across the line on the race clock, or types in the finishes from a stopwatch. A chart shows how close it was. NOTES.md has the rules, and the open questions.

## Starting it

    ADMIN_EMAIL=you@example.com ADMIN_PASSWORD=a-long-password stet run --watch

Open http://127.0.0.1:8081 and sign in with those. The admin can run races, and can make other people starters under Accounts. Residents join with a code that's mailed to them, which `stet run` prints. It starts with no settings too, but then nobody can schedule a race. It needs Node 22.15 or later, and the tests need Chromium.

    stet prove --thorough
    stet test --thorough --scripts

## What's proved, and what's tested

Proved for every mutation, including any that's added later (src/state.stet):

- Only a starter can approve an estimate, change a race, publish a start, or enter, correct or remove a finish.
- A resident changes nobody's sign-up, suggested estimate or withdrawal but their own.
- A published start is never changed or removed.
- A finish belongs to a boat on the start list, and is at least a second after its start.

Proved for the arithmetic (src/handicap.stet, src/start_list.stet and src/placing.stet):

- An expected time is the middle of the first three times that it's given, or else the estimate. One odd time can't pull it outside the other two. Finding a paddler's latest times in that craft is only tested.
- In every start list the slowest boat leaves at zero, all the expected finishes coincide, and a faster boat never leaves ahead of a slower one. Every boat that's passed in gets a start. Gathering the boats from the sign-ups is only tested.
- Just the earliest finishes get first place, and an earlier finish always places better than a later one. Putting names to the places is only tested.

Checked on every save, but not proved: no start comes from an estimate that isn't approved, nobody has two starts in a race, and only a starter sets someone else's name.

The rest is only tested, including who may read what, the race clock, and all that the page shows. The tests use the real page and server as several people, with stale screens, simultaneous calls, lost replies and restarts. One plays a season, and compares each start list with a plain model's. The clock hasn't been tried on real phones.

## Finding your way

- src/ is the server. Start with state.stet for the data and its rules, and access.stet for who may do what. sheets.stet puts together all that a race's screen shows.
- site/ is the page, which starts in site/src/app.stet. share/ has what both sides use.
- Every resident may see all the race data, so no table is private. Only starters see email addresses.
- The tables are extra/data_table's, apart from the starter's finish sheet. Each of its rows is a form that has to stay in starting order and handle a clash with another starter, so it uses neither that nor its grid. widgets/tabs is left out of "Add a boat", where two buttons do. There's no part for charts, so those are our own.
- After changing a saved type, run `stet accept` and commit saved/.

## Putting it online
Stet's pages are experimental, and `stet doc KNOWN.pages` lists their known bugs.

For a hosting service, run `stet release --verify --target x86_64-linux-gnu` and then `stet deploy docker`, which adds a Dockerfile and out/backup. Ship everything in out/, and give it these settings. `stet doc DEPLOY BACKUPS` has the rest.
- HOST=0.0.0.0 serves other machines, and PORT is 8080 by default. HOSTS lists the names that people call it by, separated by commas, such as notes.example.com or a router's nas.lan or nas.fritz.box. The server refuses any other, apart from an address or a local name such as localhost.
- STET_BEHIND_PROXY=https says that a proxy in front of it handles TLS. With no proxy, as on a local network, set it to `none`. Passwords and cookies then travel unencrypted.
- DATA is the folder that it saves in, which has to be on a disk that lasts. After the first start, set DATA_THERE=1, so that it won't start empty if that disk is missing. Back it up with `out/backup --from FOLDER --to NEW_FOLDER`, and never with cp.
- ADMIN_EMAIL and ADMIN_PASSWORD add an admin. Use an address that's yours, since its mail can reset the password. If no admin can sign in, a new address adds another.
- Any admin can demote or disable another.
- SMTP is the mail relay's HOST:PORT, and SMTP_LOGIN is user:password@HOST if it needs a login. MAIL_FROM is the sender's address, and SITE_URL is where a mail's links lead.
