# Notes

## Open questions about the spec

- **What is someone's expected time after only one or two races?** The brief gives "the middle of the last three times, or a first estimate". We take that at its word: the estimate stands until there are three times in that craft. The starter sees the times so far beside it, and can revise it.
- **Is the course always the same?** We assume so, since times from different races are compared as they are.
- **Is there just one starter?** We let there be several, and an admin is a starter too. A starter may race, and may approve their own estimate, since a small community may have nobody else to ask. Everyone can see who approved an estimate.
- **Who is a resident?** Anyone who can reach the site and confirm an email address. A starter can disable an account, and share/joining.stet can make the site invitation-only.

## Rules that must always hold

Who may see and do what:

- A **visitor** who isn't signed in sees nothing about races or people.
- A **resident** sees every race, start list, result and paddler's times. They sign themselves up, withdraw themselves, and suggest their own estimates. They can't do any of that for someone else, and they never see anyone's email address.
- A **starter** also schedules races, signs up or withdraws anyone, approves estimates, publishes start lists, runs the race clock, enters and corrects finishes, and invites or disables residents.
- An **admin** is a starter who also gives out roles.

The race:

- Only a starter can approve an estimate.
- Only a starter can enter, correct or remove a finish.
- My expected time is the middle of my last three times in that craft, or else my approved estimate. Nobody is given a start from an estimate that wasn't approved.
- The slowest expected boat starts at zero.
- Every boat's start plus its expected time comes to the same finish.
- A published start never shifts or disappears, even if someone withdraws or an old time is corrected.
- Nobody has two starts in one race.
- A finish belongs to a boat on the start list, and comes after that boat's start.
- First across the line wins.
