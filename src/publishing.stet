// Publishing a race's start list, which fixes every start on it.
import calls { Seen }
import server/backend { Tx }
import ./access
import ./sheets
import ./sheets { Line }
import ./state { State }

// `seen` is the list that the starter was looking at. If a sign-up or a time has changed it since,
// they're asked to look again, since publishing can't be undone.
export mutation publish(edit db: State, edit tx: Tx, race_id: Text, seen: Seen<List<Line>>) {
  // The starter never finds that they've published other starts than the ones that they saw.
  claim if succeeds {
    db.start_lists.row(race_id) is some(saved)
      and sheets.are_lines_of(old db, race_id, saved, seen.value)
  }

  access.check_starter(tx, "publish a start list")
  _ = access.race_that_is_on(db, race_id)
  if db.start_lists.has(race_id) { fail calls.invalid("This start list is already published.") }

  sheet = sheets.sheet(db, race_id)
  if sheet.unrated.first() is some(waiting) {
    fail calls.invalid("{waiting.paddler} has no approved estimate. Approve one, or withdraw them.")
  }

  seen.check_unchanged(
    sheet.lines,
    message: "The start list has just changed. Check it, and publish again.",
  )
  list = sheets.proposed_list(db, race_id) else fail calls.invalid("Nobody has signed up yet.")
  db.start_lists.insert(race_id, list)
}
