// First estimates. A paddler suggests one, and it counts once the starter has approved it.
import calls { Seen }
import server/backend { Tx, User }
import ../share/craft { Craft }
import ../share/timing { CourseTime, Seconds }
import ./access
import ./account
import ./history
import ./state { Approval, State }

// What the starter decides on. An approved estimate stands while a new suggestion waits.
pub data Estimate { paddler_id: Text, craft: Craft, suggested: Seconds?, approved: Seconds? }

pub data Request { paddler: Text, estimate: Estimate }

pub fn estimate_of(db: State, paddler_id: Str, craft: Craft) -> Estimate {
  Estimate {
    paddler_id,
    craft,
    suggested: db.suggestions.get((paddler_id, craft.name)),
    approved: db.approvals.get((paddler_id, craft.name))?.seconds,
  }
}

pub fn request(db: State, paddler_id: Str, craft: Craft) -> Request {
  Request { paddler: account.name_of(db, paddler_id), estimate: estimate_of(db, paddler_id, craft) }
}

// The suggestions that the starter hasn't answered, in order of name.
export query waiting(_: User, db: State) -> List<Request> {
  var requests = List<Request>()
  for (paddler_id, craft_name) in db.suggestions.all().keys() {
    craft = Craft.from_name(craft_name) else panic("a suggestion is saved under a craft's name")
    if history.has_outgrown_estimate(db, paddler_id, craft) { continue }
    requests.push(request(db, paddler_id, craft))
  }

  requests.sorted_by(it => it.paddler[..])
}

export mutation suggest(edit db: State, edit tx: Tx, craft: Craft, time: CourseTime) {
  access.check_estimate_is_needed(db, tx.user_id, craft)
  db.suggestions.put((tx.user_id, craft.name), time.seconds)
}

// The starter may approve a different time from the one that was suggested, or one that wasn't
// asked for.
export mutation approve(edit db: State, edit tx: Tx, seen: Seen<Estimate>, time: CourseTime) {
  claim if succeeds {
    db.approvals.row((seen.value.paddler_id, seen.value.craft.name))?.seconds == time.seconds
  }

  access.check_starter(tx, "approve an estimate")
  Estimate { paddler_id, craft, .. } = seen.value
  _ = access.paddler_name(db, paddler_id)
  access.check_estimate_is_needed(db, paddler_id, craft)
  seen.check_unchanged(estimate_of(db, paddler_id, craft))
  save_approval(edit db, tx, paddler_id, craft, time.seconds)
}

pub fn save_approval(edit db: State, tx: Tx, paddler_id: Str, craft: Craft, seconds: Seconds) {
  db.approvals.put((paddler_id, craft.name), Approval { seconds, starter_id: tx.user_id })
  db.suggestions.remove((paddler_id, craft.name))
}

export mutation decline(edit db: State, edit tx: Tx, seen: Seen<Estimate>) {
  access.check_starter(tx, "decline an estimate")
  Estimate { paddler_id, craft, .. } = seen.value
  seen.check_unchanged(estimate_of(db, paddler_id, craft))
  db.suggestions.remove((paddler_id, craft.name))
}
