// Finds what a paddler's expected time is worked out from.
import ../share/craft { Craft }
import ./handicap
import ./handicap { Basis }
import ./state { State }

pub fn basis(db: State, paddler_id: Str, craft: Craft) -> Basis? {
  handicap.basis([], db.approvals.get((paddler_id, craft.name))?.seconds)
}
