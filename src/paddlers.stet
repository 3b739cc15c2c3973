// What each paddler is expected to do in each craft.
import server/backend { User }
import ../share/craft { Craft }
import ../share/timing { Seconds }
import ./access
import ./account
import ./estimates
import ./estimates { Estimate }
import ./state { State }

pub data Standing { craft: Craft, expected: Seconds?, estimate: Estimate, approved_by: Text? }

pub data Profile { name: Text, standings: List<Standing> }

export query profile(_: User, db: State, id: Text) -> Profile {
  Profile {
    name: access.paddler_name(db, id),
    standings: Craft.all.map(craft => standing(db, id, craft)),
  }
}

export query my_standings(user: User, db: State) -> List<Standing> {
  Craft.all.map(craft => standing(db, user.id, craft))
}

fn standing(db: State, paddler_id: Str, craft: Craft) -> Standing {
  approval = db.approvals.get((paddler_id, craft.name))
  Standing {
    craft,
    expected: approval?.seconds,
    estimate: estimates.estimate_of(db, paddler_id, craft),
    approved_by: approval.map(it => account.name_of(db, it.starter_id)),
  }
}
