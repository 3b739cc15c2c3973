// Each paddler's times, and what they're expected to do next.
import server/backend { User }
import ../share/craft { Craft }
import ../share/timing { Seconds }
import ./access
import ./account
import ./account { UserName }
import ./estimates
import ./estimates { Estimate }
import ./history
import ./sheets
import ./state { State }

// `recent` has up to three times, newest first. With three, the estimate no longer matters.
pub data Standing {
  craft: Craft,
  expected: Seconds?,
  recent: List<Seconds>,
  estimate: Estimate,
  approved_by: Text?,
}

pub data Outing {
  race_id: Text,
  race: Text,
  raced_at: Moment,
  craft: Craft,
  place: Int,
  seconds: Seconds,
  lateness: Int,
}

pub data Profile { name: UserName, standings: List<Standing>, outings: List<Outing> }

export query profile(_: User, db: State, id: Text) -> Profile {
  Profile {
    name: access.paddler_name(db, id),
    standings: standings(db, id),
    outings: history.runs(db, id).map(run => outing(db, id, run)),
  }
}

export query my_standings(user: User, db: State) -> List<Standing> { standings(db, user.id) }

fn standings(db: State, paddler_id: Str) -> List<Standing> {
  Craft.all.map(craft => {
    var recent = history.times(db, paddler_id, craft)
    recent.truncate(3)
    Standing {
      craft,
      expected: history.expected(db, paddler_id, craft),
      recent,
      estimate: estimates.estimate_of(db, paddler_id, craft),
      approved_by: db.approvals.get((paddler_id, craft.name))
        .map(it => account.name_of(db, it.starter_id)),
    }
  })
}

fn outing(db: State, paddler_id: Str, run: history.Run) -> Outing {
  sheet = sheets.sheet(db, run.race_id)
  finisher = sheet.results.finishers.first_where(it => it.paddler_id == paddler_id)
    else panic("a run is a finish")
  Outing {
    race_id: run.race_id,
    race: sheet.details.name,
    raced_at: run.raced_at,
    craft: run.craft,
    place: finisher.place,
    seconds: run.seconds,
    lateness: finisher.lateness,
  }
}

// One row of the list of everyone, with their expected time in each craft.
pub data Paddler {
  key id: Text,
  name: Text,
  kayak: Seconds?,
  paddleboard: Seconds?,
  rowboat: Seconds?,
  finishes: Int,
  wins: Int,
}

export query everyone(_: User, db: State) -> List<Paddler> {
  wins = count_wins(db)
  db.names.all().to_list().map(((id, name)) => Paddler {
    id,
    name,
    kayak: history.expected(db, id, :kayak),
    paddleboard: history.expected(db, id, :paddleboard),
    rowboat: history.expected(db, id, :rowboat),
    finishes: history.runs(db, id).size,
    wins: wins.get(id) else 0,
  })
}

// Nobody has won a race until every boat is accounted for.
fn count_wins(db: State) -> Map<Text, Int> {
  var wins = Map<Text, Int>()
  for race_id in db.start_lists.all().keys() {
    sheet = sheets.sheet(db, race_id)
    if sheet.stage is not :finished { continue }
    for finisher in sheet.results.finishers {
      if finisher.place == 1 { wins.get_or_insert(finisher.paddler_id, 0) += 1 }
    }
  }

  wins
}
