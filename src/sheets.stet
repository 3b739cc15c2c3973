// A race's sheet has all that its screen shows.
import server/backend { User }
import ../share/craft { Craft }
import ../share/timing { Seconds, Tenths }
import ./access
import ./account
import ./estimates
import ./estimates { Request }
import ./handicap { Basis }
import ./history
import ./progress
import ./progress { Stage }
import ./results
import ./results { Results }
import ./start_list
import ./start_list { Boat, Offset, Start, StartList }
import ./state { Crossing, Details, Outcome, State }

pub data Line {
  key paddler_id: Text,
  paddler: Text,
  craft: Craft,
  basis: Basis,
  expected: Seconds,
  leaves_at: Offset,
  outcome: Outcome?,
}

// `lines` are in starting order. `unrated` are signed up, but have no expected time yet.
pub data Sheet {
  key id: Text,
  details: Details,
  stage: Stage,
  clock_zero: Moment?,
  finish_at: Seconds?,
  lines: List<Line>,
  unrated: List<Request>,
  results: Results,
}

export query one(_: User, db: State, id: Text) -> Sheet {
  claim succeeds == (db.races.has(id) and not db.is_removed(id))
  claim if succeeds { is_sheet_of(db, id, result) }

  // Whoever a waiting crossing turns out to be, nobody has been told that they beat them.
  claim every crossing_id: Text {
    if succeeds
        and db.crossings.row((id, crossing_id)) is some(crossing)
        and crossing.fate is :waiting {
      result.stage is not :finished
        and result.results.winners.is_empty()
        and every it in result.results.finishers { it.finish <= crossing.tenths or it.place > 1 }
    }
  }

  sheet(db, id)
}

pub fn sheet(db: State, id: Str) -> Sheet {
  claim succeeds == (db.races.has(id) and not db.is_removed(id))
  claim if succeeds { is_sheet_of(db, id, result) }

  race = access.race(db, id)
  is_published = db.start_lists.has(id)
  list = if is_published { db.start_lists.get(id) } else { proposed_list(db, id) }
  lines = list.map(it => lines_of(db, id, it)) else []
  Sheet {
    id,
    details: race.details,
    stage: progress.stage(db, id, race),
    clock_zero: race.clock_zero,
    finish_at: list?.finish_at,
    results: results.of(lines, waiting_crossings(db, id)),
    lines,
    unrated: if is_published { [] } else { unrated(db, id) },
  }
}

// The list that today's sign-ups and times would give.
pub fn proposed_list(db: State, race_id: Str) -> StartList? {
  claim if result is some(list) {
    list.starts.all_distinct(it => it.boat.paddler_id)
      and every start in list.starts { is_entered(db, race_id, start.boat) }
  }

  claim every paddler_id: Text {
    if db.entries.row((race_id, paddler_id)) is some(craft)
        and history.basis(db, paddler_id, craft) is not none {
      result?.start_of(paddler_id) is not none
    }
  }

  boats = db.sign_ups(race_id).filter_map(((paddler_id, craft)) => {
    Boat { paddler_id, craft, basis: try history.basis(db, paddler_id, craft) }
  })

  start_list.stagger(boats)
}

spec fn is_entered(db: State, race_id: Str, boat: Boat) -> Bool {
  db.entries.row((race_id, boat.paddler_id)) == boat.craft
    and history.basis(db, boat.paddler_id, boat.craft) == boat.basis
}

fn unrated(db: State, race_id: Str) -> List<Request> {
  claim result.is_empty() == every paddler_id: Text {
    if db.entries.row((race_id, paddler_id)) is some(craft) {
      history.basis(db, paddler_id, craft) is not none
    }
  }

  db.sign_ups(race_id)
    .filter(((paddler_id, craft)) => history.basis(db, paddler_id, craft) is none)
    .map(((paddler_id, craft)) => estimates.request(db, paddler_id, craft))
    .sorted_by(it => it.paddler[..])
}

fn lines_of(db: State, race_id: Str, list: StartList) -> List<Line> {
  claim are_lines_of(db, race_id, list, result)

  lines = list.starts.map(start => Line {
    paddler_id: start.boat.paddler_id,
    paddler: account.name_of(db, start.boat.paddler_id),
    craft: start.boat.craft,
    basis: start.boat.basis,
    expected: start.boat.basis.expected(),
    leaves_at: start.leaves_at,
    outcome: db.outcomes.get((race_id, start.boat.paddler_id)),
  })

  lines.sorted_by(it => (it.leaves_at, it.paddler[..]))
}

fn waiting_crossings(db: State, race_id: Str) -> List<(Text, Tenths)> {
  claim are_waiting_in(db, race_id, result)

  rows = db.crossings.all().under(race_id).to_list()
  prove rows.all_distinct(it => it.0.1)
  waiting = rows.filter_map(((key, crossing)) => {
    if crossing.fate is :waiting { some((copy key.1, crossing.tenths)) } else { none }
  })

  prove waiting.all_distinct(it => it.0)
  prove every id: Text {
    if db.crossings.row((race_id, id)) is some(saved) and saved.fate is :waiting {
      rows.has(((race_id, id), saved)) and waiting.has((id, saved.tenths))
    }
  }

  waiting.sorted_by(it => it.1)
}

// ## What the claims mean by showing what's saved

pub spec fn is_sheet_of(db: State, id: Str, sheet: Sheet) -> Bool {
  race = db.races.row(id) else return false
  crossings = sheet.results.unnamed.map(it => (it.id, it.finish))
  sheet.id == id
    and sheet.details == race.details
    and sheet.clock_zero == race.clock_zero
    and (sheet.stage is :finished) == progress.is_over(db, id, race)
    and are_waiting_in(db, id, crossings)
    and results.are_results_of(sheet.lines, crossings, sheet.results)
    and if db.start_lists.row(id) is some(list) {
      sheet.finish_at == list.finish_at and are_lines_of(db, id, list, sheet.lines)
    }
}

// Each crossing that waits is there once with its reading, earliest first, and no other is.
spec fn are_waiting_in(db: State, race_id: Str, crossings: [(Text, Tenths)]) -> Bool {
  (every (id, tenths) in crossings {
    db.crossings.row((race_id, id)) == Crossing { tenths, fate: :waiting }
  })
    and (every id: Text {
      if db.crossings.row((race_id, id)) is some(saved) and saved.fate is :waiting {
        crossings.has((id, saved.tenths))
      }
    })
    and crossings.all_distinct(it => it.0)
    and every i in 1..crossings.size { crossings[i - 1].1 <= crossings[i].1 }
}

spec fn line_for(db: State, race_id: Str, start: Start) -> Line {
  Line {
    paddler_id: start.boat.paddler_id,
    paddler: db.names.row(start.boat.paddler_id) else "",
    craft: start.boat.craft,
    basis: start.boat.basis,
    expected: start.boat.basis.expected(),
    leaves_at: start.leaves_at,
    outcome: db.outcomes.row((race_id, start.boat.paddler_id)),
  }
}

pub spec fn are_lines_of(db: State, race_id: Str, list: StartList, lines: [Line]) -> Bool {
  is_permutation(lines, list.starts.map(it => line_for(db, race_id, it)))
    and every i in 1..lines.size { lines[i - 1].leaves_at <= lines[i].leaves_at }
}
