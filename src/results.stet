// The order across the line, and how close it was.
import ../share/craft { Craft }
import ../share/timing { Seconds, Tenths }
import ./placing
import ./sheets { Line }

// `lateness` is the tenths of a second after the expected finish, and is negative for an early
// boat.
pub data Finisher {
  key paddler_id: Text,
  paddler: Text,
  craft: Craft,
  place: Int,
  finish: Tenths,
  seconds: Seconds,
  expected: Seconds,
  lateness: Int,
}

// A crossing that waits for a name. It holds a place, but it's nobody's time.
pub data Unnamed { key id: Text, finish: Tenths, place: Int }

// These are tenths of a second. `spread` is from the first boat to the last, and `level_spread` is
// what that would have been with no head starts.
pub data Closeness { spread: Int, level_spread: Int }

// `margin` is from the winners to the next boat, if there was one. It takes two boats to be close.
// There are no `winners` while anything is `unnamed`.
pub data Results {
  finishers: List<Finisher>,
  unnamed: List<Unnamed>,
  winners: List<Text>,
  margin: Int?,
  closeness: Closeness?,
}

// `crossings` has the id and the reading of each one that waits.
pub fn of(lines: [Line], crossings: [(Text, Tenths)]) -> Results {
  claim are_results_of(lines, crossings, result)

  named = lines.filter_map(it => it.outcome?.finish())
  waiting = crossings.map(it => it.1)
  prove every finish: Tenths {
    named.count(it => it < finish)
      == lines.count(it => it.outcome is some(:finished(theirs)) and theirs < finish)
  }

  prove every finish: Tenths {
    waiting.count(it => it < finish) == crossings.count(it => it.1 < finish)
  }

  finishes = named + waiting
  prove every finish: Tenths {
    placing.place(finish, finishes) == place_among(lines, crossings, finish)
  }

  prove if crossings.is_empty() {
    every line in lines {
      is_first(line, lines)
        == (line.outcome is some(:finished(finish)) and placing.place(finish, finishes) == 1)
    }
  }

  unsorted = lines.filter_map(it => finisher(it, finishes))
  prove unsorted.size == lines.count(it => it.outcome is some(:finished(_)))
  finishers = unsorted.sorted_by(it => it.place)
  winners = lines.filter(
    it => it.outcome is some(:finished(finish)) and placing.place(finish, finishes) == 1
  )
  closeness = Closeness {
    spread: range(finishers.map(it => Int(it.finish))),
    level_spread: range(finishers.map(it => it.lateness + 10 * it.expected)),
  }

  Results {
    unnamed: crossings.map(((id, finish)) => Unnamed {
      id,
      finish,
      place: placing.place(finish, finishes),
    }),
    winners: if crossings.is_empty() { winners.map(it => it.paddler) } else { [] },
    margin: finishers.map(it => it.finish - finishers[0].finish).first_where(it => it > 0),
    closeness: if finishers.size >= 2 { closeness } else { none },
    finishers,
  }
}

fn finisher(line: Line, finishes: [Tenths]) -> Finisher? {
  finish = try line.outcome?.finish()
  Finisher {
    paddler_id: line.paddler_id,
    paddler: line.paddler,
    craft: line.craft,
    place: placing.place(finish, finishes),
    finish,
    seconds: placing.time_on_water(line.leaves_at, finish) else panic("it finished after it left"),
    expected: line.expected,
    lateness: finish - 10 * (line.leaves_at + line.expected),
  }
}

fn range(times: [Int]) -> Int { (times.max() else 0) - (times.min() else 0) }

// ## What the claims mean by a race's results

pub spec fn are_results_of(lines: [Line], crossings: [(Text, Tenths)], results: Results) -> Bool {
  leaders = lines.filter(it => is_first(it, lines)).map(it => it.paddler)
  (if crossings.is_empty() { results.winners == leaders } else { results.winners.is_empty() })
    and are_finishers_of(lines, crossings, results.finishers)
    and results.unnamed.map(it => (it.id, it.finish)) == crossings
    and results.unnamed.all(it => it.place == place_among(lines, crossings, it.finish))
}

// Each boat that finished is there once, in order of place, and no other is.
spec fn are_finishers_of(
  lines: [Line],
  crossings: [(Text, Tenths)],
  finishers: [Finisher],
) -> Bool {
  finished = lines.filter(it => it.outcome is some(:finished(_)))
  finishers.size == finished.size
    and finishers.all(finisher => lines.any(line => is_result_of(line, lines, crossings, finisher)))
    and finished.all(
      line => finishers.any(finisher => is_result_of(line, lines, crossings, finisher))
    )
    and every i in 1..finishers.size { finishers[i - 1].place <= finishers[i].place }
}

// This boat finished, and no boat finished before it.
spec fn is_first(line: Line, lines: [Line]) -> Bool {
  some(:finished(finish)) = line.outcome else return false
  every other in lines {
    if other.outcome is some(:finished(theirs)) { finish <= theirs }
  }
}

spec fn place_among(lines: [Line], crossings: [(Text, Tenths)], finish: Tenths) -> Int {
  1
    + lines.count(it => it.outcome is some(:finished(theirs)) and theirs < finish)
    + crossings.count(it => it.1 < finish)
}

spec fn is_result_of(
  line: Line,
  lines: [Line],
  crossings: [(Text, Tenths)],
  finisher: Finisher,
) -> Bool {
  finisher.paddler_id == line.paddler_id
    and finisher.paddler == line.paddler
    and finisher.craft == line.craft
    and line.outcome == :finished(finisher.finish)
    and finisher.place == place_among(lines, crossings, finisher.finish)
    and finisher.seconds == (finisher.finish + 5) / 10 - line.leaves_at
    and finisher.expected == line.expected
    and finisher.lateness == finisher.finish - 10 * (line.leaves_at + line.expected)
}
