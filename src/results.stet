// The order across the line, and how close it was.
import ../share/craft { Craft }
import ../share/timing { Seconds, Tenths }
import ./placing
import ./sheets { Line }

// `lateness` is the tenths of a second after the expected finish, and is negative for an early
// boat.
pub data Finisher {
  key paddler_id: Text,
  paddler: Text,
  craft: Craft,
  place: Int,
  finish: Tenths,
  seconds: Seconds,
  expected: Seconds,
  lateness: Int,
}

// These are tenths of a second. `spread` is from the first boat to the last, and `level_spread` is
// what that would have been with no head starts.
pub data Closeness { spread: Int, level_spread: Int }

// `margin` is from the winners to the next boat, if there was one. It takes two boats to be close.
pub data Results {
  finishers: List<Finisher>,
  winners: List<Text>,
  margin: Int?,
  closeness: Closeness?,
}

pub fn of(lines: [Line]) -> Results {
  finishes = lines.filter_map(it => it.outcome?.finish())
  finishers = lines.filter_map(it => finisher(it, finishes)).sorted_by(it => it.place)
  closeness = Closeness {
    spread: range(finishers.map(it => Int(it.finish))),
    level_spread: range(finishers.map(it => it.lateness + 10 * it.expected)),
  }

  Results {
    winners: finishers.filter(it => it.place == 1).map(it => it.paddler),
    margin: finishers.first_where(it => it.place > 1).map(it => it.finish - finishers[0].finish),
    closeness: if finishers.size >= 2 { closeness } else { none },
    finishers,
  }
}

fn finisher(line: Line, finishes: [Tenths]) -> Finisher? {
  finish = try line.outcome?.finish()
  Finisher {
    paddler_id: line.paddler_id,
    paddler: line.paddler,
    craft: line.craft,
    place: placing.place(finish, finishes),
    finish,
    seconds: placing.time_on_water(line.leaves_at, finish) else panic("it finished after it left"),
    expected: line.expected,
    lateness: finish - 10 * (line.leaves_at + line.expected),
  }
}

fn range(times: [Int]) -> Int { (times.max() else 0) - (times.min() else 0) }
