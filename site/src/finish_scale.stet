// The finish chart's axis. All times here are tenths of a second after the expected finish, so an
// early boat's is negative.

// It always takes in the expected finish, and ends on a tick at each side.
pub data Scale { earliest: Int, latest: Int, step: Int } where earliest < latest and step > 0

const max_gaps = 4
const steps: List<Int> = [50, 100, 150, 300, 600, 1_200, 3_000, 6_000, 18_000, 36_000]
const longest_step = 180_000

pub fn Scale.new(times: [Int]) -> Scale {
  (first, last) = (min(times.min() else 0, 0), max(times.max() else 0, 0))
  step = steps.first_where(it => last - first <= it * max_gaps) else longest_step
  (earliest, latest) = (first.floor_div(step) * step, last.ceil_div(step) * step)
  if earliest == latest {
    Scale { earliest: -step, latest: step, step }
  } else {
    Scale { earliest, latest, step }
  }
}

// As in a photo finish, the boats head to the right, so the earliest is furthest that way.
pub fn Scale.percent(self, time: Int) -> F64 {
  100.0 * F64(@latest - time) / F64(@latest - @earliest)
}

pub fn Scale.ticks(self) -> List<Int> {
  List.filled_by((@latest - @earliest) / @step + 1, i => @latest - i * @step)
}

expect Scale([-124, 40, 305]).ticks() == [450, 300, 150, 0, -150]
expect Scale([700, 900]).ticks() == [900, 600, 300, 0]
expect Scale([0, 0]).ticks() == [50, 0, -50]

test "every boat and the expected finish are on the chart" (times: List<i16>) {
  scale = Scale(times.map(it => Int(it) * 10))
  expect times.all(it => 0.0 <= scale.percent(Int(it) * 10) <= 100.0)
  expect scale.ticks().has(0) and scale.ticks().size <= max_gaps + 2
}
