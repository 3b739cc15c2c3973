// How long someone is expected to take in a craft.
import ../share/timing { Seconds }

// An expected time comes from three times, newest first, or else from an approved estimate.
pub type Basis = times(Seconds, Seconds, Seconds) | estimate(Seconds)

// `times` are all of one paddler's in one craft, newest first. Without three of them or an approved
// estimate, they can't be given a start.
pub fn basis(times: [Seconds], estimate: Seconds?) -> Basis? {
  claim if times.size >= 3 { result == some(Basis.times(times[0], times[1], times[2])) }
  claim if times.size < 3 and estimate is some(seconds) { result == some(Basis.estimate(seconds)) }
  claim if times.size < 3 and estimate is none { result is none }

  if times is [last, second, third, ..] { return Basis.times(last, second, third) }
  Basis.estimate(try estimate)
}

pub fn Basis.expected(self) -> Seconds {
  claim if self is :estimate(seconds) { result == seconds }

  // At least two of the times are no faster than the result, and two are no slower.
  claim if self is :times(a, b, c) {
    [a, b, c].count(it => it >= result) >= 2 and [a, b, c].count(it => it <= result) >= 2
  }

  match self {
    :times(a, b, c) => max(min(a, b), min(max(a, b), c))
    :estimate(seconds) => seconds
  }
}

// Loafing through one race can't buy a head start, and one flying lap can't cost one, beyond what
// the paddler's other two times would give.
pub proof fn one_odd_time_is_harmless(odd: Seconds, a: Seconds, b: Seconds) {
  claim min(a, b) <= Basis.times(odd, a, b).expected() <= max(a, b)
  claim min(a, b) <= Basis.times(a, odd, b).expected() <= max(a, b)
  claim min(a, b) <= Basis.times(a, b, odd).expected() <= max(a, b)
}

expect basis([1_300, 1_100, 1_150, 900], 600)?.expected() == 1_150
expect basis([1_200, 1_200, 1_000], none)?.expected() == 1_200
expect basis([1_300, 1_100], 600)?.expected() == 600
expect basis([1_300, 1_100], none) is none
