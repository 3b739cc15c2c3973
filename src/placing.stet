// What a finish is worth: a place in this race, and a time for later ones.
import ../share/timing { Seconds, Tenths, earliest_finish }
import ./start_list { Offset }

// Only the order across the line counts. Boats in a dead heat share a place.
pub fn place(finish: Tenths, finishes: [Tenths]) -> Int {
  claim (result == 1) == (every other in finishes { finish <= other })

  1 + finishes.count(other => other < finish)
}

// Nobody is placed level with a boat that they beat to the line, or behind it.
pub proof fn earlier_is_better(finishes: [Tenths], mine: Tenths, theirs: Tenths) {
  claim if finishes.has(mine) and mine < theirs { place(mine, finishes) < place(theirs, finishes) }
}

// From a boat's own start to its finish, to the nearest second. It's none for a finish that's less
// than a second after the start, which can only be a slip.
pub fn time_on_water(leaves_at: Offset, finish: Tenths) -> Seconds? {
  claim (result is none) == (finish < 10 * (leaves_at + 1))
  claim if result is some(seconds) { -5 <= finish - 10 * (leaves_at + seconds) < 5 }

  if finish < earliest_finish(leaves_at) { return none }
  (finish - 10 * leaves_at + 5) / 10
}

expect [150, 120, 120, 121].map(it => place(it, [150, 120, 120, 121])) == [4, 1, 1, 3]
expect time_on_water(420, 14_714) == 1_051
expect time_on_water(420, 14_715) == 1_052
expect time_on_water(420, each(0, 4_200, 4_209)) is none
