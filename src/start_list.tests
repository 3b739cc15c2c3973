import ./helpers/fleets { kayak }

fn offsets(boats: [Boat]) -> List<Int> {
  list = stagger(boats) else return []
  list.starts.map(it => Int(it.leaves_at))
}

test "the slowest boat leaves at zero, wherever it is in the list" {
  cy = Boat { paddler_id: "cy", craft: :rowboat, basis: :times(1_700, 1_400, 1_500) }
  expect offsets([kayak("ann", 1_080), cy, kayak("bo", 1_290)]) == [420, 0, 210]
}

test "boats with the same time leave together" {
  expect offsets([kayak("ann", 900), kayak("bo", 900), kayak("cy", 899)]) == [0, 0, 1]
}

test "a lone boat leaves at zero, and no boats make no list" {
  expect offsets([kayak("ann", each(1, 36_000))]) == [0]
  expect stagger([]) is none
}
