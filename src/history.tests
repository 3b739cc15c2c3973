// Plays a whole season through the server, and compares each start list with a plain model's.
import random
import server/scenarios { TestClient }
import ../share/timing { clock, clock_in_tenths }
import ./entries
import ./main { play }
import ./sheets
import ./helpers/steps { approve_time, enter_finish, publish_list, scheduled }
import ./helpers/users { id_of, joined, signed_in }

// `times` are the model's record, oldest first.
data Regular { name: Text, client: TestClient, craft: Craft, guess: Int, times: List<Int> = [] }

fn regulars(starter: TestClient) -> List<Regular> {
  people: [(Str, Craft, Int)] = [
    ("Marisol", :kayak, 1_050),
    ("Theo", :rowboat, 1_470),
    ("Priya", :paddleboard, 1_320),
    ("Walt", :rowboat, 1_620),
    ("June", :kayak, 1_170),
    ("Okwudili", :kayak, 960),
    ("Bex", :paddleboard, 1_410),
  ]

  people.map(((name, craft, guess)) => {
    client = joined(name)
    approve_time(starter, id_of(client), clock(guess), craft)
    Regular { name, client, craft, guess }
  })
}

fn Regular.expected(self) -> Int {
  if @times.size < 3 { @guess } else { @times[@times.size - 3..].sorted()[1] }
}

// One of the regulars misses the race, and the rest come within 40 seconds of their guess.
fn run_race(
  starter: TestClient,
  edit fleet: List<Regular>,
  name: Str,
  day: Int,
  seed: Int,
) -> Text {
  var rng = random.new(u64(seed * 100 + day))
  absent = rng.below(fleet.size)
  present = fleet.filter(it => it.name != fleet[absent].name)
  race = scheduled(starter, name, day)
  for regular in present {
    regular.client.send(Server.entries.sign_up(race, regular.craft, none))
  }

  publish_list(starter, race)

  slowest = present.map(it => it.expected()).max() else never
  lines = starter.send(Server.sheets.one(race)).lines
  expect lines.size == present.size
  for line in lines {
    edit regular = fleet[fleet.find_where(it => it.name == line.paddler) else never]
    expect line.leaves_at == slowest - regular.expected()
    seconds = regular.guess - 40 + rng.below(81)
    enter_finish(
      starter,
      race,
      line.paddler,
      clock_in_tenths(10 * (line.leaves_at + seconds) + rng.below(5)),
    )
    regular.times.push(seconds)
  }

  race
}

test "every start in a season is the one that a plain model gives" with scenarios {
  set_time_limit(2m)
  seed = each(1, 2)
  play(() => {
    starter = signed_in("admin")
    var fleet = regulars(starter)
    for day in 2..10 { _ = run_race(starter, edit fleet, "March {day}", day, seed) }
  })
}
