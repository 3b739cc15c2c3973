// What the starter can read on the desk.
import random
import test_tabs { BoundingBox, BrowserTab, css }
import server/scenarios { TestClient, move_clock, wait }
import ./account { UserName }
import ./main { play }
import ./helpers/fleets { published_guests }
import ./helpers/layout { any_name, holds_its_contents }
import ./helpers/readouts { line_of }
import ./helpers/steps { started }
import ./helpers/users { rename }

with scenarios, test_tabs

data Desk { starter: TestClient, race: Text, zero: Moment, tab: BrowserTab }

// Each boat is a name and the seconds that it's expected in. The clock is counting down.
fn Desk.new(boats: [(Text, Int)], width: Int) -> Desk {
  (starter, race) = published_guests(boats)
  zero = started(starter, race)
  tab = starter.open_tab("/races/{race}/desk")
  tab.resize(width, 844)
  Desk { starter, race, zero, tab }
}

fn Desk.skip_to(self, seconds: Int) {
  move_clock(@zero + 1s * seconds - Clock.now())
  wait(300ms)
}

fn Desk.spots(self) -> List<BoundingBox> { @tab.bounding_boxes(css(".tap")) }

fn Desk.shows_name(self, name: Str) -> Bool {
  button: Text = "[aria-label='Finish {name}']"
  @tab.texts(css("{button} strong")) == [Text(name)]
    and holds_its_contents(@tab, button)
    and holds_its_contents(@tab, "{button} strong")
}

// The two lines beside the clock.
fn Desk.calls(self) -> List<Text> {
  for selector in [".clock-face", ".next-up h2", ".next-up p"] {
    expect holds_its_contents(@tab, selector)
  }

  @tab.texts(css(".next-up > *"))
}

fn Desk.marked(self, mark: Str) -> List<Text> {
  @tab.texts(css(".tap strong")).filter(name => @tab.has_text("Finish {name}", mark)).sorted()
}

// How many of these boats a call names, plus the number that it counts.
fn boats_in(call: Str, names: [Text]) -> Int {
  counted = call.words().list().filter_map(it => it.to_int()).sum()
  names.count(it => call.contains(it)) + counted
}

const six: List<Text> = [
  "Carmen Alvarez",
  "Daniel Rosenberg",
  "Margaret Okafor",
  "Margaret Olsen",
  "Priya Natarajan",
  "Thomas Whitfield",
]

fn crowded_desk(width: Int) -> Desk {
  Desk([(Text("Bo Lindqvist"), 21 * 60)] + six.map(it => (copy it, 20 * 60)), width)
}

test "on a phone, each of seven names shows whole on its button" {
  play(() => {
    desk = crowded_desk(390)
    for name in six + [Text("Bo Lindqvist")] { expect desk.shows_name(name) }
  })
}

test "on a phone, six boats that share a start are called whole, and marked where they are" {
  play(() => {
    desk = crowded_desk(390)
    desk.skip_to(1)
    spots = desk.spots()
    expect desk.calls()[0] == "Go, Bo Lindqvist!" and desk.calls()[1].ends_with(" in 0:59")
    expect desk.marked("Go!") == ["Bo Lindqvist"] and desk.marked("Next") == six

    desk.skip_to(31)
    expect desk.calls()[1] == "in 0:29" and desk.spots() == spots
    expect desk.marked("Go!").is_empty() and desk.marked("Next") == six

    desk.skip_to(61)
    call = copy desk.calls()[0]
    expect call.starts_with("Go, ") and call.ends_with(" others!") and boats_in(call, six) == 6
    expect desk.marked("Go!") == six and desk.marked("Next").is_empty() and desk.spots() == spots

    id = line_of(desk.starter, desk.race, six[0]).paddler_id
    long_name = UserName("Carmencita".repeat(10))
    rename(desk.starter, id, long_name)
    wait(1s)
    expect desk.tab.texts(css(".tap strong")).has(long_name) and desk.spots() == spots
    expect boats_in(desk.calls()[0], six) == 6

    // No button has room for that name, so this shows that the tests can tell.
    expect not desk.shows_name(long_name)
  })
}

test "the clock names more boats when it has more room, and a long name crowds none out" {
  play(() => {
    desk = Desk((six + ["Aa".repeat(50)]).map(it => (copy it, 20 * 60)), 390)
    var named = List<Int>()
    for width in [390, 1_200, 390] {
      desk.tab.resize(width, 844)
      wait(300ms)
      call = copy desk.calls()[0]
      expect boats_in(call, six) == 7
      named.push(six.count(it => call.contains(it)))
    }

    expect 2 <= named[0] < named[1] and named[2] == named[0]
  })
}

// ## Any fleet

// Each boat has an initial of its own, so no name is part of another.
const initials = "ABCDEFGHIJKLMNOPQRSTUVXYZ"

data Wave { leaves_at: Int, names: List<Text> }

// The second wave is called before the first's call is over, and the last leaves after an hour.
fn any_waves(edit rng: random.Rng) -> List<Wave> {
  var waves = List<Wave>()
  for i, leaves_at in [0, 2, 3_900] {
    var names = List<Text>()
    for boat in 8 * i..=8 * i + rng.below(8) {
      names.push(any_name(edit rng, initials[boat..boat + 1], max_letters: 10, bias: 4))
    }

    waves.push(Wave { leaves_at, names })
  }

  waves
}

test "whoever races, the desk shows their names, every call and countdown, and whose turn it is" (
  seed: u64,
) {
  set_time_limit(5m)
  var rng = random.new(seed)
  (waves, width) = (any_waves(edit rng), [390, 390, 390, 320, 660, 1_200][rng.below(6)])
  play(() => {
    boats = waves.flat_map(wave => wave.names.map(it => (copy it, 4_000 - wave.leaves_at)))
    desk = Desk(boats, width)
    spots = desk.spots()
    for (name, _) in boats { expect name.size > 21 or desk.shows_name(name) }
    expect not desk.tab.overflows_horizontally(css("html"))

    // Each reading, with the waves that are called and next, and the countdown.
    readings: [(Int, Int?, Int?, Str)] = [
      (-3, none, 0, "in 0:03"),
      (0, 0, 1, "in 0:02"),
      (2, 1, 2, "in 1:04:58"),
      (5, none, 2, "in 1:04:55"),
      (3_902, 2, none, "still to finish"),
    ]

    for (seconds, called, next, countdown) in readings {
      desk.skip_to(seconds)
      going = called.map(it => copy waves[it].names) else []
      waiting = next.map(it => copy waves[it].names) else []
      [first, second] = desk.calls() else panic("the clock has two lines")
      expect first.starts_with(if called is none { "Next: " } else { "Go, " })
      headlined = if called is none { waiting } else { going }
      expect boats_in(first, headlined) == headlined.size
      expect called is none or next is none or boats_in(second, waiting) == waiting.size
      expect second.ends_with(countdown)
      expect desk.marked("Go!") == going and desk.marked("Next") == waiting
      expect desk.spots() == spots and not desk.tab.overflows_horizontally(css(".tap"))
    }
  })
}
