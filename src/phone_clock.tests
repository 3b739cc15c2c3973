// A phone corrects its own clock when it likes, and that mustn't change a reading on the desk.
import random
import test_tabs { BrowserTab, css }
import server/scenarios { TestClient, becomes_true, move_clock, wait }
import ../share/timing { clock }
import ./sheets
import ./helpers/clocks { jump_by, play_apart, server_time, sleep_for }
import ./helpers/fleets { Pair, dozen, published_pair, twelve_boats }
import ./helpers/readouts { finishers, waiting }
import ./helpers/screens { desk_on_a_phone }
import ./helpers/steps { started }

with scenarios, test_tabs

data Trial { starter: TestClient, race: Text, zero: Moment, desk: BrowserTab }

// Opens the desk at this reading, on a phone whose clock is ahead by `error`.
fn Trial.new(reading: Duration, error: Duration) -> Trial {
  (starter, race) = twelve_boats()
  zero = started(starter, race)
  move_clock(zero + reading - Clock.now())
  jump_by(error)
  Trial { starter, race, zero, desk: desk_on_a_phone(starter, race) }
}

// What the race clock reads by the server's.
fn Trial.reading(self) -> Duration { server_time() - @zero }

// Waits for the middle of that tenth of a second.
fn Trial.wait_until(self, reading: Duration) { wait(reading + 50ms - @reading()) }

fn Trial.shows(self, reading: Str) -> Bool { @desk.texts(css(".reading")) == [Text(reading)] }

// ## Jumps and sleeps

test "a slow phone that puts its clock right between two taps changes no reading" {
  set_time_limit(3m)
  error = each(60s, 3s)
  play_apart(() => {
    trial = Trial(19m + 48s, -error)
    Trial { starter, race, desk, .. } = copy trial
    trial.wait_until(19m + 50s)
    desk.tap("Finish Ann")
    jump_by(error)
    wait(500ms)
    expect trial.shows("19:50")
    trial.wait_until(19m + 52s)
    desk.tap("Finish Bo")
    trial.wait_until(19m + 53s)
    desk.tap("Boat across")
    for second in 0..35 by 5 {
      trial.wait_until(20m + 1s * second + 500ms)
      expect trial.shows("20:{second.zero_pad(2)}")
    }

    trial.wait_until(20m + 35s)
    desk.click("Finish Cy")
    desk.reload()
    trial.wait_until(20m + 40s)
    desk.click("Finish Di")
    expect waiting(starter, race) == ["19:53.0"]
    expect finishers(starter, race)
      == ["1 Ann 19:50.0 19:50", "2 Bo 19:52.0 19:52", "4 Cy 20:35.0 20:35", "5 Di 20:40.0 20:40"]
  })
}

test "a fast phone that puts its clock right while it's offline saves the right finish" {
  play_apart(() => {
    trial = Trial(19m + 47s, 60s)
    trial.desk.set_network(:offline)
    trial.wait_until(19m + 49s)
    jump_by(-60s)
    trial.wait_until(19m + 50s)
    trial.desk.tap("Finish Ann")
    trial.desk.set_network(:ok)
    expect becomes_true(10s, () => not finishers(trial.starter, trial.race).is_empty())
    expect finishers(trial.starter, trial.race) == ["1 Ann 19:50.0 19:50"]
  })
}

test "a phone that has slept offline wakes with the right reading" {
  set_time_limit(3m)
  play_apart(() => {
    trial = Trial(5m - 1s, 0s)
    trial.desk.set_network(:offline)
    trial.wait_until(5m)
    sleep_for(trial.desk, 14m)
    wait(100ms)
    expect trial.shows("19:00")
    trial.wait_until(19m + 50s)
    trial.desk.tap("Finish Ann")
    expect trial.desk.has_text("Finish Ann", "19:50.0")
  })
}

test "once it has the server's time, the desk is right after a sleep that it couldn't measure" {
  is_unnoticed = each(false, true)
  play_apart(() => {
    trial = Trial(5m, 0s)
    wait(1s)
    if not is_unnoticed {
      trial.desk.hide()
      jump_by(60s)
    }

    move_clock(14m)
    if not is_unnoticed { trial.desk.show() }
    trial.wait_until(19m + 2s)
    trial.desk.tap("Finish Ann")
    expect finishers(trial.starter, trial.race) == ["1 Ann 19:02.0 19:02"]
  })
}

test "a resident can withdraw until the race is due, however their phone's clock jumps" {
  jump = each(-1h, 1h)
  play_apart(() => {
    Pair { race, due, ann, .. } = published_pair()
    move_clock(due - 5s - Clock.now())
    tab = ann.open_tab("/races/{race}")
    wait(1s)
    tab.set_network(:offline, optional: true)
    jump_by(jump)
    wait(3s)
    expect tab.is_visible("Withdraw")
    wait(2s)
    expect not tab.is_visible("Withdraw")
  })
}

test "a resident whose phone is an hour out can withdraw, and sees the right race clock" {
  error = each(1h, -1h)
  play_apart(() => {
    Pair { race, due, starter, ann, .. } = published_pair()
    move_clock(due - 30m - Clock.now())
    jump_by(error)
    tab = ann.open_tab("/races/{race}")
    wait(1s)
    expect tab.is_visible("Withdraw")
    wait(started(starter, race) + 5_500ms - server_time())
    expect tab.texts(css(".reading")) == ["0:05"]
  })
}

// ## Any day on the dock

// The desk is out of view in a `sleep`, and in a `look_away`, where the phone stays awake.
type Event =
  | jump(Duration)
  | pause(Duration)
  | sleep(Duration)
  | look_away(Duration)
  | go_offline
  | go_online

fn any_event(edit rng: random.Rng) -> Event {
  length = [300ms, 3s, 60s, 15m][rng.below(4)]
  match rng.below(10) {
    0 | 1 => :jump(length)
    2 | 3 => :jump(-length)
    4 | 5 => :sleep(length)
    6 => :look_away(min(length, 3s))
    7 => :pause(min(length, 21s))
    8 => :go_offline
    else => :go_online
  }
}

fn Trial.undergo(self, event: Event) {
  match event {
    :jump(time) => jump_by(time)
    :pause(time) => wait(time)
    :sleep(time) => sleep_for(@desk, time)
    :look_away(time) => {
      @desk.hide()
      wait(time)
      @desk.show()
    }
    :go_offline => @desk.set_network(:offline, optional: true)
    :go_online => @desk.set_network(:ok)
  }
}

test "whatever the phone's clock and connection do, each reading is the server's" {
  set_time_limit(3m)
  var rng = random.new(u64(each(0..6)))
  error = [0s, -3s, 60s, -1h][rng.below(4)]
  rounds = List.filled_by(6, _ => List.filled_by(1 + rng.below(3), _ => any_event(edit rng)))
  play_apart(() => {
    trial = Trial(1m, error)
    Trial { starter, race, desk, .. } = copy trial
    var taps = List<Int>(), presses = List<Int>()
    for boat, events in rounds {
      for event in events { trial.undergo(event) }
      seconds = trial.reading().ms() / 1_000 + 1
      trial.wait_until(1s * seconds + 200ms)
      expect trial.shows(clock(seconds))
      desk.click("Finish {dozen[boat]}")
      taps.push(10 * seconds + 2)
      trial.wait_until(1s * seconds + 500ms)
      desk.click("Boat across")
      presses.push(10 * seconds + 5)
    }

    desk.set_network(:ok)
    desk.reload()
    for button in ["Save these taps", "Save these presses"] {
      wait(1s)
      if desk.is_visible(button) { desk.click(button) }
    }

    results = starter.send(Server.sheets.one(race)).results
    expect results.finishers.map(it => Int(it.finish)) == taps
    expect results.unnamed.map(it => Int(it.finish)) == presses
  })
}
