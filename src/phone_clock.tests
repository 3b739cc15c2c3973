// A phone corrects its own clock when it likes, and that mustn't change a reading on the desk.
import net
import tasks
import test_tabs { BrowserTab, css }
import server/scenarios
import server/scenarios { becomes_true, host, main_host, move_clock, wait }
import ./crossings { finishers, waiting }
import ./main
import ./phone { desk_on_a_phone, sleep_for, twelve_boats }
import ./publishing { Fleet }
import ./race_clock { started }

with scenarios, test_tabs

// ## A phone with a clock of its own

// A tab has the main host's clock, and only calls that host. So here that's the phone, and it
// relays each call to a server on another.
fn play_apart(scene: fn()) {
  scenarios.run(main.main, autostart: false, other_programs: _ => relay(), () => {
    settings: [Str] = [
      "HOST=0.0.0.0 HOSTS=club PORT=8090 DATA=data STET_BEHIND_PROXY=none",
      "ADMIN_EMAIL=admin@example.com ADMIN_PASSWORD=a-password",
    ]

    host("club").start_service(settings.join(" "))
    main_host().start_service("", program: "relay")
    wait(1s)
    scene()
  })
}

fn relay() -> u8 {
  listener = net.listen("127.0.0.1", 8090) catch _ { return 1 }
  tasks.workers(
    () => listener.next_client(),
    phone => {
      server = net.connect("club", 8090) catch _ { return }
      _ = tasks.race(() => pass_on(phone, server), () => pass_on(server, phone))
    },
  )

  0
}

fn pass_on(from: net.Conn, to: net.Conn) {
  _ = {
    while from.next() is some(bytes) { to.add(bytes) }
  } catch _ {}
}

fn jump_by(time: Duration) { main_host().move_clock(time) }

data Trial { fleet: Fleet, zero: Moment, desk: BrowserTab }

// Opens the desk at this reading, on a phone whose clock is ahead by `error`.
fn Trial.new(reading: Duration, error: Duration) -> Trial {
  fleet = twelve_boats()
  zero = started(fleet.starter, fleet.race)
  move_clock(zero + reading - Clock.now())
  jump_by(error)
  Trial { fleet, zero, desk: desk_on_a_phone(fleet) }
}

// What the race clock reads by the server's.
fn Trial.reading(self) -> Duration { host("club").run_function(() => Clock.now()) - @zero }

// Waits for the middle of that tenth of a second.
fn Trial.wait_until(self, reading: Duration) { wait(reading + 50ms - @reading()) }

fn Trial.shows(self, reading: Str) -> Bool { @desk.texts(css(".reading")) == [Text(reading)] }

// ## Jumps and sleeps

test "a slow phone that puts its clock right between two taps changes no reading" {
  set_time_limit(3m)
  error = each(60s, 3s)
  play_apart(() => {
    trial = Trial(19m + 48s, -error)
    Trial { fleet, desk, .. } = copy trial
    trial.wait_until(19m + 50s)
    desk.tap("Finish Ann")
    jump_by(error)
    wait(500ms)
    expect trial.shows("19:50")
    trial.wait_until(19m + 52s)
    desk.tap("Finish Bo")
    trial.wait_until(19m + 53s)
    desk.tap("Boat across")
    for second in 0..35 by 5 {
      trial.wait_until(20m + 1s * second + 500ms)
      expect trial.shows("20:{second.zero_pad(2)}")
    }

    trial.wait_until(20m + 35s)
    desk.click("Finish Cy")
    desk.reload()
    trial.wait_until(20m + 40s)
    desk.click("Finish Di")
    expect waiting(fleet) == ["19:53.0"]
    expect finishers(fleet)
      == ["1 Ann 19:50.0 19:50", "2 Bo 19:52.0 19:52", "4 Cy 20:35.0 20:35", "5 Di 20:40.0 20:40"]
  })
}

test "a fast phone that puts its clock right while it's offline saves the right finish" {
  play_apart(() => {
    trial = Trial(19m + 47s, 60s)
    trial.desk.set_network(:offline)
    trial.wait_until(19m + 49s)
    jump_by(-60s)
    trial.wait_until(19m + 50s)
    trial.desk.tap("Finish Ann")
    trial.desk.set_network(:ok)
    expect becomes_true(10s, () => not finishers(trial.fleet).is_empty())
    expect finishers(trial.fleet) == ["1 Ann 19:50.0 19:50"]
  })
}

test "a phone that has slept offline wakes with the right reading" {
  play_apart(() => {
    trial = Trial(5m - 1s, 0s)
    trial.desk.set_network(:offline)
    trial.wait_until(5m)
    sleep_for(trial.desk, 14m)
    wait(100ms)
    expect trial.shows("19:00")
    trial.wait_until(19m + 50s)
    trial.desk.tap("Finish Ann")
    expect trial.desk.has_text("Finish Ann", "19:50.0")
  })
}
