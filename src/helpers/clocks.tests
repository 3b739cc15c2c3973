// Letting time pass. `move_clock` moves the server's clock along with the phone's, so to move only
// the phone's, use `play_apart` and `jump_by`.
import net
import tasks
import test_tabs { BrowserTab }
import server/scenarios
import server/scenarios { host, main_host, wait }
import ../main
import ../main { scene_settings }

pub fn wait_until(moment: Moment) { wait(moment - Clock.now()) }

// Puts the phone to sleep for this long. Its date goes on, but its timers and its steady clock
// stop.
pub fn sleep_for(desk: BrowserTab, time: Duration) {
  desk.hide()
  scenarios.move_clock(time)
  desk.show()
}

// ## A phone with a clock of its own

// A tab has the main host's clock, and only calls that host. So here that's the phone, and it
// relays each call to a server on another.
pub fn play_apart(scene: fn()) {
  scenarios.run(main.main, autostart: false, other_programs: _ => relay(), () => {
    address = "HOST=0.0.0.0 HOSTS=club PORT=8090 STET_BEHIND_PROXY=none"
    settings = scene_settings().join(" ").replace("127.0.0.1", "server")
    host("club").start_service("{address} DATA=data {settings}")
    main_host().start_service("", program: "relay")
    wait(1s)
    scene()
  })
}

fn relay() -> u8 {
  listener = net.listen("127.0.0.1", 8090) catch _ { return 1 }
  tasks.workers(
    () => listener.next_client(),
    phone => {
      server = net.connect("club", 8090) catch _ { return }
      _ = tasks.race(() => pass_on(phone, server), () => pass_on(server, phone))
    },
  )

  0
}

fn pass_on(from: net.Conn, to: net.Conn) {
  _ = {
    while from.next() is some(bytes) { to.add(bytes) }
  } catch _ {}
}

pub fn jump_by(time: Duration) { main_host().move_clock(time) }

pub fn server_time() -> Moment { host("club").run_function(() => Clock.now()) }
