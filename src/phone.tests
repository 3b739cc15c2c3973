// The starter's phone, and a race with more boats than fit on it, for the tests of the desk.
import test_tabs { BrowserTab, open_blank_tab }
import server/scenarios
import ./account { UserName, signed_in }
import ./estimates { course_time }
import ./publishing { Fleet, publish_list }
import ./races { scheduled }
import ./walk_ups

pub const dozen: List<Text> = [
  "Ann", "Bo", "Cy", "Di", "Ed", "Flo", "Gus", "Hal", "Ivy", "Jo", "Kit", "Lu",
]

// Each is expected in 20:00, so all leave at 0:00.
pub fn twelve_boats() -> Fleet {
  starter = signed_in("admin")
  race = scheduled(starter)
  for name in dozen {
    starter.send(Server.walk_ups.add_guest(race, UserName(name), :kayak, course_time("20:00")))
  }

  publish_list(starter, race)
  Fleet { race, starter, ann: starter, bo: starter, cy: starter }
}

// The desk, on a touch screen of 390 by 664 pixels.
pub fn desk_on_a_phone(fleet: Fleet) -> BrowserTab {
  fleet.starter.open_tab("/account", browser: "phone").close()
  desk = open_blank_tab(browser: "phone")
  desk.add_touch_screen()
  desk.resize(390, 664)
  desk.visit("/races/{fleet.race}/desk")
  desk
}

// Puts the phone to sleep for this long. Its date goes on, but its timers and its steady clock
// stop.
pub fn sleep_for(desk: BrowserTab, time: Duration) {
  desk.hide()
  scenarios.move_clock(time)
  desk.show()
}
