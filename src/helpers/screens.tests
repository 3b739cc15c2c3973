// Opening the starter's desk, and reading what a screen draws.
import test_tabs { BrowserTab, css, open_blank_tab }
import server/scenarios { TestClient }
import ./clocks { wait_until }
import ./steps { started }

pub const across = "Boat across"

// The desk of a sprint whose clock reads 0:25, so that all three boats are on the water.
pub fn desk_at_the_finish(starter: TestClient, race_id: Str) -> BrowserTab {
  zero = started(starter, race_id)
  wait_until(zero + 23s)
  desk = starter.open_tab("/races/{race_id}/desk")
  wait_until(zero + 25_050ms)
  desk
}

// The desk, on a touch screen of 390 by 664 pixels.
pub fn desk_on_a_phone(starter: TestClient, race_id: Str) -> BrowserTab {
  starter.open_tab("/account", browser: "phone").close()
  desk = open_blank_tab(browser: "phone")
  desk.add_touch_screen()
  desk.resize(390, 664)
  desk.visit("/races/{race_id}/desk")
  desk
}

// Puts a finger on whatever is at this point of the window, even a disabled button.
pub fn finger_down_at(tab: BrowserTab, x: F64, y: F64) {
  page = tab.bounding_box(css("body"))
  tab.finger_down(css("body"), x - page.x, y - page.y)
}

pub type Exit = stay | reload | close | look_elsewhere

// The network is back by the time that this returns the desk.
pub fn leave_and_return(
  starter: TestClient,
  race_id: Str,
  desk: BrowserTab,
  exit: Exit,
) -> BrowserTab {
  if exit is :reload { desk.reload() }
  if exit is :close { desk.close() }
  if exit is :look_elsewhere { desk.visit("/account") }
  if exit is :stay | :reload {
    desk.set_network(:ok)
    return desk
  }

  tab = starter.open_tab("/account")
  tab.set_network(:ok)
  tab.visit("/races/{race_id}/desk")
  tab
}

// How far along the course each boat is drawn, in whole percent.
pub fn progress_shown(tab: BrowserTab) -> List<Int> {
  List.filled_by(tab.count(css(".chase .lane")), i => {
    style = tab.attribute(css(".chase .lane:nth-child({i + 1}) .bow"), "style") else ""
    style.replace("left: ", "").replace("%;", "").to_float()?.round().to_int()
      else panic("no position")
  })
}
