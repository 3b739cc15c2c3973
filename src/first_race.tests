// README.md's first race, step by step. If this has to change, so does that.
import test_tabs { css, open_tab }
import server/scenarios { wait }
import ./main { play }
import ./helpers/users { sign_in_by_form }

with scenarios, test_tabs

test "the first race in README.md runs as it's shown" {
  play(() => {
    tab = open_tab("/")
    sign_in_by_form(tab, "admin", "a-password")
    tab.click("Schedule a race")
    tab.type("Name", "First Pursuit")
    tab.type("First boat leaves", "2027-03-02T10:00")
    tab.click("Open sign-ups")

    for (name, craft, estimate) in [
      ("Ann", "Kayak", "18:00"),
      ("Bo", "Rowboat", "25:00"),
      ("Cy", "Paddleboard", "21:30"),
    ] {
      wait(1s)
      tab.click("Add a boat")
      tab.click("New guest")
      tab.type("Guest's name", name)
      tab.type("Craft", craft)
      tab.type("Estimate", estimate)
      tab.click("Add this boat")
    }

    expect tab.texts(css(".start-list .paddler")) == ["Bo", "Cy", "Ann"]
    expect tab.texts(css(".leaves-at")) == ["0:00", "3:30", "7:00"]
    expect tab.is_visible("Every boat is expected at the line at 25:00 on the race clock.")
    tab.click("Publish start list")
    tab.click("Publish")

    wait(1s)
    tab.click("Starter's desk")
    for (name, finish) in [("Cy", "24:52.5"), ("Ann", "25:04"), ("Bo", "25:20")] {
      tab.type("{name}'s finish", finish)
      tab.click("Save {name}'s finish")
    }

    tab.click("See the results")
    expect tab.is_visible("Cy wins") and tab.is_visible("11.5 s ahead of the next boat")
    expect tab.is_visible("How close was it?")
    expect tab.texts(css(".lane .name")) == ["1 Cy", "2 Ann", "3 Bo"]
    expect tab.texts(css(".lane .note")) == ["7.5 s early", "4.0 s late", "20.0 s late"]
    expect tab.texts(css(".on-water")) == ["21:23", "18:04", "25:20"]
  })
}
