import calls { Edit }
import test_tabs { css }
import server/scenarios { becomes_true }
import ./account
import ./main { play }
import ./helpers/fleets { published_fleet, three_races }
import ./helpers/readouts { starts }
import ./helpers/steps { approve_time, enter_finish }
import ./helpers/users { id_of }

with scenarios, test_tabs

test "a paddler's screen shows their last three times, with the middle one marked" {
  play(() => {
    fleet = published_fleet()
    ids = three_races(fleet)
    enter_finish(fleet.starter, ids[0], "Bo", "25:10")
    tab = fleet.ann.open_tab("/paddlers/{id_of(fleet.ann)}")
    expect tab.texts(css(".figure")) == ["17:30", "–:––", "–:––"]
    expect tab.texts(css(".kayak .recent li")) == ["17:30", "17:00", "20:00"]
    expect tab.texts(css(".middle")) == ["17:30"] and not tab.is_visible("Your kayak estimate")
    expect tab.texts(css(".row-link")) == ["March 8", "March 7", "Spring Pursuit"]
    expect tab.texts(css(".on-water")) == ["17:30", "17:00", "20:00"]
    expect tab.texts(css(".lateness")) == ["30.0 s early", "1:00.0 early", "2:00.0 late"]
    expect tab.texts(css(".place")) == ["1st", "1st", "2nd"]

    enter_finish(fleet.starter, ids[2], "Ann", "23:00")
    expect becomes_true(2s, () => tab.texts(css(".middle")) == ["17:00"])

    tab.visit("/paddlers/{id_of(fleet.bo)}")
    expect tab.texts(css(".figure")) == ["–:––", "–:––", "25:00"]
    expect tab.texts(css(".rowboat .recent li")) == ["25:10", "to come", "to come"]
    expect tab.count(css("form")) == 0
  })
}

test "the list of paddlers counts a win only once its race is over" {
  play(() => {
    fleet = published_fleet()
    ids = three_races(fleet)
    enter_finish(fleet.starter, ids[1], "Bo", "25:10")
    approve_time(fleet.starter, id_of(fleet.cy), "28:00", :paddleboard)
    tab = fleet.cy.open_tab("/paddlers")
    expect tab.texts(css(".paddler")) == ["Admin", "Ann", "Bo", "Cy"]
    expect tab.texts(css(".expected")).join(" ") == "– – – 17:30 – – – – 25:00 21:30 28:00 –"
    expect tab.texts(css(".count")).join(" ") == "0 0 3 1 1 0 0 0"
  })
}

test "the starter can put a name right, and a neighbor can't" {
  play(() => {
    fleet = published_fleet()
    ann = id_of(fleet.ann)
    expect fleet.bo.send(Server.account.rename(ann, Edit.of("Ann", "Slowpoke"))) fails e
      and e.kind is :forbidden
    tab = fleet.starter.open_tab("/paddlers/{ann}")
    tab.click("Rename")
    tab.type("Name", "Anne")
    tab.click("Change name")
    expect starts(fleet.bo, fleet.race) == ["Bo 0", "Cy 210", "Anne 420"]
  })
}
