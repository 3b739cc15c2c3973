import test_tabs { css }
import server/scenarios { becomes_true }
import ./main { play }
import ./sheets
import ./helpers/fleets { Fleet, bunch, published_fleet }
import ./helpers/steps { enter_finish, mark_boat, record_crossing }

with scenarios, test_tabs

test "first across the line wins, though another boat was faster" {
  play(() => {
    Fleet { race, starter, ann, .. } = published_fleet()
    enter_finish(starter, race, "Ann", "25:22.5")
    enter_finish(starter, race, "Cy", "24:52.5")
    tab = ann.open_tab("/races/{race}")
    expect tab.is_visible("Across the line so far") and tab.count(css(".winner")) == 0

    enter_finish(starter, race, "Bo", "24:45")
    expect becomes_true(2s, () => tab.is_visible("Bo wins"))
    expect tab.is_visible("7.5 s ahead of the next boat")
    expect tab.texts(css(".headline dd")) == ["37.5 s", "6:22.5"]
    expect tab.texts(css(".results .paddler")) == ["Bo", "Cy", "Ann"]
    expect tab.texts(css(".place")) == ["1st", "2nd", "3rd"]
    expect tab.texts(css(".crossed")) == ["24:45.0", "24:52.5", "25:22.5"]
    expect tab.texts(css(".on-water")) == ["24:45", "21:23", "18:23"]
    expect tab.texts(css(".results .expected")) == ["25:00", "21:30", "18:00"]
  })
}

test "the chart puts each boat where it finished" {
  play(() => {
    Fleet { race, starter, ann, .. } = published_fleet()
    for (name, finish) in [("Ann", "24:45"), ("Bo", "25:45"), ("Cy", "25:00")] {
      enter_finish(starter, race, name, finish)
    }

    tab = ann.open_tab("/races/{race}")
    expect tab.texts(css(".tick")) == ["+0:45", "+0:30", "+0:15", "25:00", "−0:15"]
    expect tab.texts(css(".lane .name")) == ["1 Ann", "2 Cy", "3 Bo"]
    expect tab.texts(css(".lane .note")) == ["15.0 s early", "On the dot", "45.0 s late"]
    bows = [1, 2, 3].map(n => tab.attribute(css(".lane:nth-child({n}) .bow"), "style") else "")
    expect bows == ["left: 100%;", "left: 75%;", "left: 0%;"]
    expect tab.attribute(css(".tick.line"), "style") == "left: 75%;"

    enter_finish(starter, race, "Bo", "25:37.5")
    expect becomes_true(
      2s,
      () => tab.attribute(css(".pack"), "style") == "left: 12.5%; width: 87.5%;",
    )
  })
}

test "a dead heat shares the win, until a correction parts it" {
  play(() => {
    Fleet { race, starter, ann, .. } = published_fleet()
    for (name, finish) in [("Ann", "24:50"), ("Bo", "26:00"), ("Cy", "24:50")] {
      enter_finish(starter, race, name, finish)
    }

    tab = ann.open_tab("/races/{race}")
    expect tab.is_visible("Cy and Ann share the win")
      and tab.is_visible("1:10.0 ahead of the next boat")
    expect tab.texts(css(".place")) == ["1st", "1st", "3rd"]
    enter_finish(starter, race, "Cy", "24:50.1")
    expect becomes_true(2s, () => tab.is_visible("Ann wins"))
  })
}

test "boats that didn't start or finish have no place, and a race may have no winner" {
  play(() => {
    Fleet { race, starter, ann, .. } = published_fleet()
    mark_boat(starter, race, "Bo", :withdrawn)
    mark_boat(starter, race, "Cy", :did_not_finish)
    enter_finish(starter, race, "Ann", "26:00")
    tab = ann.open_tab("/races/{race}")
    expect tab.is_visible("Ann wins") and tab.count(css(".headline dd")) == 0
    expect tab.texts(css(".results .paddler")) == ["Ann"]
    expect tab.texts(css(".start-list .outcome")) == ["Withdrawn", "Didn't finish"]

    mark_boat(starter, race, "Ann", :did_not_finish)
    expect becomes_true(2s, () => tab.is_visible("Nobody finished this race."))
  })
}

test "a resident sees each waiting crossing among the results, holding its place" {
  play(() => {
    Fleet { race, starter, ann, .. } = bunch()
    for time in ["24:43.2", "24:40.0", "24:40.6"] { _ = record_crossing(starter, race, time) }
    tab = ann.open_tab("/races/{race}")
    expect tab.texts(css(".results .paddler")) == List.filled(3, Text("Not yet named"))
    expect tab.texts(css(".crossed")) == ["24:40.0", "24:40.6", "24:43.2"]
    expect tab.texts(css(".on-water")) == ["–", "–", "–"] and tab.count(css(".finish-chart")) == 0

    // Bo is level with the second, and Cy is behind all three.
    enter_finish(starter, race, "Bo", "24:40.6")
    enter_finish(starter, race, "Cy", "24:50")
    expect becomes_true(2s, () => tab.texts(css(".lane .name")) == ["2 Bo", "5 Cy"])
    expect tab.texts(css(".place")) == ["1st", "2nd", "2nd", "4th", "5th"]
    expect tab.texts(css(".on-water")) == ["–", "24:41", "–", "–", "19:50"]
  })
}

test "while a crossing waits nobody wins, and the margin and the spreads leave it out" {
  play(() => {
    Fleet { race, starter, ann, .. } = bunch()
    _ = record_crossing(starter, race, each("12:00", "24:51", "30:00"))
    enter_finish(starter, race, "Bo", "24:50")
    enter_finish(starter, race, "Ann", "24:52")
    mark_boat(starter, race, "Cy", :did_not_finish)
    results = ann.send(Server.sheets.one(race)).results
    expect results.winners.is_empty() and results.margin == 20
    expect results.closeness == Closeness { spread: 20, level_spread: 4_180 }
    expect ann.open_tab("/races/{race}").count(css(".winner")) == 0
  })
}
