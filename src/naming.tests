// Naming crossings on the starter's desk, and putting a wrong name right.
import test_tabs { BrowserTab, css }
import server/scenarios { TestClient, becomes_true, wait }
import ./main { play }
import ./helpers/fleets { Fleet, bunch, named_bunch }
import ./helpers/readouts { finishers, waiting }
import ./helpers/steps { discard_crossing, enter_finish, give_crossing, mark_boat, record_crossing }

with scenarios, test_tabs

fn desk_with(starter: TestClient, race_id: Str, times: [Str]) -> BrowserTab {
  for time in times { _ = record_crossing(starter, race_id, time) }
  starter.open_tab("/races/{race_id}/desk")
}

fn readings_shown(desk: BrowserTab) -> List<Text> { desk.texts(css(".waiting button")) }

fn offered(desk: BrowserTab) -> List<Text> { desk.texts(css("button.choice strong")) }

test "the starter types three crossings, and names them in any order" {
  play(() => {
    Fleet { race, starter, .. } = bunch()
    desk = desk_with(starter, race, [])
    desk.type("A crossing's reading", "0:00.9")
    desk.click("Add this crossing")
    expect desk.is_visible("A crossing can't be before 0:01.")
    for time in ["24:43.2", "24:40", "24:40.6"] {
      desk.type("A crossing's reading", time)
      desk.click("Add this crossing")
    }

    expect readings_shown(desk) == ["24:40.0", "24:40.6", "24:43.2"]
    desk.click("Name the crossing at 24:40.6")
    expect desk.is_visible("Who crossed at 24:40.6?") and not desk.is_visible("Bo's finish")
    desk.click("Give 24:40.6 to Bo")
    expect offered(desk) == ["Cy", "Ann"]
    desk.click("Give 24:43.2 to Cy")
    desk.click("Give 24:40.0 to Ann")
    expect desk.is_visible("Nothing to name") and offered(desk).is_empty()
    desk.click("See the results")
    expect desk.is_visible("Ann wins") and desk.is_visible("0.6 s ahead of the next boat")
    expect desk.texts(css(".on-water")) == ["17:40", "24:41", "19:43"]
  })
}

test "a crossing is only offered to boats with no outcome that left a second earlier" {
  play(() => {
    Fleet { race, starter, .. } = bunch()
    desk = desk_with(starter, race, ["7:00.9", "7:01.0"])
    desk.click("Name the crossing at 7:00.9")
    expect offered(desk) == ["Bo", "Cy"]
    desk.click("Name the crossing at 7:01.0")
    expect offered(desk) == ["Bo", "Cy", "Ann"]
    mark_boat(starter, race, "Cy", :withdrawn)
    expect becomes_true(2s, () => offered(desk) == ["Bo", "Ann"])
  })
}

test "while a crossing is named, the boats keep their places, and one that's freed goes last" {
  play(() => {
    Fleet { race, starter, .. } = bunch()
    enter_finish(starter, race, "Bo", "24:50")
    desk = desk_with(starter, race, ["6:00"])
    desk.click("Name the crossing at 6:00.0")
    words = css(".choice :is(strong, small)")
    expect desk.texts(words) == ["Cy", "Give it 6:00.0", "Ann", "Off at 7:00"]

    mark_boat(starter, race, "Bo", none)
    mark_boat(starter, race, "Cy", :did_not_finish)
    enter_finish(starter, race, "Ann", "24:52")
    wait(2s)
    expect desk.texts(words)
      == ["Cy", "Didn't finish", "Ann", "In at 24:52.0", "Bo", "Give it 6:00.0"]
    expect offered(desk) == ["Bo"]
  })
}

test "the desk says that a stray crossing is left, and asks before it's discarded" {
  play(() => {
    Fleet { race, starter, .. } = bunch()
    enter_finish(starter, race, "Bo", "24:50")
    enter_finish(starter, race, "Ann", "24:52")
    mark_boat(starter, race, "Cy", :did_not_finish)
    desk = desk_with(starter, race, ["12:00"])
    expect desk.is_visible("1 crossing to name or discard")
    expect desk.texts(css(".verdict .badge")) == ["2nd", "Didn't finish", "3rd"]
    desk.click("Name the crossing at 12:00.0")
    expect offered(desk).is_empty()
    for answer in ["Cancel", "Discard it"] {
      expect waiting(starter, race) == ["12:00.0"]
      desk.click("Discard this crossing")
      expect desk.is_visible("Discard the crossing at 12:00.0?")
      desk.click(answer)
    }

    desk.click("Done")
    expect desk.is_visible("Every boat is accounted for")
    desk.click("See the results")
    expect desk.is_visible("Bo wins") and desk.is_visible("2.0 s ahead of the next boat")
  })
}

test "nothing that another starter does changes which crossing a tap would name" {
  play(() => {
    Fleet { race, starter, .. } = bunch()
    desk = desk_with(starter, race, ["24:40", "24:45"])
    desk.click("Name the crossing at 24:40.0")
    _ = record_crossing(starter, race, "24:30")
    expect becomes_true(2s, () => readings_shown(desk).size == 3)
    expect desk.is_visible("Who crossed at 24:40.0?")

    if each(true, false) {
      give_crossing(starter, race, "24:40", "Ann")
    } else {
      discard_crossing(starter, race, "24:40")
    }

    expect becomes_true(2s, () => desk.is_visible("24:40.0 was just named or discarded"))
    expect offered(desk).is_empty()
    desk.click("Name the crossing at 24:45.0")
    desk.click("Give 24:45.0 to Bo")
    expect waiting(starter, race) == ["24:30.0"]
  })
}

test "a starter whose screen is behind is told why, and names nothing else" {
  play(() => {
    Fleet { race, starter, .. } = bunch()
    desk = desk_with(starter, race, ["24:40", "24:45"])
    desk.click("Name the crossing at 24:40.0")
    desk.set_network(:offline)
    (time, name, reason, left) = each(
      ("24:40", "Ann", "That crossing was already given to Ann.", "24:45.0"),
      ("24:45", "Bo", "That boat already has a result.", "24:40.0"),
    )
    give_crossing(starter, race, time, name)
    desk.click("Give 24:40.0 to Bo")
    desk.set_network(:ok)
    expect becomes_true(10s, () => desk.screen().contains("24:40.0 for Bo: {reason}"))
    expect waiting(starter, race) == [Text(left)] and finishers(starter, race).size == 1
  })
}

test "a discard that's confirmed after another starter has named the crossing changes nothing" {
  play(() => {
    Fleet { race, starter, .. } = bunch()
    desk = desk_with(starter, race, ["24:40", "24:45"])
    desk.click("Name the crossing at 24:40.0")
    desk.click("Discard this crossing")
    give_crossing(starter, race, "24:40", "Ann")
    wait(2s)
    desk.click("Discard it")
    expect desk.screen().contains("That crossing was already given to Ann.")
    expect waiting(starter, race) == ["24:45.0"]
      and finishers(starter, race) == ["1 Ann 24:40.0 17:40"]
  })
}

test "on a slow connection, naming still takes one tap a boat" {
  play(() => {
    Fleet { race, starter, .. } = bunch()
    desk = desk_with(starter, race, ["24:40", "24:40", "24:45"])
    desk.click(css(".waiting li:first-child button"))
    desk.set_network(each(:late_request(5s), :lost_request(1), :lost_reply(1)))
    desk.click("Give 24:40.0 to Cy")
    expect offered(desk) == ["Bo", "Ann"]
    desk.click("Give 24:40.0 to Ann")
    desk.click("Give 24:45.0 to Bo")
    wait(25s)
    expect finishers(starter, race)
      == ["1 Cy 24:40.0 19:40", "1 Ann 24:40.0 17:40", "3 Bo 24:45.0 24:45"]
    expect desk.count(css(".toast")) == 0
  })
}

test "one starter can name each crossing as another records it" {
  play(() => {
    Fleet { race, starter, .. } = bunch()
    desk = desk_with(starter, race, ["24:40"])
    desk.click("Name the crossing at 24:40.0")
    desk.click("Give 24:40.0 to Ann")
    _ = record_crossing(starter, race, "24:45")
    expect becomes_true(2s, () => desk.is_visible("Who crossed at 24:45.0?"))
    expect offered(desk) == ["Bo", "Cy"]
  })
}

// ## Putting it right

test "after the race, the starter swaps two finishes and then takes the name off one" {
  play(() => {
    Fleet { race, starter, .. } = named_bunch()
    desk = desk_with(starter, race, [])
    desk.click("More for Ann")
    desk.click("Swap with another boat")
    expect desk.is_visible("Swap Ann's 24:40.0 with")
    expect desk.texts(css("dialog li small")) == ["24:40.6", "24:43.2"]
    desk.click("Swap with Bo")
    expect desk.texts(css(".verdict .badge")) == ["1st", "3rd", "2nd"]
    expect desk.value("Ann's finish") == "24:40.6" and desk.value("Bo's finish") == "24:40.0"

    wait(1s)
    desk.click("More for Bo")
    desk.click("Take the name off")
    expect readings_shown(desk) == ["24:40.0"] and desk.value("Bo's finish") == ""
    expect desk.texts(css(".verdict .badge")) == ["3rd", "2nd"]
  })
}

test "a swap that's refused says why, and keeps both finishes" {
  play(() => {
    Fleet { race, starter, .. } = bunch()
    enter_finish(starter, race, "Bo", "7:00.9")
    enter_finish(starter, race, "Ann", "7:01")
    desk = desk_with(starter, race, [])
    desk.click("More for Bo")
    desk.click("Swap with another boat")
    desk.click("Swap with Ann")
    expect desk.screen().contains("Ann left at 7:00, so can't have finished at 7:00.9.")
    expect finishers(starter, race) == ["1 Bo 7:00.9 7:01", "2 Ann 7:01.0 0:01"]
  })
}

test "nothing is put right if a finish has changed since the starter looked, heard of or not" {
  set_time_limit(2m)
  (is_swap, corrected) = each((true, "Ann"), (true, "Bo"), (false, "Ann"))
  is_heard = each(true, false)
  play(() => {
    Fleet { race, starter, .. } = named_bunch()
    desk = desk_with(starter, race, [])
    desk.click("More for Ann")
    if is_swap { desk.click("Swap with another boat") }
    if not is_heard { desk.set_network(:offline) }
    enter_finish(starter, race, corrected, "24:39")
    expected = finishers(starter, race)
    wait(2s)
    desk.click(if is_swap { "Swap with Bo" } else { "Take the name off" })
    desk.set_network(:ok)
    wait(5s)
    expect finishers(starter, race) == expected and waiting(starter, race).is_empty()
    expect desk.has_text(css("#notices"), "changed")
  })
}
