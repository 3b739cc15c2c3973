import tasks
import test_tabs { css }
import server/scenarios { wait }
import ./entries
import ./estimates
import ./main { play }
import ./races
import ./helpers/fleets { Fleet, published_fleet, rematch, three_races }
import ./helpers/readouts { line_of, starts }
import ./helpers/steps {
  approve_time, call_off_race, course_time, details, enter_finish, entrant, mark_boat, publish_list,
  scheduled,
}
import ./helpers/users { id_of, signed_in }

with scenarios

test "an estimate stands for two races, and then the middle of three times takes over" {
  play(() => {
    fleet = published_fleet()
    enter_finish(fleet.starter, fleet.race, "Ann", "27:00")
    enter_finish(fleet.starter, rematch(fleet, 7), "Ann", "24:00")
    third = rematch(fleet, 8)
    expect starts(fleet.ann, third) == ["Bo 0", "Ann 420"]
    enter_finish(fleet.starter, third, "Ann", "24:30")
    expect starts(fleet.ann, rematch(fleet, 9)) == ["Bo 0", "Ann 450"]
  })
}

test "the last three go by the races' dates, whenever their finishes were entered" {
  play(() => {
    fleet = published_fleet()
    _ = three_races(fleet)
    (earliest, latest) = (rematch(fleet, 2), rematch(fleet, 9))
    enter_finish(fleet.starter, latest, "Ann", "23:30")
    enter_finish(fleet.starter, earliest, "Ann", "40:00")
    expect line_of(fleet.ann, rematch(fleet, 10), "Ann").basis == :times(960, 1_050, 1_020)
  })
}

test "of two races at the same time, the one that was scheduled later is the newer" {
  play(() => {
    fleet = published_fleet()
    _ = three_races(fleet)
    (first, second) = (rematch(fleet, 9), rematch(fleet, 9))
    enter_finish(fleet.starter, second, "Ann", "23:30")
    enter_finish(fleet.starter, first, "Ann", "24:10")
    expect line_of(fleet.ann, rematch(fleet, 10), "Ann").basis == :times(960, 1_000, 1_050)
  })
}

test "a time in another craft isn't counted, and nor is a race that wasn't finished" {
  play(() => {
    fleet = published_fleet()
    _ = three_races(fleet)
    mark_boat(fleet.starter, rematch(fleet, 9), "Ann", :did_not_finish)
    by_board = scheduled(fleet.starter, "Boards", 10)
    approve_time(fleet.starter, id_of(fleet.ann), "28:00", :paddleboard)
    fleet.ann.send(Server.entries.sign_up(by_board, :paddleboard, none))
    publish_list(fleet.starter, by_board)
    expect line_of(fleet.ann, by_board, "Ann").expected == 1_680
    enter_finish(fleet.starter, by_board, "Ann", "29:00")
    expect line_of(fleet.ann, rematch(fleet, 11), "Ann").basis == :times(1_050, 1_020, 1_200)
  })
}

test "correcting an old time leaves a published list alone, and changes the next one" {
  play(() => {
    fleet = published_fleet()
    ids = three_races(fleet)
    published = rematch(fleet, 9)
    enter_finish(fleet.starter, ids[2], "Ann", "26:00")
    expect starts(fleet.ann, published) == ["Bo 0", "Ann 450"]
    expect starts(fleet.ann, rematch(fleet, 10)) == ["Bo 0", "Ann 360"]
  })
}

test "after three times there's no estimate to suggest or approve" {
  play(() => {
    fleet = published_fleet()
    fleet.ann.send(Server.estimates.suggest(:kayak, course_time("30")))
    _ = three_races(fleet)
    expect fleet.starter.send(Server.estimates.waiting()).is_empty()
    expect fleet.ann.send(Server.estimates.suggest(:kayak, course_time("31"))) fails e
      and e.message.contains("three times")
    expect approve_time(fleet.starter, id_of(fleet.ann), "30") fails e
      and e.message.contains("three times")
  })
}

test "a resident can't enter a finish, or be rid of their own" {
  play(() => {
    Fleet { race, starter, ann, bo, .. } = published_fleet()
    expect enter_finish(ann, race, "Ann", "20:00") fails e
      and e.message == "Only the starter can enter a finish."
    enter_finish(starter, race, "Ann", "20:00")
    expect mark_boat(ann, race, "Ann", none) fails e and e.kind is :forbidden
    for resident in [copy ann, copy bo] {
      expect resident.send(Server.entries.withdraw(race, id_of(resident))) fails e
        and e.message.starts_with("The race has begun")
      expect resident.send(Server.entries.rejoin(race, id_of(resident))) fails e
        and e.message.starts_with("The race has begun")
    }
  })
}

test "a boat that withdrew and then raced can still be given its finish" {
  play(() => {
    Fleet { race, starter, ann, .. } = published_fleet()
    ann.send(Server.entries.withdraw(race, id_of(ann)))
    enter_finish(starter, race, "Ann", "22:00")
    expect line_of(ann, race, "Ann").outcome == :finished(13_200)
  })
}

test "a finish needs a published start, and comes after it" {
  play(() => {
    Fleet { race, starter, ann, .. } = published_fleet()
    expect enter_finish(starter, race, "Ann", "7:00") fails e
      and e.message.starts_with("This boat left at 7:00")
    finish = Edit.of(none, FinishTime.read("20:00"))
    expect starter.send(Server.finishes.enter(race, id_of(starter), finish)) fails e
      and e.message == "That boat isn't on the start list."
    expect starter.send(Server.finishes.enter(scheduled(starter), id_of(ann), finish)) fails e
      and e.message == "The start list isn't published yet."
  })
}

test "a race with a result can't be called off, but its date can be put right" {
  play(() => {
    Fleet { race, starter, .. } = published_fleet()
    was = details("Spring Pursuit", 6)
    backdating = Server.races.change(race, Edit.of(was, state.Details {
      ..was,
      starts_at: was.starts_at - 240h,
    }))

    expect starter.send(backdating) fails e and e.message == "That time has already passed."
    enter_finish(starter, race, "Ann", "24:00")
    _ = starter.send(backdating)
    expect call_off_race(starter, race) fails e and e.message.starts_with("This race has results")
  })
}

test "when several finishes for one boat come at once, one is saved and the rest are refused" {
  play(() => {
    simulate(only: [], () => {
      Fleet { race, starter, ann, .. } = published_fleet()
      ann_id = id_of(ann)
      replies = tasks.map_index(3, i => {
        starter.post_call(
          Server.finishes.enter(race, ann_id, Edit.of(none, FinishTime.read("24:0{i}")))
        )
      })

      expect replies.count(it => it.status() == 200) == 1
      saved = replies.find_where(it => it.status() == 200) else never
      expect line_of(ann, race, "Ann").outcome?.finish() == 14_400 + 10 * saved
    })
  })
}

test "when a withdrawal and a finish for one boat come at once, just one of them is saved" {
  play(() => {
    starter = signed_in("admin")
    race = scheduled(starter)
    ann = entrant(starter, race, "Ann", "0:20")
    ann_id = id_of(ann)
    publish_list(starter, race)
    simulate(only: [], () => {
      replies = tasks.map_index(2, i => if i == 0 {
        ann.post_call(Server.entries.withdraw(race, ann_id))
      } else {
        starter.post_call(Server.finishes.mark(race, ann_id, Seen.of(none), :finished(190)))
      })

      (is_withdrawn, is_finished) = (replies[0].status() == 200, replies[1].status() == 200)
      expect is_withdrawn != is_finished
      expect line_of(ann, race, "Ann").outcome
        == if is_withdrawn { Outcome.withdrawn } else { :finished(190) }
    })
  })
}

// ## Through the page

test "the starter types in the finishes, is told of a slip, and corrects one" with test_tabs {
  play(() => {
    Fleet { race, starter, .. } = published_fleet()
    desk = starter.open_tab("/races/{race}")
    desk.click("Starter's desk")
    expect desk.is_visible("3 boats to finish")
    desk.type("Ann's finish", "2:45")
    desk.click("Save Ann's finish")
    expect desk.is_visible("This boat left at 7:00, so its finish has to be later than that.")
    for (name, finish) in [("Ann", "24:50"), ("Bo", "25:03.5")] {
      desk.type("{name}'s finish", finish)
      desk.press_in("{name}'s finish", "enter")
    }

    desk.click("More for Cy")
    desk.click("Started but didn't finish")
    expect desk.texts(css(".verdict .badge")) == ["2nd", "Didn't finish", "1st"]
    desk.click("See the results")
    expect desk.is_visible("Ann wins")

    desk.click("Correct a finish")
    expect desk.value("Ann's finish") == "24:50.0"
    desk.type("Ann's finish", "25:50")
    desk.click("Save Ann's finish")
    desk.click("More for Cy")
    desk.click("Still racing")
    expect desk.texts(css(".verdict .badge")) == ["1st", "2nd"]
      and desk.is_visible("1 boat to finish")
    desk.type("Bo's finish", "")
    desk.click("Save Bo's finish")
    expect line_of(starter, race, "Bo").outcome is none
  })
}

test "a finish that's being typed doesn't overwrite another starter's unasked" with test_tabs {
  play(() => {
    Fleet { race, starter, .. } = published_fleet()
    desk = starter.open_tab("/races/{race}/desk")
    desk.type("Ann's finish", "24:50")
    enter_finish(starter, race, "Ann", "24:41")
    wait(2s)
    desk.click("Save Ann's finish")
    expect desk.has_text(css("body"), "while you were editing")
    expect line_of(starter, race, "Ann").outcome == :finished(14_810)
  })
}

test "a start list says what each start was worked out from" with test_tabs {
  play(() => {
    fleet = published_fleet()
    _ = three_races(fleet)
    tab = fleet.bo.open_tab("/races/{rematch(fleet, 9)}")
    expect tab.texts(css(".basis")) == ["Estimate", "Middle of 17:30, 17:00, 20:00"]
  })
}

test "the starter is asked before a finish is thrown away" with test_tabs {
  play(() => {
    Fleet { race, starter, .. } = published_fleet()
    enter_finish(starter, race, "Ann", "24:41")
    desk = starter.open_tab("/races/{race}/desk")
    for answer in ["Cancel", "Remove it"] {
      desk.click("More for Ann")
      desk.click("Didn't start")
      expect desk.is_visible("Remove Ann's finish at 24:41.0?")
      desk.click(answer)
    }

    expect line_of(starter, race, "Ann").outcome == :withdrawn and desk.value("Ann's finish") == ""
  })
}

test "a resident who finds the starter's desk has nothing to press" with test_tabs {
  play(() => {
    Fleet { race, ann, .. } = published_fleet()
    tab = ann.open_tab("/races/{race}/desk")
    expect tab.is_visible("Only the starter can enter finishes.") and tab.count(css("form")) == 0
  })
}
