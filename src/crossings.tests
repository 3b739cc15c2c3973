import tasks
import server/scenarios { TestClient, anonymous, kill, start }
import ../share/timing { Seconds, clock }
import ./entries
import ./finishes
import ./main { play }
import ./paddlers
import ./progress { Stage }
import ./race_clock
import ./races
import ./sheets
import ./helpers/fleets { Fleet, bunch, named_bunch }
import ./helpers/readouts { finishers, line_of, starts, waiting }
import ./helpers/steps {
  call_off_race, discard_crossing, enter_finish, give_crossing, mark_boat, press_at, press_id,
  publish_list, reading, record_crossing, scheduled, started, swap_finishes, unname_finish,
}
import ./helpers/users { id_of, invited }

with scenarios

fn stage(reader: TestClient, race_id: Str) -> Stage {
  reader.send(Server.sheets.one(race_id)).stage
}

fn times_of(paddler: TestClient) -> List<Seconds> {
  paddler.send(Server.paddlers.my_standings()).flat_map(it => it.recent)
}

// ## Recording

test "a crossing is refused before 0:01, and in a race that's unpublished or called off" {
  play(() => {
    Fleet { race, starter, .. } = bunch()
    zero = started(starter, race)
    too_soon = "A crossing can't be before 0:01."
    expect record_crossing(starter, race, "0:00.9") fails e and e.message == too_soon
    early = Server.crossings.press(press_id(1), race, zero, reading("0:00.9"))
    expect starter.send(early) fails e and e.message == too_soon
    expect record_crossing(starter, scheduled(starter), "24:40") fails e
      and e.message == "The start list isn't published yet."

    call_off_race(starter, race)
    called_off = "This race has been called off."
    expect record_crossing(starter, race, "24:40") fails e and e.message == called_off
    late = Server.crossings.press(press_id(2), race, zero, reading("24:40"))
    expect starter.send(late) fails e and e.message == called_off

    starter.send(Server.races.put_back_on(race))
    expect starter.send(late) fails e and e.message == "The clock has been reset meanwhile."
    _ = record_crossing(starter, race, "0:01")
  })
}

test "while a crossing waits, the clock isn't reset and the race isn't called off" {
  play(() => {
    Fleet { race, starter, .. } = bunch()
    zero = started(starter, race)
    starter.send(Server.crossings.press(press_id(1), race, zero, reading("7:00.9")))
    expect starter.send(Server.race_clock.reset(race, zero)) fails e
      and e.message.starts_with("This race has results")
    expect call_off_race(starter, race) fails e and e.message.starts_with("This race has results")
  })
}

test "a typed crossing begins a race that has no clock and isn't due, even after a restart" {
  play(() => {
    Fleet { race, starter, ann, .. } = bunch()
    _ = record_crossing(starter, race, "24:40")
    kill()
    start([])
    expect ann.send(Server.entries.withdraw(race, id_of(ann))) fails e
      and e.message.starts_with("The race has begun")
    expect started(starter, race) fails e and e.message == "This race has already begun."
  })
}

test "a crossing that's saved late reopens a race that was over, and takes away its win" {
  play(() => {
    fleet = bunch()
    Fleet { race, starter, ann, .. } = copy fleet
    zero = started(starter, race)
    for (name, time) in [("Ann", "24:40"), ("Bo", "24:41"), ("Cy", "24:42")] {
      enter_finish(starter, race, name, time)
    }

    expect stage(ann, race) is :finished and ann.send(Server.races.list())[0].winners == ["Ann"]
    starter.send(Server.crossings.press(press_id(1), race, zero, reading(each("24:39", "24:50"))))
    expect stage(ann, race) is :racing and ann.send(Server.races.list())[0].winners.is_empty()
    expect ann.send(Server.paddlers.everyone()).all(it => it.wins == 0)
  })
}

test "a press that's sent again counts once, whatever has become of it" {
  play(() => {
    Fleet { race, starter, .. } = bunch()
    zero = started(starter, race)
    first = Server.crossings.press(press_id(1), race, zero, reading("24:40"))
    for _ in 0..2 { starter.send(first) }
    expect waiting(starter, race) == ["24:40.0"]
    other = Server.crossings.press(press_id(1), race, zero, reading("24:41"))
    expect starter.send(other) fails e and e.message == "That press was saved with another reading."

    if each(true, false) {
      give_crossing(starter, race, "24:40", "Ann")
    } else {
      discard_crossing(starter, race, "24:40")
      starter.send(Server.race_clock.reset(race, zero))
    }

    kill()
    start([])
    starter.send(first)
    expect waiting(starter, race).is_empty()
  })
}

// ## Naming

test "a crossing is nobody's time until it's named, and then counts like any other finish" {
  play(() => {
    Fleet { race, starter, ann, bo, cy } = bunch()
    press_at(starter, race, ["24:40.0", "24:40.6", "24:43.2"])
    expect [copy ann, copy bo, copy cy].all(it => times_of(it).is_empty())

    give_crossing(starter, race, "24:40.6", "Bo")
    expect finishers(starter, race) == ["2 Bo 24:40.6 24:41"] and times_of(bo) == [1_481]
    expect waiting(starter, race) == ["24:40.0", "24:43.2"]

    give_crossing(starter, race, "24:40.0", "Ann")
    give_crossing(starter, race, "24:43.2", "Cy")
    expect finishers(starter, race)
      == ["1 Ann 24:40.0 17:40", "2 Bo 24:40.6 24:41", "3 Cy 24:43.2 19:43"]
    results = ann.send(Server.sheets.one(race)).results
    expect stage(ann, race) is :finished and results.winners == ["Ann"] and results.margin == 6
  })
}

test "a stray crossing fits no boat that has an outcome, and holds up the win until it's discarded" {
  play(() => {
    Fleet { race, starter, ann, bo, .. } = bunch()
    zero = started(starter, race)
    stray = record_crossing(starter, race, "12:00")
    starter.send(Server.race_clock.tap(id_of(bo), race, zero, reading("24:50")))
    starter.send(Server.race_clock.tap(id_of(ann), race, zero, reading("24:52")))
    mark_boat(starter, race, "Cy", each(:did_not_finish, :withdrawn))
    expect finishers(starter, race) == ["2 Bo 24:50.0 24:50", "3 Ann 24:52.0 17:52"]
    expect stage(ann, race) is :racing and ann.send(Server.races.list())[0].winners.is_empty()
    for name in ["Ann", "Bo", "Cy"] {
      expect give_crossing(starter, race, "12:00", name) fails e
        and e.message == "That boat already has a result."
    }

    discard_crossing(starter, race, "12:00")
    expect ann.send(Server.races.list())[0].winners == ["Bo"]
    expect ann.send(Server.sheets.one(race)).results.margin == 20
    expect starter.send(Server.crossings.discard(stray, race)) fails e
      and e.message == "That crossing was already discarded."
  })
}

test "a crossing only goes to a boat in its own race that left at least a second earlier" {
  play(() => {
    Fleet { race, starter, bo, .. } = bunch()
    id = record_crossing(starter, race, "7:00.9")
    expect give_crossing(starter, race, "7:00.9", "Ann") fails e
      and e.message == "This boat left at 7:00, so its finish has to be later than that."
    expect starter.send(Server.crossings.give(id, race, id_of(starter))) fails e
      and e.message == "That boat isn't on the start list."
    other_race = scheduled(starter)
    bo.send(Server.entries.sign_up(other_race, :kayak, none))
    publish_list(starter, other_race)
    expect starter.send(Server.crossings.give(id, other_race, id_of(bo))) fails e
      and e.message == "There's no such crossing."

    give_crossing(starter, race, "7:00.9", "Bo")
    _ = record_crossing(starter, race, "7:01.0")
    give_crossing(starter, race, "7:01.0", "Ann")
    expect finishers(starter, race) == ["1 Bo 7:00.9 7:01", "2 Ann 7:01.0 0:01"]
  })
}

test "of two starters who use the same crossing or boat at once, one succeeds and one is told why" {
  play(() => {
    Fleet { race, starter, ann, bo, cy } = bunch()
    starters = [copy starter, invited("sam", :starter).0]
    (rivals, cy_id) = ([id_of(ann), id_of(bo)], id_of(cy))
    press_at(starter, race, ["24:40.0", "24:40.0", "24:45.0"])
    ids = ann.send(Server.sheets.one(race)).results.unnamed.map(it => copy it.id)
    simulate(only: [], () => {
      same_crossing = tasks.map_index(
        2,
        i => starters[i].post_call(Server.crossings.give(ids[0], race, rivals[i])),
      )
      won = same_crossing.find_where(it => it.status() == 200) else panic("both were refused")
      name = ["Ann", "Bo"][won]
      expect same_crossing[1 - won].body.contains("That crossing was already given to {name}.")
      expect finishers(starter, race) == [Text(["1 Ann 24:40.0 17:40", "1 Bo 24:40.0 24:40"][won])]
      expect waiting(starter, race) == ["24:40.0", "24:45.0"]

      same_boat = tasks.map_index(
        2,
        i => starters[i].post_call(Server.crossings.give(ids[1 + i], race, cy_id)),
      )
      first = same_boat.find_where(it => it.status() == 200) else panic("both were refused")
      expect same_boat[1 - first].body.contains("That boat already has a result.")
      expect line_of(cy, race, "Cy").outcome?.finish() == [14_800, 14_850][first]
      expect waiting(starter, race) == [Text(["24:45.0", "24:40.0"][first])]
    })
  })
}

// ## Putting it right

fn wins(reader: TestClient) -> List<Text> {
  reader.send(Server.paddlers.everyone()).filter(it => it.wins > 0).map(it => copy it.name)
}

test "a swap changes the winner, taking a name off leaves none, and no published start moves" {
  play(() => {
    Fleet { race, starter, ann, bo, .. } = named_bunch()
    later = scheduled(starter, "Later", 7)
    for paddler in [copy ann, copy bo] { paddler.send(Server.entries.sign_up(later, :kayak, none)) }
    publish_list(starter, later)

    swap_finishes(starter, race, "Ann", "Bo")
    expect finishers(starter, race)
      == ["1 Bo 24:40.0 24:40", "2 Ann 24:40.6 17:41", "3 Cy 24:43.2 19:43"]
    expect wins(ann) == ["Bo"] and waiting(starter, race).is_empty()

    unname_finish(starter, race, "Bo")
    expect finishers(starter, race) == ["2 Ann 24:40.6 17:41", "3 Cy 24:43.2 19:43"]
    expect waiting(starter, race) == ["24:40.0"] and line_of(bo, race, "Bo").outcome is none
    expect times_of(bo).is_empty() and wins(ann).is_empty()
    expect ann.send(Server.paddlers.profile(id_of(ann))).outings.map(it => it.place) == [2]
    expect starts(ann, later) == ["Bo 0", "Ann 420"]
  })
}

test "the name comes off a finish however it was entered, but removing one makes no crossing" {
  play(() => {
    Fleet { race, starter, ann, .. } = bunch()
    press_at(starter, race, ["24:42"])
    zero = ann.send(Server.sheets.one(race)).clock_zero else never
    starter.send(Server.race_clock.tap(id_of(ann), race, zero, reading("24:40")))
    enter_finish(starter, race, "Bo", "24:41")
    give_crossing(starter, race, "24:42", "Cy")
    enter_finish(starter, race, "Cy", "24:43")
    expect waiting(starter, race).is_empty()
    for name in ["Ann", "Bo", "Cy"] { unname_finish(starter, race, name) }
    expect waiting(starter, race) == ["24:40.0", "24:41.0", "24:43.0"]
      and finishers(starter, race).is_empty()

    give_crossing(starter, race, "24:40", "Cy")
    mark_boat(starter, race, "Cy", :did_not_finish)
    expect unname_finish(starter, race, "Cy") fails e and e.message == "That boat has no finish."
    expect waiting(starter, race) == ["24:41.0", "24:43.0"]
  })
}

test "a swap that would finish a boat within a second of its start changes neither" {
  play(() => {
    Fleet { race, starter, .. } = bunch()
    press_at(starter, race, ["7:00.9", "7:01.0"])
    give_crossing(starter, race, "7:00.9", "Bo")
    give_crossing(starter, race, "7:01.0", "Ann")
    for (first, second, reason) in [
      ("Ann", "Bo", "Ann left at 7:00, so can't have finished at 7:00.9."),
      ("Bo", "Ann", "Ann left at 7:00, so can't have finished at 7:00.9."),
      ("Cy", "Ann", "Both boats need a finish to swap."),
      ("Bo", "Bo", "Choose another boat to swap with."),
    ] {
      expect swap_finishes(starter, race, first, second) fails e and e.message == reason
      expect finishers(starter, race) == ["1 Bo 7:00.9 7:01", "2 Ann 7:01.0 0:01"]
    }
  })
}

test "of several starters who put the same finish right at once, just one changes anything" {
  play(() => {
    Fleet { race, starter, ann, bo, .. } = named_bunch()
    (ann_id, bo_id) = (id_of(ann), id_of(bo))
    seen: (Outcome?, Outcome?) = (:finished(14_800), :finished(14_806))
    simulate(only: [], () => {
      replies = tasks.map_index(4, i => if i < 2 {
        starter.post_call(Server.finishes.swap(race, ann_id, bo_id, Seen.of(seen)))
      } else {
        starter.post_call(Server.crossings.take_name_off(race, bo_id, Seen.of(seen.1)))
      })

      expect replies.count(it => it.status() == 200) == 1
      if replies[..2].any(it => it.status() == 200) {
        expect waiting(starter, race).is_empty()
          and finishers(starter, race)[0] == "1 Bo 24:40.0 24:40"
      } else {
        expect waiting(starter, race) == ["24:40.6"]
          and finishers(starter, race)[0] == "1 Ann 24:40.0 17:40"
      }
    })
  })
}

test "a resident can't record, name or put right anything, and a visitor sees none of it" {
  play(() => {
    Fleet { race, starter, ann, .. } = bunch()
    id = record_crossing(starter, race, "24:40")
    enter_finish(starter, race, "Bo", "24:41")
    enter_finish(starter, race, "Cy", "24:42")
    kill()
    start([])
    press = Server.crossings.press(press_id(1), race, Clock.now(), reading("24:39"))
    expect ann.send(press) fails e and e.kind is :forbidden
    expect record_crossing(ann, race, "24:39") fails e and e.kind is :forbidden
    expect ann.send(Server.crossings.give(id, race, id_of(ann))) fails e and e.kind is :forbidden
    expect ann.send(Server.crossings.discard(id, race)) fails e and e.kind is :forbidden
    expect unname_finish(ann, race, "Bo") fails e and e.kind is :forbidden
    expect swap_finishes(ann, race, "Bo", "Cy") fails e and e.kind is :forbidden
    expect anonymous().send(Server.sheets.one(race)) fails e and e.kind is :signed_out
    expect waiting(starter, race) == ["24:40.0"]
    expect finishers(starter, race) == ["2 Bo 24:41.0 24:41", "3 Cy 24:42.0 19:42"]
  })
}
