import test_tabs { css }
import server/scenarios { wait }
import ./entries
import ./main { play }
import ./paddlers
import ./people
import ./sheets
import ./helpers/clocks { wait_until }
import ./helpers/fleets { Fleet, Pair, published_fleet, published_pair, signed_up_fleet }
import ./helpers/readouts { estimate, starts }
import ./helpers/steps { approve_time, course_time, enter_finish, started }
import ./helpers/users { id_at, id_of, invite, joined }

with scenarios

test "the starter adds a slow guest, and withdraws two others, before publishing" with test_tabs {
  play(() => {
    Fleet { race, starter, .. } = signed_up_fleet()
    joined("Di").send(Server.entries.sign_up(race, :kayak, course_time("20")))
    tab = starter.open_tab("/races/{race}")
    tab.click("Add a boat")
    tab.click("New guest")
    tab.type("Guest's name", " ann")
    tab.type("Craft", "Paddleboard")
    tab.type("Estimate", "30")
    tab.click("Add this boat")
    expect tab.is_visible("There's already a paddler with that name. Try adding an initial.")
    tab.type("Guest's name", "Gus")
    tab.click("Add this boat")
    for name in ["Cy", "Di"] {
      wait(1s)
      tab.click("Withdraw {name}")
      tab.click("Withdraw them")
    }

    expect starts(starter, race) == ["Gus 0", "Bo 300", "Ann 720"]
    expect not tab.is_visible("Waiting for an approved estimate")
  })
}

test "a late entry is slotted in, and nobody else moves" with test_tabs {
  play(() => {
    Fleet { race, starter, .. } = published_fleet()
    approve_time(starter, id_of(joined("Di")), "23:00")
    tab = starter.open_tab("/races/{race}")
    tab.click("Add a boat")
    tab.type("Paddler", "d")
    expect tab.texts(css("[role=option]")) == ["Admin", "Di"]
    tab.click(css("[role=option]", text: "Di"))
    expect tab.is_visible("Expected to take 23:00.")
    tab.click("Add this boat")
    expect starts(starter, race) == ["Bo 0", "Di 120", "Cy 210", "Ann 420"]
  })
}

test "a late entry that's slower than the slowest boat is refused, and leaves nothing behind" {
  play(() => {
    Fleet { race, starter, .. } = published_fleet()
    expect starter.send(
      Server.walk_ups.add_guest(race, "Gus", :kayak, course_time("25:01"))
    ) fails e and e.message.ends_with("expected in 25:00 or less.")
    starter.send(Server.walk_ups.add_guest(race, "Gus", :kayak, course_time("25:00")))
    expect starts(starter, race) == ["Bo 0", "Gus 0", "Cy 210", "Ann 420"]
  })
}

test "a late entry whose start the clock has reached is refused, and leaves nothing behind" {
  play(() => {
    Pair { race, starter, .. } = published_pair()
    eve = id_of(joined("Eve"))
    wait_until(started(starter, race) + 3m)
    for (time, start) in [("23:00", "2:00"), ("22:00", "3:00")] {
      expect starter.send(Server.walk_ups.add_guest(race, "Dee", :kayak, course_time(time))) fails e
        and e.message.contains("would have been {start}")
    }

    expect not starter.send(Server.paddlers.everyone()).any(it => it.name == "Dee")
    starter.send(Server.walk_ups.add_guest(race, "Dee", :kayak, course_time("21:00")))
    expect starter.send(Server.walk_ups.add(race, eve, :kayak, course_time("23:00"))) fails e
      and e.message.contains("would have been 2:00")
    expect estimate(starter, eve, :kayak).approved is none
    expect starts(starter, race) == ["Bo 0", "Dee 240", "Ann 420"]
  })
}

test "a late entry can leave at zero until the countdown ends" {
  play(() => {
    Pair { race, starter, .. } = published_pair()
    wait_until(started(starter, race) - 100ms)
    starter.send(Server.walk_ups.add_guest(race, "Dee", :kayak, course_time("25:00")))
    expect starts(starter, race) == ["Bo 0", "Dee 0", "Ann 420"]
  })
}

test "with no clock, a late entry is taken however long ago the race was due" {
  play(() => {
    Pair { race, due, starter, .. } = published_pair()
    wait_until(due + 5m)
    starter.send(Server.walk_ups.add_guest(race, "Dee", :kayak, course_time("23:00")))
    expect starts(starter, race) == ["Bo 0", "Dee 120", "Ann 420"]
  })
}

test "nobody gets a second start, a start with no time, or one after the race" {
  play(() => {
    Fleet { race, starter, ann, .. } = published_fleet()
    di = id_of(joined("Di"))
    expect starter.send(Server.walk_ups.add(race, id_of(ann), :rowboat, course_time("20"))) fails e
      and e.message == "They already have a start in this race."
    expect starter.send(Server.walk_ups.add(race, di, :kayak, none)) fails e
      and e.field == "estimate"
    for name in ["Ann", "Bo", "Cy"] { enter_finish(starter, race, name, "25:00") }
    expect starter.send(Server.walk_ups.add(race, di, :kayak, course_time("20"))) fails e
      and e.message == "This race is over."
  })
}

test "a resident can't add a boat, which would approve their own estimate" {
  play(() => {
    (fleet, di) = (published_fleet(), joined("Di"))
    expect di.send(Server.walk_ups.add(fleet.race, id_of(di), :kayak, course_time("24"))) fails e
      and e.kind is :forbidden
    expect di.send(Server.walk_ups.add_guest(fleet.race, "Gus", :kayak, course_time("24"))) fails e
      and e.kind is :forbidden
  })
}

test "an invitee who has raced keeps their name when the invitation is withdrawn" {
  play(() => {
    Fleet { race, starter, .. } = published_fleet()
    invite(starter, "Di", "di@example.com")
    di = id_at(starter, "di@example.com")
    starter.send(Server.walk_ups.add(race, di, :kayak, course_time("23")))
    starter.send(Server.people.withdraw(di))
    expect starts(starter, race).has("Di 120")
  })
}

test "adding a boat from a stale screen doesn't replace an estimate that's been approved since" {
  play(() => {
    Fleet { race, starter, ann, .. } = signed_up_fleet()
    expect starter.send(Server.walk_ups.add(race, id_of(ann), :kayak, course_time("20"))) fails e
      and e.message.starts_with("Ann has just been given")
  })
}

test "adding a neighbor who has just signed up doesn't change the craft that they chose" {
  play(() => {
    Fleet { race, starter, .. } = signed_up_fleet()
    di = joined("Di")
    di.send(Server.entries.sign_up(race, :rowboat, course_time("30")))
    expect starter.send(Server.walk_ups.add(race, id_of(di), :kayak, course_time("30"))) fails e
      and e.message == "They've already signed up for this race."
    expect starter.send(Server.sheets.one(race)).unrated.map(it => it.estimate.craft) == [:rowboat]
  })
}

test "the dialog doesn't offer someone who is signed up and waiting for an estimate"
    with test_tabs {
  play(() => {
    Fleet { race, starter, .. } = signed_up_fleet()
    joined("Di").send(Server.entries.sign_up(race, :rowboat, course_time("30")))
    tab = starter.open_tab("/races/{race}")
    tab.click("Add a boat")
    tab.type("Paddler", "d")
    expect tab.texts(css("[role=option]")) == ["Admin"]
  })
}
