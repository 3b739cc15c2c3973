import test_tabs { css, open_tab }
import server/scenarios { anonymous, kill, start, wait }
import ./entries
import ./main { play }
import ./sheets
import ./helpers/clocks { wait_until }
import ./helpers/fleets { Pair, published_fleet, published_pair, three_races }
import ./helpers/steps { call_off_race, course_time, details, enter_finish, scheduled }
import ./helpers/users { id_of, join_by_form, joined, signed_in }

with scenarios

test "a race is scheduled once, even if the call is sent again after a crash" {
  play(() => {
    starter = signed_in("admin")
    same_call = starter.with_header("idempotency-key", "k1")
    _ = scheduled(same_call)
    kill()
    start([])
    _ = scheduled(same_call)
    expect starter.send(Server.races.list()).size == 1
  })
}

test "a resident can't schedule, change or call off a race, and a visitor can't see one" {
  play(() => {
    (id, ann) = (scheduled(signed_in("admin")), joined("Ann"))
    expect scheduled(ann) fails e and e.message == "Only the starter can schedule a race."
    renaming = Edit.of(details("Spring Pursuit", 6), details("Ann's race", 6))
    expect ann.send(Server.races.change(id, renaming)) fails e and e.kind is :forbidden
    expect call_off_race(ann, id) fails e and e.kind is :forbidden
    expect ann.send(Server.races.put_back_on(id)) fails e and e.kind is :forbidden
    expect anonymous().send(Server.races.list()) fails e and e.kind is :signed_out
    expect anonymous().send(Server.sheets.one(id)) fails e and e.kind is :signed_out
  })
}

test "the starter schedules a race, but not in the past" with test_tabs {
  play(() => {
    tab = signed_in("admin").open_tab("/")
    tab.click("Schedule a race")
    tab.type("Name", "Full Moon Pursuit")
    tab.type("First boat leaves", "2027-02-27T18:30")
    tab.click("Open sign-ups")
    expect tab.is_visible("That time has already passed.")
    tab.type("First boat leaves", "2027-03-06T18:30")
    tab.click("Open sign-ups")
    expect tab.texts(css("h1")) == ["Full Moon Pursuit"]
    expect tab.has_text(css("hgroup"), "Sat, Mar 6, 2027 · 6:30")
  })
}

test "the starter edits a race, calls it off and puts it back on" with test_tabs {
  play(() => {
    starter = signed_in("admin")
    tab = starter.open_tab("/races/{scheduled(starter)}")
    tab.click("Manage this race")
    tab.click("Edit details")
    tab.type("Notes for paddlers", "Meet at Gate 6.")
    tab.click("Save changes")
    expect tab.is_visible("Meet at Gate 6.")

    tab.click("Manage this race")
    tab.click("Call off the race")
    tab.click("Call it off")
    expect tab.is_visible("This race has been called off.")
    tab.click("Manage this race")
    tab.click("Put it back on")
    expect not tab.is_visible("This race has been called off.")
  })
}

test "a newcomer sees the races but can't schedule one, and a sign-out clears every tab"
    with test_tabs {
  play(() => {
    _ = scheduled(signed_in("admin"))
    tab = open_tab("/")
    join_by_form(tab, "ann")
    expect tab.is_visible("Spring Pursuit") and not tab.is_visible("Schedule a race")
    open_tab("/").click("Sign out")
    expect tab.is_visible("Sign in") and not tab.is_visible("Spring Pursuit")
  })
}

test "the first screen leads with the soonest race that's on, and my part in each" with test_tabs {
  play(() => {
    fleet = published_fleet()
    (starter, ann) = (copy fleet.starter, copy fleet.ann)
    ann.send(Server.entries.sign_up(scheduled(starter, "Equinox", 20), :kayak, none))
    call_off_race(starter, scheduled(starter, "Stormy", 3))
    fleet.cy.send(Server.entries.withdraw(fleet.race, id_of(fleet.cy)))
    tab = ann.open_tab("/")
    expect tab.texts(css(".harbor h2, .my-part")) == ["Spring Pursuit", "You leave at 7:00"]
    expect tab.texts(css(".eyebrow")).join("").lower_ascii() == "start list out · 2 boats"
    expect tab.texts(css(".later a")) == ["Stormy", "Equinox"]
    expect tab.texts(css(".later .badge")) == ["Called off", "You're in", "Sign-ups open"]
    expect fleet.cy.open_tab("/").is_visible("You've withdrawn")
  })
}

test "past races show their winners, and one that was never finished says so" with test_tabs {
  play(() => {
    fleet = published_fleet()
    ids = three_races(fleet)
    enter_finish(fleet.starter, ids[1], "Bo", "24:12.5")
    enter_finish(fleet.starter, ids[2], "Bo", "23:00")
    wait(144h)
    tab = signed_in("Ann").open_tab("/")
    expect tab.is_visible("No race is coming up yet")
    expect tab.texts(css(".past .row-link")) == ["March 8", "March 7", "Spring Pursuit"]
    expect tab.texts(css(".result")) == ["Bo", "Ann", "Finishes still to be entered"]
    expect tab.texts(css(".boats")) == ["2", "2", "3"]
    expect tab.texts(css(".spread")) == ["1:30.0", "12.5 s", "–"]
  })
}

test "a race that's never run leads the calendar for twelve hours, and is then past"
    with test_tabs {
  play(() => {
    Pair { due, ann, .. } = published_pair()
    wait_until(due + 12h - 1m)
    before = ann.open_tab("/")
    expect before.texts(css(".harbor h2")) == ["Spring Pursuit"]
      and not before.is_visible("Past races")

    wait_until(due + 12h + 1m)
    after = ann.open_tab("/")
    expect after.is_visible("No race is coming up yet") and after.is_visible("Past races")
    expect after.texts(css(".past :is(.row-link, .result)")) == ["Spring Pursuit", "No results"]
  })
}

test "a slip in the year doesn't break anyone's screen" with test_tabs {
  play(() => {
    starter = signed_in("admin")
    starts_at = details("Someday", 6).starts_at + 24h * 365 * 18_250
    id = starter.send(Server.races.schedule(Details { name: "Someday", starts_at, notes: "" }))
    expect starter.open_tab("/").is_visible("Someday")
    expect starter.open_tab("/races/{id}").is_visible("Manage this race")
  })
}

test "a race that's under way comes first, and a boat counts before its estimate is approved"
    with test_tabs {
  play(() => {
    fleet = published_fleet()
    sooner = scheduled(fleet.starter, "Sooner", 3)
    fleet.ann.send(Server.entries.sign_up(sooner, :rowboat, course_time("30")))
    expect fleet.bo.open_tab("/").texts(css(".eyebrow")).join("").ends_with("· 1 boat")
    enter_finish(fleet.starter, fleet.race, "Ann", "25:00")
    expect fleet.bo.open_tab("/").texts(css(".harbor h2")) == ["Spring Pursuit"]
  })
}

test "the first screen doesn't invite sign-ups for a race that's overdue" with test_tabs {
  play(() => {
    _ = scheduled(signed_in("admin"), day: 1)
    wait(2h)
    tab = joined("Ann").open_tab("/")
    expect tab.is_visible("Spring Pursuit") and not tab.is_visible("Sign up")
  })
}

test "every screen says that sign-ups are open just when the server takes one" with test_tabs {
  delay = each(55m, 65m)
  play(() => {
    (starter, ann) = (signed_in("admin"), joined("Ann"))
    (race, _) = (scheduled(starter, "First", 1), scheduled(starter, "Second", 1))
    wait(delay)
    (home, own) = (ann.open_tab("/"), ann.open_tab("/races/{race}"))
    labels = home.texts(css(".eyebrow, .later .badge")) + own.texts(css("hgroup .badge"))
    offers = [home.is_visible("Sign up"), own.is_visible("Sign me up")]
    is_open = ann.post_call(Server.entries.sign_up(race, :kayak, course_time("18"))).status() == 200
    expect is_open == (delay < 1h) and offers == [is_open, is_open]
    expect labels.map(it => it.lower_ascii().starts_with("sign-ups open"))
      == [is_open, is_open, is_open]
  })
}
