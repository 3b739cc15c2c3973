// Taking a mistaken race off the calendar.
import calls { Edit, Seen }
import tasks
import test_tabs { BrowserTab, css }
import server/scenarios { TestClient, anonymous, becomes_true, kill, start, wait }
import ./entries
import ./estimates
import ./main { play }
import ./paddlers
import ./publishing
import ./races
import ./sheets
import ./walk_ups
import ./helpers/fleets { published_fleet, signed_up_fleet }
import ./helpers/readouts { starts }
import ./helpers/steps {
  approve_time, call_off_race, course_time, details, enter_finish, entrant, publish_list,
  record_crossing, removal_seen, remove_race, scheduled, started,
}
import ./helpers/users { id_of, invited, joined, signed_in }

with scenarios

const was_removed = "This race was removed from the calendar."

const look_again =
  "This race or its boats have just changed, so it wasn't removed. Please look again."

const is_published = "This race can't be removed, because its start list is published. Its starts and any results have to stay."

fn calendar_ids(reader: TestClient) -> List<Text> {
  reader.send(Server.races.list()).map(it => copy it.id)
}

test "a removed race takes no changes, and removing it again does nothing" {
  play(() => {
    (starter, bo) = (signed_in("admin"), joined("Bo"))
    (race, other) = (scheduled(starter), scheduled(starter))
    ann = entrant(starter, race, "Ann", "18:00")
    approve_time(starter, id_of(bo), "20:00")
    lines = Seen.of(starter.send(Server.sheets.one(race)).lines)
    seen = removal_seen(starter, race)
    starter.send(Server.races.remove(race, seen))
    (calendar, everyone) = (ann.send(Server.races.list()), ann.send(Server.paddlers.everyone()))
    expect calendar_ids(ann) == [copy other] and starts(ann, other).is_empty()

    expect bo.send(Server.entries.sign_up(race, :kayak, none)) fails e and e.message == was_removed
    expect ann.send(Server.entries.withdraw(race, id_of(ann))) fails e and e.message == was_removed
    expect starter.send(Server.walk_ups.add(race, id_of(bo), :rowboat, course_time("30"))) fails e
      and e.message == was_removed
    expect starter.send(Server.walk_ups.add_guest(race, "Cy", :rowboat, course_time("25"))) fails e
      and e.message == was_removed
    new_date = Edit.of(details("Spring Pursuit", 6), details("Spring Pursuit", 7))
    expect starter.send(Server.races.change(race, new_date)) fails e and e.message == was_removed
    expect starter.send(Server.publishing.publish(race, lines)) fails e and e.message == was_removed
    expect starter.send(Server.races.call_off(race, Seen.of(none))) fails e
      and e.message == was_removed
    expect starter.send(Server.races.put_back_on(race)) fails e and e.message == was_removed

    // It doesn't matter what the second starter saw.
    starter.send(Server.races.remove(race, seen))
    starter.send(Server.races.remove(race, removal_seen(starter, other)))
    kill()
    start([])
    expect ann.send(Server.races.list()) == calendar
    expect ann.send(Server.paddlers.everyone()) == everyone
    expect ann.send(Server.sheets.one(race)) fails e and e.message == was_removed
  })
}

test "a resident or a visitor can't remove a race, and one that never was isn't called removed" {
  play(() => {
    (starter, ann) = (signed_in("admin"), joined("Ann"))
    race = scheduled(starter)
    seen = removal_seen(starter, race)
    expect ann.send(Server.races.remove(race, seen)) fails e
      and e.message == "Only the starter can remove a race."
    expect anonymous().send(Server.races.remove(race, seen)) fails e and e.kind is :signed_out
    expect starter.send(Server.races.remove("typo", seen)) fails e
      and e.message == "There's no such race."
    expect calendar_ids(ann) == [race]
  })
}

type Meanwhile = renamed | moved | withdrawal | other_craft | other_paddler

test "nothing is removed if the name, the date or the boats have changed" {
  meanwhile = each(Meanwhile.all)
  play(() => {
    fleet = signed_up_fleet()
    (starter, race, ann) = (copy fleet.starter, copy fleet.race, copy fleet.ann)
    (seen, was) = (removal_seen(starter, race), details("Spring Pursuit", 6))
    match meanwhile {
      :renamed => _ = starter.send(Server.races.change(race, Edit.of(was, details("Real", 6))))
      :moved =>
        _ = starter.send(Server.races.change(race, Edit.of(was, details("Spring Pursuit", 7))))
      :withdrawal => ann.send(Server.entries.withdraw(race, id_of(ann)))
      :other_craft => ann.send(Server.entries.sign_up(race, :rowboat, course_time("30")))
      :other_paddler => {
        ann.send(Server.entries.withdraw(race, id_of(ann)))
        _ = entrant(starter, race, "Di", "18:00")
      }
    }

    sheet = ann.send(Server.sheets.one(race))
    expect starter.send(Server.races.remove(race, seen)) fails e and e.message == look_again
    expect ann.send(Server.sheets.one(race)) == sheet
    remove_race(starter, race)
    expect calendar_ids(ann).is_empty()
  })
}

test "new notes and an approved estimate don't hold up a removal" {
  play(() => {
    (starter, ann) = (signed_in("admin"), joined("Ann"))
    race = scheduled(starter)
    ann.send(Server.entries.sign_up(race, :kayak, course_time("18:00")))
    (seen, was) = (removal_seen(starter, race), details("Spring Pursuit", 6))
    approve_time(starter, id_of(ann), "18:30")
    _ = starter.send(Server.races.change(race, Edit.of(was, races.Details {
      ..was,
      notes: "Oops",
    })))

    starter.send(Server.races.remove(race, seen))
    expect calendar_ids(ann).is_empty()
  })
}

type Afterwards = nothing | called_off | on_the_clock | crossing | finished

test "a published race stays, even if the question was asked before it was published" {
  afterwards = each(Afterwards.all)
  play(() => {
    fleet = signed_up_fleet()
    (starter, race) = (copy fleet.starter, copy fleet.race)
    seen = removal_seen(starter, race)
    publish_list(starter, race)
    match afterwards {
      :nothing => {}
      :called_off => call_off_race(starter, race)
      :on_the_clock => _ = started(starter, race)
      :crossing => _ = record_crossing(starter, race, "25:00")
      :finished => for name in ["Ann", "Bo", "Cy"] { enter_finish(starter, race, name, "25:00") }
    }

    sheet = fleet.ann.send(Server.sheets.one(race))
    expect removal_seen(starter, race) fails e and e.message == is_published
    expect starter.send(Server.races.remove(race, seen)) fails e and e.message == is_published
    expect calendar_ids(fleet.ann) == [copy race]
      and fleet.ann.send(Server.sheets.one(race)) == sheet
  })
}

test "of a removal, a sign-up and the publishing that come at once, just one goes through" {
  play(() => {
    simulate(only: [], () => {
      (starter, di) = (signed_in("admin"), joined("Di"))
      race = scheduled(starter)
      _ = entrant(starter, race, "Bo", "25:00")
      approve_time(starter, id_of(di), "30:00")
      lines = Seen.of(starter.send(Server.sheets.one(race)).lines)
      seen = removal_seen(starter, race)
      replies = tasks.map_index(3, i => match i {
        0 => starter.post_call(Server.races.remove(race, seen))
        1 => di.post_call(Server.entries.sign_up(race, :kayak, none))
        else => starter.post_call(Server.publishing.publish(race, lines))
      })

      expect replies.count(it => it.status() == 200) == 1
      expect calendar_ids(di).is_empty() == (replies[0].status() == 200)
    })
  })
}

// ## On the page

fn ask_to_remove(tab: BrowserTab) {
  tab.click("Manage this race")
  tab.click("Remove from the calendar")
}

fn asks(tab: BrowserTab, words: Str) -> Bool { tab.has_text(css("dialog"), words) }

fn calendar_of(tab: BrowserTab) -> List<Text> {
  tab.texts(css(".harbor h2, .my-part, .later a, .past .row-link"))
}

test "the starter removes the empty one of two twins, and an open calendar drops it"
    with test_tabs {
  play(() => {
    starter = signed_in("admin")
    (first, second) = (scheduled(starter), scheduled(starter))
    ann = entrant(starter, first, "Ann", "18:00")
    (tab, home) = (starter.open_tab("/races/{second}"), ann.open_tab("/"))
    ask_to_remove(tab)
    expect asks(tab, "Remove Spring Pursuit from the calendar?")
    expect asks(tab, "Sat, Mar 6, 2027 · 10:00") and asks(tab, "has no boats.")
    tab.click("Cancel")
    wait(2s)
    expect calendar_of(home) == ["Spring Pursuit", "You're in", "Spring Pursuit"]

    ask_to_remove(tab)
    tab.click("Remove it")
    expect tab.address() == "/" and calendar_of(tab) == ["Spring Pursuit"]
    expect tab.is_visible("Spring Pursuit was removed from the calendar.")
    expect becomes_true(2s, () => calendar_of(home) == ["Spring Pursuit", "You're in"])
    kill()
    start([])
    home.reload()
    expect calendar_of(home) == ["Spring Pursuit", "You're in"] and calendar_ids(ann) == [first]
  })
}

test "a removed race's boats go nowhere else, and its guests and estimates stay" with test_tabs {
  play(() => {
    (starter, bo) = (signed_in("admin"), joined("Bo"))
    (trial, spring) = (scheduled(starter, "Trial", 2), scheduled(starter, day: 8))
    bo.send(Server.entries.sign_up(trial, :kayak, course_time("20:00")))
    starter.send(Server.walk_ups.add_guest(trial, "Cy", :rowboat, course_time("25:00")))
    tab = starter.open_tab("/races/{trial}")
    ask_to_remove(tab)
    expect asks(tab, "Remove Trial from the calendar?") and asks(tab, "has 2 boats.")
    tab.click("Remove it")
    expect calendar_of(tab) == ["Spring Pursuit"]
    expect tab.texts(css(".eyebrow")).join("").ends_with("· 0 boats")
    expect tab.is_visible("Estimates to approve")
    waiting = starter.send(Server.estimates.waiting())
    expect waiting.map(it => (copy it.paddler, it.estimate.craft, it.estimate.suggested))
      == [("Bo", :kayak, 1_200)]

    everyone = starter.send(Server.paddlers.everyone())
    cy = everyone.first_where(it => it.name == "Cy") else panic("the guest has gone")
    starter.send(Server.walk_ups.add(spring, cy.id, :rowboat, none))
    lines = starter.send(Server.sheets.one(spring)).lines
    expect lines.map(it => (copy it.paddler, it.craft, it.expected)) == [("Cy", :rowboat, 1_500)]
  })
}

test "a past race that was called off is removed, and can't be put back on" with test_tabs {
  play(() => {
    (_, _) = invited("Sam", :starter)
    race = scheduled(signed_in("admin"), day: 1)
    call_off_race(signed_in("admin"), race)
    wait(170h)
    (tab, stale) = (signed_in("admin").open_tab("/"), signed_in("Sam").open_tab("/races/{race}"))
    expect tab.texts(css(".past .row-link")) == ["Spring Pursuit"]
    stale.set_network(:offline)
    tab.click("Spring Pursuit")
    ask_to_remove(tab)
    tab.click("Remove it")
    expect tab.address() == "/" and not tab.is_visible("Past races")

    stale.click("Manage this race")
    stale.click("Put it back on")
    stale.set_network(:ok)
    expect becomes_true(30s, () => stale.texts(css("h1")) == [was_removed])
    wait(30s)
    expect calendar_ids(signed_in("Sam")).is_empty()
  })
}

test "a sign-up while the question is open stops the removal, and the next one counts it"
    with test_tabs {
  has_heard = each(true, false)
  play(() => {
    starter = signed_in("admin")
    race = scheduled(starter)
    tab = starter.open_tab("/races/{race}")
    ask_to_remove(tab)
    expect asks(tab, "has no boats.")
    if not has_heard { tab.set_network(:offline) }
    ann = entrant(starter, race, "Ann", "18:00")
    wait(2s)
    tab.click("Remove it")
    tab.set_network(:ok)
    expect becomes_true(10s, () => tab.is_visible(look_again))
    expect tab.address() == "/races/{race}" and starts(ann, race) == ["Ann 0"]

    wait(1s)
    ask_to_remove(tab)
    expect asks(tab, "has 1 boat.")
    tab.click("Remove it")
    expect tab.address() == "/" and calendar_ids(ann).is_empty() and not tab.is_visible(look_again)
  })
}

test "a removed race's open screens and its link say so, and lead to the calendar" with test_tabs {
  play(() => {
    (starter, bo) = (signed_in("admin"), joined("Bo"))
    race = scheduled(starter)
    (tab, desk) = (bo.open_tab("/races/{race}"), starter.open_tab("/races/{race}/desk"))
    asked = starter.open_tab("/races/{race}")
    ask_to_remove(asked)
    expect tab.is_visible("Sign me up")
    remove_race(starter, race)
    for screen in [copy tab, desk, copy asked, bo.open_tab("/races/{race}")] {
      expect becomes_true(2s, () => screen.texts(css("h1")) == [was_removed])
      expect screen.is_visible("Go to the races")
    }

    expect not tab.is_visible("Sign me up") and not asked.is_visible("Remove it")
    wait(1s)
    tab.click("Go to the races")
    expect tab.address() == "/" and tab.is_visible("No race is coming up yet")
  })
}

test "a race with a slip in its year can be removed" with test_tabs {
  play(() => {
    (starter, meant) = (signed_in("admin"), details("Someday", 6))
    slip = races.Details { ..meant, starts_at: meant.starts_at + 24h * 365 * 18_250 }
    tab = starter.open_tab("/races/{starter.send(Server.races.schedule(slip))}")
    ask_to_remove(tab)
    tab.click("Remove it")
    expect tab.address() == "/" and calendar_ids(starter).is_empty()
  })
}

test "the starter is taken to the calendar and told, even if the reply is lost" with test_tabs {
  play(() => {
    starter = signed_in("admin")
    tab = starter.open_tab("/races/{scheduled(starter)}")
    ask_to_remove(tab)
    tab.set_network(:lost_reply(1))
    tab.click("Remove it")
    expect becomes_true(20s, () => tab.is_visible("Spring Pursuit was removed from the calendar."))
    expect tab.address() == "/" and tab.is_visible("No race is coming up yet")
  })
}

test "a resident isn't offered a removal, and a starter is told why a published race stays"
    with test_tabs {
  play(() => {
    fleet = published_fleet()
    own = fleet.ann.open_tab("/races/{scheduled(fleet.starter, "Open")}")
    expect not own.is_visible("Manage this race") and not own.has_text(css("body"), "Remove")
    tab = fleet.starter.open_tab("/races/{fleet.race}")
    ask_to_remove(tab)
    expect tab.is_visible(is_published) and not tab.is_visible("Remove it")
    expect tab.texts(css(".leaves-at")) == ["0:00", "3:30", "7:00"]
  })
}
