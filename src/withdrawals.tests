// Withdrawing from a published list, and coming back. In a stopwatch race the app hears nothing
// until a finish is typed, so all that it can go by is when the race was due.
import calls { Edit }
import test_tabs { BrowserTab, css }
import server/scenarios { TestClient, move_clock, wait }
import ./entries
import ./main { play }
import ./races
import ./sheets
import ./state { Details }
import ./walk_ups
import ./helpers/clocks { wait_until }
import ./helpers/fleets { Pair, published_pair }
import ./helpers/steps { course_time, enter_finish, scheduled, started }
import ./helpers/users { id_of }

with scenarios, test_tabs

fn withdraw(paddler: TestClient, race_id: Str) {
  paddler.send(Server.entries.withdraw(race_id, id_of(paddler)))
}

fn rejoin(paddler: TestClient, race_id: Str) {
  paddler.send(Server.entries.rejoin(race_id, id_of(paddler)))
}

fn offers(tab: BrowserTab) -> List<Text> { tab.texts(css(".my-entry button")) }

fn says_to_tell_the_starter(tab: BrowserTab) -> Bool { tab.screen().contains("tell the starter") }

test "once a stopwatch race is due, a paddler can't make their time disappear" {
  play(() => {
    Pair { race, due, starter, ann, bo } = published_pair()
    wait_until(due - 1m)
    withdraw(bo, race)
    (anns, bos) = (ann.open_tab("/races/{race}"), bo.open_tab("/races/{race}"))
    wait_until(due - 100ms)
    expect offers(anns) == ["Withdraw"] and offers(bos) == ["Race after all"]

    wait_until(due)
    expect withdraw(ann, race) fails e and e.message.contains("tell the starter")
    expect rejoin(bo, race) fails e and e.message.contains("tell the starter")
    for tab in [anns, bos] {
      expect offers(tab).is_empty() and says_to_tell_the_starter(tab)
    }

    starter.send(Server.entries.rejoin(race, id_of(bo)))
    enter_finish(starter, race, "Ann", "24:40")
    enter_finish(starter, race, "Bo", "24:50")
    results = ann.send(Server.sheets.one(race)).results
    expect results.winners == ["Ann"] and results.finishers[0].seconds == 17 * 60 + 40
  })
}

test "a paddler may withdraw and come back again once the race is moved later" {
  play(() => {
    Pair { race, due, starter, ann, .. } = published_pair()
    wait_until(due + 5m)
    tab = ann.open_tab("/races/{race}")
    expect offers(tab).is_empty()
    was = starter.send(Server.sheets.one(race)).details
    _ = starter.send(Server.races.change(race, Edit.of(was, Details {
      ..was,
      starts_at: due + 1h,
    })))

    wait_until(due + 6m)
    tab.click("Withdraw")
    tab.click("Race after all")
    expect tab.is_visible("You leave at 7:00") and not says_to_tell_the_starter(tab)

    wait_until(due + 1h + 1s)
    expect offers(tab).is_empty()
  })
}

test "a paddler can leave an unpublished race after it's due" {
  play(() => {
    Pair { due, starter, ann, .. } = published_pair()
    race = scheduled(starter, "Unpublished", day: 1)
    ann.send(Server.entries.sign_up(race, :kayak, none))
    wait_until(due + 6m)
    ann.open_tab("/races/{race}").click("Withdraw")
    expect starter.send(Server.sheets.one(race)).lines.is_empty()
  })
}

type Beginning = by_the_clock | by_a_finish

test "in a race that has begun early, a resident's screen says to tell the starter" {
  beginning = each(Beginning.all)
  play(() => {
    Pair { race, starter, ann, bo, .. } = published_pair()
    starter.send(Server.walk_ups.add_guest(race, "Cy", :kayak, course_time("20")))
    withdraw(bo, race)
    (anns, bos) = (ann.open_tab("/races/{race}"), bo.open_tab("/races/{race}"))
    match beginning {
      :by_the_clock => _ = started(starter, race)
      :by_a_finish => enter_finish(starter, race, "Cy", "24:40")
    }

    wait(1s)
    expect offers(anns).is_empty() and anns.is_visible("To withdraw now, tell the starter.")
    expect offers(bos).is_empty() and bos.is_visible("To race after all, tell the starter.")
  })
}

test "a starter who is racing can still withdraw and come back once the race is due" {
  play(() => {
    Pair { race, due, starter, .. } = published_pair()
    starter.send(Server.walk_ups.add(race, id_of(starter), :kayak, course_time("20")))
    wait_until(due + 1m)
    tab = starter.open_tab("/races/{race}")
    tab.click("Withdraw")
    wait(1s)
    tab.click("Race after all")
    expect tab.is_visible("You leave at 5:00") and not says_to_tell_the_starter(tab)
  })
}

// The date moves on while the page's timers stand still.
test "a phone that was asleep when the race fell due stops offering a withdrawal" {
  play(() => {
    Pair { race, ann, .. } = published_pair()
    tab = ann.open_tab("/races/{race}")
    expect offers(tab) == ["Withdraw"]
    move_clock(1h)
    wait(1s)
    expect offers(tab).is_empty()
  })
}
