// Taking a mistaken race off the calendar.
import calls { CallError, Edit, Seen }
import tasks
import server/scenarios { TestClient, anonymous, kill, start }
import ./account { id_of, joined, signed_in }
import ./crossings { record_crossing }
import ./entries { entrant, starts }
import ./estimates { approve_time, course_time }
import ./finishes { enter_finish }
import ./main { play }
import ./paddlers
import ./publishing { publish_list, published_fleet, signed_up_fleet }
import ./race_clock { started }
import ./races { call_off_race, details, removal_seen, remove_race, scheduled }
import ./sheets
import ./walk_ups

with scenarios

const was_removed = "This race was removed from the calendar."

const look_again =
  "This race or its boats have just changed, so it wasn't removed. Please look again."

const is_published = "This race can't be removed, because its start list is published. Its starts and any results have to stay."

fn listed(reader: TestClient) -> List<Text> {
  reader.send(Server.races.list()).map(it => copy it.id)
}

test "a removed race takes no changes, and removing it again does nothing" {
  play(() => {
    (starter, bo) = (signed_in("admin"), joined("Bo"))
    (race, other) = (scheduled(starter), scheduled(starter))
    ann = entrant(starter, race, "Ann", "18:00")
    approve_time(starter, id_of(bo), "20:00")
    lines = Seen.of(starter.send(Server.sheets.one(race)).lines)
    seen = removal_seen(starter, race)
    starter.send(Server.races.remove(race, seen))
    (calendar, everyone) = (ann.send(Server.races.list()), ann.send(Server.paddlers.everyone()))
    expect listed(ann) == [copy other] and starts(ann, other).is_empty()

    expect bo.send(Server.entries.sign_up(race, :kayak, none)) fails e and e.message == was_removed
    expect ann.send(Server.entries.withdraw(race, id_of(ann))) fails e and e.message == was_removed
    expect starter.send(Server.walk_ups.add(race, id_of(bo), :rowboat, course_time("30"))) fails e
      and e.message == was_removed
    expect starter.send(Server.walk_ups.add_guest(race, "Cy", :rowboat, course_time("25"))) fails e
      and e.message == was_removed
    new_date = Edit.of(details("Spring Pursuit", 6), details("Spring Pursuit", 7))
    expect starter.send(Server.races.change(race, new_date)) fails e and e.message == was_removed
    expect starter.send(Server.publishing.publish(race, lines)) fails e and e.message == was_removed
    expect starter.send(Server.races.call_off(race, Seen.of(none))) fails e
      and e.message == was_removed
    expect starter.send(Server.races.put_back_on(race)) fails e and e.message == was_removed

    // It doesn't matter what the second starter saw.
    starter.send(Server.races.remove(race, seen))
    starter.send(Server.races.remove(race, removal_seen(starter, other)))
    kill()
    start([])
    expect ann.send(Server.races.list()) == calendar
    expect ann.send(Server.paddlers.everyone()) == everyone
    expect ann.send(Server.sheets.one(race)) fails e and e.message == was_removed
  })
}

test "a resident or a visitor can't remove a race, and one that never was isn't called removed" {
  play(() => {
    (starter, ann) = (signed_in("admin"), joined("Ann"))
    race = scheduled(starter)
    seen = removal_seen(starter, race)
    expect ann.send(Server.races.remove(race, seen)) fails e
      and e.message == "Only the starter can remove a race."
    expect anonymous().send(Server.races.remove(race, seen)) fails e and e.kind is :signed_out
    expect starter.send(Server.races.remove("typo", seen)) fails e
      and e.message == "There's no such race."
    expect listed(ann) == [race]
  })
}

type Meanwhile = renamed | moved | withdrawal | other_craft | other_paddler

test "nothing is removed if the name, the date or the boats have changed" {
  meanwhile = each(Meanwhile.all)
  play(() => {
    fleet = signed_up_fleet()
    (starter, race, ann) = (copy fleet.starter, copy fleet.race, copy fleet.ann)
    (seen, was) = (removal_seen(starter, race), details("Spring Pursuit", 6))
    match meanwhile {
      :renamed => _ = starter.send(Server.races.change(race, Edit.of(was, details("Real", 6))))
      :moved =>
        _ = starter.send(Server.races.change(race, Edit.of(was, details("Spring Pursuit", 7))))
      :withdrawal => ann.send(Server.entries.withdraw(race, id_of(ann)))
      :other_craft => ann.send(Server.entries.sign_up(race, :rowboat, course_time("30")))
      :other_paddler => {
        ann.send(Server.entries.withdraw(race, id_of(ann)))
        _ = entrant(starter, race, "Di", "18:00")
      }
    }

    sheet = ann.send(Server.sheets.one(race))
    expect starter.send(Server.races.remove(race, seen)) fails e and e.message == look_again
    expect ann.send(Server.sheets.one(race)) == sheet
    remove_race(starter, race)
    expect listed(ann).is_empty()
  })
}

test "new notes and an approved estimate don't hold up a removal" {
  play(() => {
    (starter, ann) = (signed_in("admin"), joined("Ann"))
    race = scheduled(starter)
    ann.send(Server.entries.sign_up(race, :kayak, course_time("18:00")))
    (seen, was) = (removal_seen(starter, race), details("Spring Pursuit", 6))
    approve_time(starter, id_of(ann), "18:30")
    _ = starter.send(Server.races.change(race, Edit.of(was, races.Details {
      ..was,
      notes: "Oops",
    })))

    starter.send(Server.races.remove(race, seen))
    expect listed(ann).is_empty()
  })
}

type Afterwards = nothing | called_off | on_the_clock | crossing | finished

test "a published race stays, even if the question was asked before it was published" {
  afterwards = each(Afterwards.all)
  play(() => {
    fleet = signed_up_fleet()
    (starter, race) = (copy fleet.starter, copy fleet.race)
    seen = removal_seen(starter, race)
    publish_list(starter, race)
    match afterwards {
      :nothing => {}
      :called_off => call_off_race(starter, race)
      :on_the_clock => _ = started(starter, race)
      :crossing => _ = record_crossing(starter, race, "25:00")
      :finished => for name in ["Ann", "Bo", "Cy"] { enter_finish(starter, race, name, "25:00") }
    }

    sheet = fleet.ann.send(Server.sheets.one(race))
    expect removal_seen(starter, race) fails e and e.message == is_published
    expect starter.send(Server.races.remove(race, seen)) fails e and e.message == is_published
    expect listed(fleet.ann) == [copy race] and fleet.ann.send(Server.sheets.one(race)) == sheet
  })
}

test "of a removal, a sign-up and the publishing that come at once, just one goes through" {
  play(() => {
    simulate(only: [], () => {
      (starter, di) = (signed_in("admin"), joined("Di"))
      race = scheduled(starter)
      _ = entrant(starter, race, "Bo", "25:00")
      approve_time(starter, id_of(di), "30:00")
      lines = Seen.of(starter.send(Server.sheets.one(race)).lines)
      seen = removal_seen(starter, race)
      replies = tasks.map_index(3, i => match i {
        0 => starter.post_call(Server.races.remove(race, seen))
        1 => di.post_call(Server.entries.sign_up(race, :kayak, none))
        else => starter.post_call(Server.publishing.publish(race, lines))
      })

      expect replies.count(it => it.status() == 200) == 1
      expect listed(di).is_empty() == (replies[0].status() == 200)
    })
  })
}
