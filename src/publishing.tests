import tasks
import test_tabs { css }
import server/scenarios { becomes_true, kill, start, wait }
import ./entries
import ./main { play }
import ./races
import ./sheets
import ./helpers/fleets { Fleet, published_fleet, signed_up_fleet }
import ./helpers/readouts { starts }
import ./helpers/screens { progress_shown }
import ./helpers/steps {
  approve_time, call_off_race, course_time, entrant, publish_list, scheduled,
}
import ./helpers/users { id_of, joined, signed_in }

with scenarios

test "the starter publishes the list once, even if the reply is lost" with test_tabs {
  play(() => {
    Fleet { race, starter, ann, .. } = signed_up_fleet()
    (desk, tab) = (starter.open_tab("/races/{race}"), ann.open_tab("/races/{race}"))
    expect not tab.is_visible("Publish start list")
    desk.click("Publish start list")
    desk.set_network(:lost_reply(1))
    desk.click("Publish")
    wait(20s)
    expect not desk.is_visible("Publish start list") and not desk.has_text(css("body"), "already")
    expect tab.is_visible("You leave at 7:00") and not tab.is_visible("Change craft")
    expect tab.is_visible("Every boat is expected at the line at 25:00 on the race clock.")
  })
}

test "the starts stay when the slowest boat withdraws, and it can come back" with test_tabs {
  play(() => {
    Fleet { race, bo, .. } = published_fleet()
    tab = bo.open_tab("/races/{race}")
    tab.click("Withdraw")
    expect tab.is_visible("You've withdrawn")
    expect tab.texts(css(".leaves-at")) == ["0:00", "3:30", "7:00"]
    expect tab.texts(css("tr:has(.withdrawn) .paddler")) == ["Bo"]
    tab.click("Race after all")
    expect tab.is_visible("You leave at 0:00") and tab.count(css(".withdrawn")) == 0
  })
}

test "the starts stay through a new estimate, a postponement and a restart" {
  play(() => {
    Fleet { race, starter, ann, .. } = published_fleet()
    approve_time(starter, id_of(ann), "40:00")
    call_off_race(starter, race)
    starter.send(Server.races.put_back_on(race))
    kill()
    start([])
    expect publish_list(starter, race) fails e
      and e.message == "This start list is already published."
    expect starts(ann, race) == ["Bo 0", "Cy 210", "Ann 420"]
  })
}

test "once the list is out, nobody signs up, changes craft or brings a neighbor back" {
  play(() => {
    Fleet { race, ann, bo, .. } = published_fleet()
    di = joined("Di")
    for resident in [copy ann, copy di] {
      expect resident.send(Server.entries.sign_up(race, :rowboat, course_time("30"))) fails e
        and e.message.starts_with("The start list is already published")
    }

    expect di.send(Server.entries.withdraw(race, id_of(di))) fails e and e.kind is :not_found
    bo.send(Server.entries.withdraw(race, id_of(bo)))
    expect ann.send(Server.entries.rejoin(race, id_of(bo))) fails e and e.kind is :forbidden
  })
}

test "a list isn't published by a resident, or empty, or with an estimate unapproved" {
  play(() => {
    (starter, ann) = (signed_in("admin"), joined("Ann"))
    race = scheduled(starter)
    expect publish_list(starter, race) fails e and e.message == "Nobody has signed up yet."
    _ = entrant(starter, race, "Bo", "25:00")
    expect publish_list(ann, race) fails e
      and e.message == "Only the starter can publish a start list."
    ann.send(Server.entries.sign_up(race, :kayak, course_time("18")))
    expect publish_list(starter, race) fails e
      and e.message.starts_with("Ann has no approved estimate")
  })
}

test "a list that has changed since the starter saw it isn't published" {
  play(() => {
    Fleet { race, starter, bo, .. } = signed_up_fleet()
    seen = Seen.of(starter.send(Server.sheets.one(race)).lines)
    bo.send(Server.entries.withdraw(race, id_of(bo)))
    expect starter.send(Server.publishing.publish(race, seen)) fails e
      and e.message.starts_with("The start list has just changed")
  })
}

test "if a sign-up and the publishing come at once, just one of them goes through" {
  play(() => {
    simulate(only: [], () => {
      (starter, di) = (signed_in("admin"), joined("Di"))
      race = scheduled(starter)
      _ = entrant(starter, race, "Bo", "25:00")
      approve_time(starter, id_of(di), "30:00")
      seen = Seen.of(starter.send(Server.sheets.one(race)).lines)
      replies = tasks.map_index(2, i => if i == 0 {
        starter.post_call(Server.publishing.publish(race, seen))
      } else {
        di.post_call(Server.entries.sign_up(race, :kayak, none))
      })

      (is_published, is_signed_up) = (replies[0].status() == 200, replies[1].status() == 200)
      expect is_published != is_signed_up
      expect starts(di, race).join(", ") == if is_published { "Bo 0" } else { "Di 0, Bo 300" }
    })
  })
}

test "the preview shows the head starts, and then every boat at the line together" with test_tabs {
  play(() => {
    Fleet { race, ann, cy, .. } = published_fleet()
    tab = ann.open_tab("/races/{race}")
    expect tab.is_visible("That's 3:30 after Cy. Go around in under 18:00 to beat the clock.")
    expect tab.texts(css(".chase .name")) == ["Bo", "Cy", "Ann"]
    expect progress_shown(tab) == [28, 16, 0]
    tab.type("Race clock", "1500")
    expect progress_shown(tab) == [100, 100, 100]

    cy.send(Server.entries.withdraw(race, id_of(cy)))
    expect becomes_true(2s, () => tab.texts(css(".chase .name")) == ["Bo", "Ann"])
    expect tab.has_text(css(".my-entry"), "That's 7:00 after Bo.")
  })
}
