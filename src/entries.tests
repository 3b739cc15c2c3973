import test_tabs { css }
import server/scenarios { becomes_true, wait }
import ./main { play }
import ./helpers/readouts { starts }
import ./helpers/steps { approve_time, call_off_race, course_time, entrant, scheduled }
import ./helpers/users { id_of, joined, signed_in }

with scenarios

test "a newcomer signs up with a guess, and gets a start once it's approved" with test_tabs {
  play(() => {
    starter = signed_in("admin")
    race = scheduled(starter)
    _ = entrant(starter, race, "Bo", "25:00", :rowboat)
    tab = joined("Ann").open_tab("/races/{race}")
    tab.click("Paddleboard")
    tab.type("Your estimate", "21:15")
    tab.click("Sign me up")
    expect tab.is_visible("You'll have a start once the starter approves your estimate of 21:15.")
    expect starts(starter, race) == ["Bo 0"] and not tab.is_visible("Approve")

    starter.open_tab("/races/{race}").click("Approve Ann's paddleboard estimate")
    expect becomes_true(2s, () => tab.is_visible("You're in, leaving at 3:45 for now"))
  })
}

test "the list follows each change of craft and each withdrawal until it's published"
    with test_tabs {
  play(() => {
    starter = signed_in("admin")
    race = scheduled(starter)
    ann = entrant(starter, race, "Ann", "18:00")
    _ = (entrant(starter, race, "Bo", "25:00", :rowboat), entrant(starter, race, "Cy", "21:30"))
    approve_time(starter, id_of(ann), "26:10", :paddleboard)
    tab = ann.open_tab("/races/{race}")
    expect tab.texts(css(".start-list .paddler")) == ["Bo", "Cy", "Ann"]
    expect tab.texts(css(".leaves-at")) == ["0:00", "3:30", "7:00"]
    expect tab.texts(css(".expected")) == ["25:00", "21:30", "18:00"]
    expect tab.texts(css(".start-list .craft-label")) == ["Rowboat", "Kayak", "Kayak"]

    tab.click("Change craft")
    tab.click("Paddleboard")
    tab.click("Save craft")
    expect tab.texts(css(".start-list .paddler")) == ["Ann", "Bo", "Cy"]
    expect tab.texts(css(".leaves-at")) == ["0:00", "1:10", "4:40"]
    tab.click("Withdraw")
    expect tab.texts(css(".leaves-at")) == ["0:00", "3:30"] and tab.is_visible("Sign me up")
  })
}

test "someone who is new to a craft has to give an estimate" {
  play(() => {
    starter = signed_in("admin")
    race = scheduled(starter)
    ann = entrant(starter, race, "Ann", "18:00")
    expect ann.send(Server.entries.sign_up(race, :rowboat, none)) fails e and e.field == "estimate"
  })
}

test "a resident can't withdraw a neighbor, but the starter can" {
  play(() => {
    starter = signed_in("admin")
    race = scheduled(starter)
    withdrawing = Server.entries.withdraw(race, id_of(entrant(starter, race, "Ann", "18:00")))
    expect joined("Bo").send(withdrawing) fails e
      and e.message == "Only the starter can withdraw someone else."
    starter.send(withdrawing)
    expect starts(starter, race).is_empty()
  })
}

test "nobody signs up for a race that's called off or overdue" with test_tabs {
  play(() => {
    (starter, ann) = (signed_in("admin"), joined("Ann"))
    (today, later) = (scheduled(starter, day: 1), scheduled(starter))
    call_off_race(starter, later)
    expect ann.send(Server.entries.sign_up(later, :kayak, course_time("18"))) fails e
      and e.message == "This race has been called off."
    wait(1h)
    expect ann.send(Server.entries.sign_up(today, :kayak, course_time("18"))) fails e
      and e.message.starts_with("Sign-ups closed")
    expect ann.open_tab("/races/{today}")
      .is_visible("Sign-ups have closed, but the starter can still add you.")
  })
}

test "the starter can race too, once their estimate is approved like anyone's" with test_tabs {
  play(() => {
    starter = signed_in("admin")
    tab = starter.open_tab("/races/{scheduled(starter)}")
    tab.click("Race it yourself")
    tab.type("Your estimate", "19")
    tab.click("Sign me up")
    tab.click("Approve Admin's kayak estimate")
    expect tab.is_visible("You're in, leaving at 0:00 for now")
  })
}
