import test_tabs { css }
import server/scenarios { becomes_true }
import ./main { play }
import ./paddlers
import ./helpers/readouts { estimate }
import ./helpers/steps { approve_time, course_time }
import ./helpers/users { id_of, joined, signed_in }

with scenarios

test "a resident can't approve or decline an estimate, even their own" {
  play(() => {
    ann = joined("Ann")
    ann.send(Server.estimates.suggest(:kayak, course_time("18:00")))
    expect approve_time(ann, id_of(ann), "18:00") fails e
      and e.message == "Only the starter can approve an estimate."
    expect ann.send(Server.estimates.decline(Seen.of(estimate(ann, id_of(ann))))) fails e
      and e.kind is :forbidden
    expect estimate(ann, id_of(ann)).approved is none
  })
}

test "the starter can't answer a suggestion that has changed since they saw it" {
  play(() => {
    (starter, ann) = (signed_in("admin"), joined("Ann"))
    ann.send(Server.estimates.suggest(:kayak, course_time("18:00")))
    seen = Seen.of(estimate(starter, id_of(ann)))
    ann.send(Server.estimates.suggest(:kayak, course_time("40:00")))
    expect starter.send(Server.estimates.approve(seen, course_time("18:00"))) fails e
      and e.code == "changed_elsewhere"
    expect starter.send(Server.estimates.decline(seen)) fails e and e.code == "changed_elsewhere"
  })
}

test "a resident suggests an estimate, and the starter approves a faster one" with test_tabs {
  play(() => {
    ann = joined("Ann")
    tab = ann.open_tab("/")
    tab.click("My times")
    tab.type("Your rowboat estimate", "25:7")
    tab.click("Suggest your rowboat estimate")
    expect tab.has_text(css(".field-error"), "minutes and seconds, such as 18:30")
    tab.type("Your rowboat estimate", "25")
    tab.click("Suggest your rowboat estimate")
    expect tab.is_visible("25:00 is waiting for the starter") and not tab.is_visible("Approve")
    expect tab.texts(css(".figure")) == ["–:––", "–:––", "–:––"]

    desk = signed_in("admin").open_tab("/")
    expect desk.value("Ann's rowboat estimate") == "25:00"
    desk.type("Ann's rowboat estimate", "23:30")
    desk.click("Approve Ann's rowboat estimate")
    expect not desk.is_visible("Estimates to approve")
    expect becomes_true(2s, () => tab.texts(css(".figure")) == ["–:––", "–:––", "23:30"])
    expect tab.is_visible("Estimate approved by Admin")
  })
}

test "an approved estimate stands while a new one waits, and after that's declined" with test_tabs {
  play(() => {
    (starter, ann) = (signed_in("admin"), joined("Ann"))
    approve_time(starter, id_of(ann), "18:00")
    ann.send(Server.estimates.suggest(:kayak, course_time("30:00")))
    expect ann.send(Server.paddlers.profile(id_of(ann))).standings[0].expected == 1_080

    desk = starter.open_tab("/")
    expect desk.is_visible("Kayak, in place of 18:00")
    desk.click("Decline Ann's kayak estimate")
    expect estimate(ann, id_of(ann)) is Estimate { suggested: none, approved: some(1_080), .. }
  })
}
