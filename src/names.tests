// The starter tells boats apart by their paddlers' names, so no request may give one name to two.
import calls { Edit }
import tasks
import test_tabs { open_tab }
import server/scenarios { TestClient, anonymous, checkpoint, start }
import ../share/joining { anyone_may_join }
import ../share/timing { FinishTime }
import ./account { UserName }
import ./entries
import ./finishes
import ./main { play }
import ./paddlers
import ./people
import ./sheets
import ./walk_ups
import ./helpers/fleets { Pair, published_pair }
import ./helpers/steps { approve_time, course_time, publish_list, scheduled }
import ./helpers/users { id_of, invite, mailed_code, rename, signed_in }

with scenarios

const refusal = "There's already a paddler with that name. Try adding an initial."

// Ann and Bo are residents, and Cy is a guest.
fn neighbors() -> Pair {
  pair = published_pair()
  pair.starter.send(Server.walk_ups.add_guest(pair.race, "Cy", :kayak, course_time("20")))
  pair
}

fn all_names(reader: TestClient) -> List<Text> {
  reader.send(Server.paddlers.everyone()).map(it => copy it.name).sorted()
}

test "nobody is renamed or invited under another paddler's name" {
  play(() => {
    Pair { starter, ann, bo, .. } = neighbors()
    expect rename(bo, id_of(bo), " ANN ") fails e and e.message == refusal
    expect rename(starter, id_of(bo), "cy") fails e and e.message == refusal
    since = checkpoint()
    expect invite(starter, "Ann", "another@example.com") fails e and e.message == refusal
    rename(ann, id_of(ann), "ANN")
    for _ in 0..2 { invite(starter, "Eve", "eve@example.com") }
    expect invite(starter, "Bo", "eve@example.com") fails e
      and e.message.contains("invited, for Eve.")
    expect all_names(ann) == ["ANN", "Admin", "Bo", "Cy", "Eve"]

    _ = mailed_code("eve", since)
    expect since.outgoing_calls("MAIL another@").is_empty()
    expect starter.send(Server.people.list()).size == 4
  })
}

test "of those who ask for a name at the same moment, just one gets it" {
  play(() => {
    simulate(only: [], () => {
      Pair { race, starter, ann, bo, .. } = published_pair()
      (ann_id, bo_id) = (id_of(ann), id_of(bo))
      replies = tasks.map_index(4, i => match i {
        0 => ann.post_call(Server.account.rename(ann_id, Edit.of("Ann", "Flo")))
        1 => bo.post_call(Server.account.rename(bo_id, Edit.of("Bo", "Flo")))
        2 => starter.post_call(Server.people.invite("Flo", "flo@example.com", :resident))
        else => starter.post_call(Server.walk_ups.add_guest(race, "Flo", :kayak, course_time("20")))
      })

      expect replies.map(it => it.status()).sorted() == [200, 400, 400, 400]
      expect all_names(starter).count(it => it == "Flo") == 1
    })
  })
}

fn ask_to_join(name: UserName, code: Text?) -> (Int, Text) {
  reply = anonymous().post_call(Server.account.join(name, "new@example.com", "a-password", code))
  (reply.status(), copy reply.body)
}

test "without the right code, someone who is joining can't tell that a name is in use" {
  code: Text? = each(none, "k7qm-2x9d-ht4b", "")
  play(() => {
    _ = neighbors()
    expect ask_to_join("Cy", code) == ask_to_join("Zed", code)
  })
}

test "a newcomer is refused a guest's name, and joins with an initial" with test_tabs {
  play(() => {
    (pair, since, tab) = (neighbors(), checkpoint(), open_tab("/"))
    expect tab.is_visible("Create an account") == anyone_may_join
    if not anyone_may_join { return }
    tab.click("Create an account")
    tab.type("Email", "new@example.com")
    tab.type("Name", "Cy")
    tab.type("Password", "a-password")
    tab.click("Join")
    tab.type("Code", mailed_code("new", since))
    tab.click("Join")
    expect tab.is_visible(refusal)
    expect anonymous().send(Server.account.sign_in("new@example.com", "a-password")) fails _

    tab.type("Name", "Cy R")
    tab.click("Join")
    expect tab.is_visible("Spring Pursuit")
    expect all_names(pair.ann) == ["Admin", "Ann", "Bo", "Cy", "Cy R"]
  })
}

test "the forms for renaming and inviting say why a name is refused" with test_tabs {
  play(() => {
    tab = neighbors().starter.open_tab("/account")
    tab.type("Your name", "Ann")
    tab.click("Change name")
    expect tab.is_visible(refusal)
    tab.visit("/people")
    tab.type("Their name", "Cy")
    tab.type("Their email", "cy@example.com")
    tab.click("Invite")
    expect tab.is_visible(refusal)
  })
}

// The settings call each admin that they add "Admin", which gives the duplicates that older data
// may have too.
test "two paddlers who already share a name can both race, and be renamed but not back" {
  play(() => {
    first = signed_in("admin")
    start(["ADMIN_EMAIL=second@example.com"])
    second = signed_in("second")
    start([])
    expect all_names(first) == ["Admin", "Admin"]

    race = scheduled(first)
    for admin in [copy first, copy second] {
      approve_time(first, id_of(admin), "20:00")
      admin.send(Server.entries.sign_up(race, :kayak, none))
    }

    publish_list(first, race)
    for (admin, time) in [(copy first, "20:10"), (copy second, "19:50")] {
      _ = first.send(
        Server.finishes.enter(race, id_of(admin), Edit.of(none, FinishTime.read(time)))
      )
    }

    rename(first, id_of(first), "ADMIN")
    rename(second, id_of(second), "Admin B")
    expect rename(second, id_of(second), "Admin") fails e and e.message == refusal
    finishers = first.send(Server.sheets.one(race)).results.finishers
    expect finishers.map(it => copy it.paddler) == ["Admin B", "ADMIN"]
  })
}
