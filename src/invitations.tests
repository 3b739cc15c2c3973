// A household may share an address, but an invitation to it is one person's, with all their races.
import tasks
import test_tabs
import server/scenarios { TestClient, anonymous, checkpoint, wait }
import ./account { UserName }
import ./main { play }
import ./paddlers
import ./people
import ./reset
import ./roles { Role }
import ./sheets
import ./walk_ups
import ./helpers/steps { course_time, enter_finish, publish_list, scheduled }
import ./helpers/users { id_at, id_of, invite, invited, mailed_code, rename, signed_in }

with scenarios

const lees = "lees@example.com"

fn refusal(holder: Str) -> Text {
  "That address was already invited, for {holder}. Each paddler needs an address of their own."
}

// Gives them an estimate of 20:00 and a race to win in 19:30, and returns that race.
fn give_a_win(starter: TestClient, id: Str) -> Text {
  race = scheduled(starter)
  starter.send(Server.walk_ups.add(race, id, :kayak, course_time("20:00")))
  publish_list(starter, race)
  enter_finish(starter, race, starter.send(Server.paddlers.profile(id)).name, "19:30")
  race
}

test "inviting Tom at Ann's address is refused, and she keeps her win and her link" {
  play(() => {
    ((starter, _), admin, first_mail) = (invited("sam", :starter), signed_in("admin"), checkpoint())
    invite(starter, "Ann Lee", lees)
    (code, ann_id) = (mailed_code("lees", first_mail), id_at(starter, lees))
    race = give_a_win(starter, ann_id)
    (everyone, profile) =
      (admin.send(Server.people.list()), admin.send(Server.paddlers.profile(ann_id)))

    since = checkpoint()
    expect invite(starter, "Tom Lee", lees) fails e and e.message == refusal("Ann Lee")
    expect invite(starter, "Tom Lee", "Lees@Example.com") fails e
      and e.message == refusal("Ann Lee")
    expect invite(admin, "Tom Lee", lees, :starter) fails e and e.message == refusal("Ann Lee")
    wait(1m)
    expect since.outgoing_calls("MAIL ").is_empty() and admin.send(Server.people.list()) == everyone
    expect not admin.send(Server.paddlers.everyone()).any(it => it.name == "Tom Lee")
    expect admin.send(Server.sheets.one(race)).results.winners == ["Ann Lee"]
    expect admin.send(Server.paddlers.profile(ann_id)) == profile
    expect profile.standings[0].expected == 1_200 and profile.standings[0].recent == [1_170]

    anonymous().send(Server.reset.set_password(code, "a-password"))
    me = signed_in("lees").send(Server.account.me())
    expect me.id == ann_id and me.name == "Ann Lee" and not me.is_starter
  })
}

test "once Ann's invitation is deleted, Tom can have her address, but nothing else of hers" {
  play(() => {
    starter = signed_in("admin")
    invite(starter, "Ann Lee", lees)
    ann_id = id_at(starter, lees)
    race = give_a_win(starter, ann_id)
    starter.send(Server.people.withdraw(ann_id))
    invite(starter, "Tom Lee", lees)
    tom = starter.send(Server.paddlers.profile(id_at(starter, lees)))
    expect tom.outings.is_empty() and tom.standings.all(it => it.expected is none)
    expect starter.send(Server.sheets.one(race)).results.winners == ["Ann Lee"]
  })
}

test "an invitation is sent again only under the name that its paddler has now" {
  play(() => {
    (starter, first_mail) = (signed_in("admin"), checkpoint())
    invite(starter, "Ann Lee", lees)
    (first_code, second_mail) = (mailed_code("lees", first_mail), checkpoint())
    invite(starter, "ANN LEE", lees)
    expect mailed_code("lees", second_mail) != first_code

    ann_id = id_at(starter, lees)
    rename(starter, ann_id, "Anne Lee")
    expect invite(starter, "Ann Lee", lees) fails e and e.message == refusal("Anne Lee")
    third_mail = checkpoint()
    invite(starter, "Anne Lee", lees)
    anonymous().send(Server.reset.set_password(mailed_code("lees", third_mail), "a-password"))
    expect id_of(signed_in("lees")) == ann_id
  })
}

test "the form says whose address it is, even if a starter couldn't invite them again"
    with test_tabs {
  (role, is_disabled): (Role, Bool) = each((:resident, false), (:resident, true), (:starter, false))
  play(() => {
    ((starter, _), admin) = (invited("sam", :starter), signed_in("admin"))
    invite(admin, "Ann Lee", lees, role)
    admin.send(Server.people.set_disabled(id_at(admin, lees), is_disabled))
    tab = starter.open_tab("/people")
    tab.type("Their name", "Tom Lee")
    tab.type("Their email", lees)
    tab.click("Invite")
    expect tab.is_visible(refusal("Ann Lee")) and tab.value("Their name") == "Tom Lee"
  })
}

test "of two people who are invited at one new address at the same moment, just one is" {
  play(() => {
    starters = [signed_in("admin"), invited("sam", :starter).0]
    simulate(only: [], () => {
      names: [UserName; 2] = ["Flo", "Gus"]
      replies = tasks.map_index(
        2,
        i => starters[i].post_call(Server.people.invite(names[i], lees, :resident)),
      )

      expect replies.map(it => it.status()).sorted() == [200, 400]
      winner = if replies[0].status() == 200 { "Flo" } else { "Gus" }
      everyone = starters[0].send(Server.paddlers.everyone())
      expect everyone.map(it => copy it.name).sorted() == ["Admin", winner, "sam"]
    })
  })
}
