import server/access_test { Customer }
import server/scenarios { TestClient, anonymous }
import server/two_worlds
import ./account { id_of, joined, signed_in }
import ./entries
import ./estimates { approve_time, course_time }
import ./finishes { enter_finish, mark_boat }
import ./main { play }
import ./people { invited }
import ./publishing { publish_list }
import ./race_clock { started }
import ./races { scheduled }

// This fails if a user can see or change what's another's, or use what's only for staff. It finds
// each export by itself, and what's meant for every resident is listed here.
test "each route keeps users apart" with scenarios {
  set_time_limit(5m)
  access_test.run(play, set_up_users, [
    :shared("/_calls/account/join"),
    :shared("/_calls/reset/*"),
    :shared("/_calls/races/list /_calls/sheets/one"),
    :shared("/_calls/paddlers/*"),
    :shared_input("/_calls/entries/*", "race_id"),
    :shared("/_calls/estimates/waiting"),
  ])
}

// The test above lets a `:shared` route send anything. This one plays a scene twice, changing only
// a secret, and fails if any route then sends an outsider something different.
test "only staff can tell what a member's email address is" with scenarios {
  set_time_limit(5m)
  two_worlds.run(play, worlds => {
    (admin, (bo, _)) = (signed_in("admin"), invited("bo"))
    _ = worlds.secretly_either(
      owner: admin,
      outsiders: [bo, anonymous()],
      () => admin.post_call(Server.people.invite("Ann", "ann@example.com", :resident)),
      () => admin.post_call(Server.people.invite("Ann", "amy@example.com", :resident)),
    )
  })
}

const only_for_starters = """
  /_calls/people/* /_calls/races/schedule /_calls/races/change /_calls/races/set_called_off
  /_calls/estimates/approve /_calls/estimates/decline /_calls/publishing/* /_calls/finishes/*
  /_calls/race_clock/start /_calls/race_clock/reset /_calls/race_clock/tap /_calls/walk_ups/*
  """

// List what a lower role may use after `except`, so that a route that's added later is refused too.
const only_for_admins = """
  /_calls/people/* except /_calls/people/list /_calls/people/invite /_calls/people/withdraw
  /_calls/people/set_disabled
  """

// This is called for each of two users, on one server. If the test can't make an export work, it
// prints a line to add here, and a release waits for that.
fn set_up_users(name: Str) -> Customer {
  (user, signed_out, admin) = (joined(name), joined("old-{name}"), signed_in("admin"))
  expect signed_out.post("/_calls/sign_out", "").status() == 204
  ((clerk, _), (leaver, leaver_id)) =
    (invited("clerk-{name}", :starter), invited("left-{name}", :starter))
  set_up_races(name, admin, [copy user, copy leaver])
  Customer {
    people: [user],
    staff: [copy admin, copy clerk],  // They may see every user's data.
    staff_only: [only_for_starters],
    refused: [(signed_out, "/_calls/account/me"), (clerk, only_for_admins)],
    leavers: [(leaver, admin.new_call(Server.people.set_disabled(leaver_id, true)))],
  }
}

// Leaves a race at each stage, so that the test has something to try each route on.
fn set_up_races(name: Str, starter: TestClient, paddlers: [TestClient]) {
  [open, published, running] =
    ["open", "published", "running"].map(it => scheduled(starter, "{name} {it}")) else never
  for paddler in paddlers {
    paddler.send(Server.entries.sign_up(open, :rowboat, course_time("25:00")))
    approve_time(starter, id_of(paddler), "18:00")
    for race in [copy published, copy running] {
      paddler.send(Server.entries.sign_up(race, :kayak, none))
    }
  }

  publish_list(starter, published)
  publish_list(starter, running)
  paddlers[0].send(Server.entries.rejoin(published, id_of(paddlers[0])))
  _ = started(starter, running)
  enter_finish(starter, running, name, "18:30")
  mark_boat(starter, running, name, none)
}
