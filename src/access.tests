import calls { Edit, Seen }
import server/access_test { Customer }
import server/scenarios { TestClient, anonymous }
import server/two_worlds
import ../share/craft { Craft }
import ../share/timing { FinishTime }
import ./crossings
import ./entries
import ./finishes
import ./main { play }
import ./paddlers
import ./people
import ./publishing
import ./race_clock
import ./sheets
import ./state { Outcome }
import ./walk_ups
import ./helpers/steps {
  approve_time, course_time, enter_finish, mark_boat, press_id, publish_list, record_crossing,
  scheduled, started, swap_finishes, unname_finish,
}
import ./helpers/users { invited, joined, signed_in }

// This fails if a user can see or change what's another's, or use what's only for staff. It finds
// each export by itself, and what's meant for every resident is listed here.
test "each route keeps users apart" with scenarios {
  set_time_limit(5m)
  access_test.run(play, set_up_users, [
    :shared("/_calls/account/join"),
    :shared("/_calls/reset/*"),
    :shared("/_calls/races/list /_calls/sheets/one"),
    :shared("/_calls/paddlers/*"),
    :shared_input("/_calls/entries/*", "race_id"),
    :shared("/_calls/estimates/waiting"),
  ])
}

// The test above lets a `:shared` route send anything. These play a scene twice, changing only a
// secret, and fail if any route then sends an outsider something different.
test "only staff can tell what a paddler's email address is" with scenarios {
  set_time_limit(5m)
  two_worlds.run(play, worlds => {
    (admin, (bo, bo_id)) = (signed_in("admin"), invited("bo"))
    _ = worlds.secretly_either(
      owner: admin,
      outsiders: [copy bo, anonymous()],
      () => admin.post_call(Server.people.invite("Ann", "ann@example.com", :starter)),
      () => admin.post_call(Server.people.invite("Ann", "amy@example.com", :starter)),
    )

    // Ann is in a race at each stage, and wins one.
    ann_id = id_named(admin, "Ann")
    for id in [copy ann_id, copy bo_id] { approve_time(admin, id, "18:00") }
    [open, published, running, over] =
      ["open", "published", "running", "over"].map(it => scheduled(admin, it)) else never
    for race in [copy open, copy published, copy running, copy over] {
      admin.send(Server.walk_ups.add(race, ann_id, :kayak, none))
      bo.send(Server.entries.sign_up(race, :kayak, none))
      if race != open { publish_list(admin, race) }
    }

    enter_finish(admin, over, "Ann", "17:50")
    enter_finish(admin, over, "bo", "18:10")
    zero = started(admin, running)
    crossing = record_crossing(admin, running, "18:00")

    // The test can't make up these calls, so each outsider tries them here, on Ann's boat.
    lines = admin.send(Server.sheets.one(open)).lines
    time = FinishTime { tenths: 9_000 }
    both: (Outcome?, Outcome?) = (:finished(10_700), :finished(10_900))
    for outsider in [copy bo, anonymous()] {
      _ = outsider.post_call(Server.entries.rejoin(published, ann_id))
      _ = outsider.post_call(Server.entries.rejoin(published, bo_id))
      _ = outsider.post_call(Server.publishing.publish(open, Seen.of(lines)))
      _ = outsider.post_call(Server.finishes.mark(running, ann_id, Seen.of(none), :withdrawn))
      _ = outsider.post_call(Server.race_clock.start(published))
      _ = outsider.post_call(Server.crossings.enter(running, time))
      _ = outsider.post_call(Server.crossings.press(press_id(1), running, zero, time))
      _ = outsider.post_call(Server.crossings.give(crossing, running, ann_id))
      _ = outsider.post_call(Server.crossings.discard(crossing, running))
      _ = outsider.post_call(Server.crossings.take_name_off(over, ann_id, Seen.of(both.0)))
      _ = outsider.post_call(Server.finishes.swap(over, ann_id, bo_id, Seen.of(both)))
      _ = outsider.post_call(Server.race_clock.reset(running, zero))
      _ = outsider.post_call(Server.race_clock.tap(ann_id, running, zero, FinishTime {
        tenths: 9_000,
      }))

      _ = outsider.post_call(Server.finishes.enter(running, ann_id, Edit.of(none, FinishTime {
        tenths: 9_000,
      })))
    }
  })
}

fn id_named(reader: TestClient, name: Str) -> Text {
  everyone = reader.send(Server.paddlers.everyone())
  copy (everyone.first_where(it => it.name == name) else panic("no such paddler")).id
}

// A route that's added later has to refuse a visitor too, unless it's listed here.
const only_for_residents = """
  /_calls/* except /_calls/account/join /_calls/account/sign_in /_calls/reset/* /_calls/session
  /_calls/sign_out
  """

const only_for_starters = """
  /_calls/people/* /_calls/races/schedule /_calls/races/change /_calls/races/call_off
  /_calls/races/put_back_on /_calls/races/removal /_calls/races/remove
  /_calls/estimates/approve /_calls/estimates/decline
  /_calls/publishing/* /_calls/finishes/* /_calls/race_clock/start /_calls/race_clock/reset
  /_calls/race_clock/tap /_calls/walk_ups/* /_calls/crossings/*
  """

// List what a lower role may use after `except`, so that a route that's added later is refused too.
const only_for_admins = """
  /_calls/people/* except /_calls/people/list /_calls/people/invite /_calls/people/withdraw
  /_calls/people/set_disabled
  """

// This is called for each of two users, on one server. If the test can't make an export work, it
// prints a line to add here, and a release waits for that.
fn set_up_users(name: Str) -> Customer {
  (user, signed_out, admin) = (joined(name), joined("old-{name}"), signed_in("admin"))
  expect signed_out.post("/_calls/sign_out", "").status() == 204
  ((clerk, _), (leaver, leaver_id)) =
    (invited("clerk-{name}", :starter), invited("left-{name}", :starter))
  set_up_races(name, admin, [copy user, copy leaver])
  Customer {
    people: [user],
    staff: [copy admin, copy clerk],  // They may see every user's data.
    staff_only: [only_for_starters],
    refused: [(signed_out, only_for_residents), (clerk, only_for_admins)],
    leavers: [(leaver, admin.new_call(Server.people.set_disabled(leaver_id, true)))],
  }
}

// Leaves a race at each stage, so that the test has something to try each route on. It can't try a
// request that only works once, such as publishing, if a later one is about `paddlers`. So they
// come first, and guests do the racing.
fn set_up_races(name: Str, starter: TestClient, paddlers: [TestClient]) {
  [open, published, running] =
    ["open", "published", "running"].map(it => scheduled(starter, "{name} {it}")) else never
  for paddler in paddlers {
    paddler.send(Server.entries.sign_up(open, :rowboat, course_time("25:00")))
  }

  guest: Text = "{name} guest"
  starter.send(Server.walk_ups.add_guest(running, guest, :kayak, course_time("18:00")))
  guest_id = id_named(starter, guest)
  rival: Text = "{name} rival"
  starter.send(Server.walk_ups.add_guest(running, rival, :kayak, course_time("18:00")))
  starter.send(Server.walk_ups.add(published, guest_id, :kayak, none))
  publish_list(starter, published)
  starter.send(Server.entries.rejoin(published, guest_id))
  approve_time(starter, guest_id, "19:00")
  for craft in [Craft.paddleboard, :rowboat] {
    starter.send(Server.entries.withdraw(open, guest_id))
    starter.send(Server.walk_ups.add(open, guest_id, craft, course_time("24:00")))
  }

  publish_list(starter, running)
  zero = started(starter, running)
  starter.send(Server.race_clock.tap(guest_id, running, zero, FinishTime { tenths: 9_000 }))
  enter_finish(starter, running, guest, "18:30")
  mark_boat(starter, running, guest, none)
  starter.send(Server.crossings.press(press_id(1), running, zero, FinishTime { tenths: 9_000 }))
  [named, stray] = ["18:40", "18:50"].map(it => record_crossing(starter, running, it)) else never
  starter.send(Server.crossings.give(named, running, guest_id))
  starter.send(Server.crossings.discard(stray, running))
  enter_finish(starter, running, rival, "19:00")
  swap_finishes(starter, running, guest, rival)
  unname_finish(starter, running, rival)
}
