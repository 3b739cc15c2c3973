// These tests break each rule in `State.rules` on purpose. The mutations never do, so nothing else
// would notice if a rule were weakened or removed.

import ./start_list { Boat }
import ./helpers/fleets { kayak }

// Each edit is made at the epoch.
fn race_in(delay: Duration) -> Race {
  Race { details: Details { name: "Spring", starts_at: Moment.epoch() + delay, notes: "" } }
}

fn removed(race: Race) -> Race { Race { ..race, is_removed: true } }

fn sample() -> State {
  var db = State {}
  for (id, name) in [("ann", "Ann"), ("old_ann", "Ann"), ("zoe", "Zoé"), ("al", "Al")] {
    db.names.insert(id, UserName(name))
  }

  for (id, seconds) in [("ann", 900), ("cy", 700), ("ed", 1_300), ("vi", 800)] {
    db.approvals.insert((id, "kayak"), Approval { seconds: Seconds(seconds), starter_id: "sam" })
  }

  db.approvals.insert(("ann", "rowboat"), Approval { seconds: 1_100, starter_id: "sam" })
  db.races.insert("open", race_in(1ms))
  db.races.insert("pair", race_in(1h))
  db.races.insert("due", race_in(0s))
  for id in ["published", "nearly_off", "off", "timed", "swamped", "finishing", "bunched"] {
    db.races.insert(id, Race {
      ..race_in(match id {
        "nearly_off" => 1ms
        "off" => 0s
        else => 1h
      }),
      clock_zero: if id == "timed" { Moment.epoch() } else { none },
    })

    db.start_lists.insert(id, list(boats()))
    db.outcomes.insert((id, "bo"), :withdrawn)
  }

  db.races.insert("running", Race { ..race_in(1h), clock_zero: Moment.epoch() - 400s })
  db.start_lists.insert("running", list(boats()))
  db.races.insert("stormy", Race { ..race_in(1h), is_called_off: true })
  db.start_lists.insert("stormy", list(boats()))
  db.races.insert("twin", removed(race_in(1h)))
  db.outcomes.insert(("swamped", "di"), :did_not_finish)
  db.outcomes.insert(("finishing", "di"), :finished(12_000))
  for id in ["open", "pair", "due", "published", "twin"] { db.entries.insert((id, "ann"), :kayak) }
  db.entries.insert(("pair", "cy"), :kayak)
  db.crossings.insert(("bunched", "waiting"), crossing(:waiting))
  db.crossings.insert(("finishing", "named"), crossing(:given_to("di")))
  db.crossings.insert(("published", "stray"), crossing(:discarded))
  add_record(edit db)
  db
}

fn crossing(fate: Fate, tenths: Tenths = 12_000) -> Crossing { Crossing { tenths, fate } }

// By date, Vi's kayak times are 940, 930, 920 and then 910. Her latest race was in a rowboat.
fn add_record(edit db: State) {
  record: [(Str, Duration, Craft, Tenths)] = [
    ("a", 2h, :kayak, 9_100),
    ("b", 5h, :kayak, 9_400),
    ("c", 1h, :rowboat, 9_500),
    ("d", 3h, :kayak, 9_200),
    ("e", 4h, :kayak, 9_300),
  ]

  for (id, age, craft, finish) in record {
    db.races.insert(id, race_in(0s - age))
    db.start_lists.insert(id, list([Boat { ..kayak("vi", 800), craft }]))
    db.outcomes.insert((id, "vi"), :finished(finish))
  }
}

fn boats() -> List<Boat> { [kayak("ann", 900), kayak("bo", 1_200), kayak("di", 600)] }

fn list(entered: [Boat]) -> StartList { start_list.stagger(entered) else panic("no boats") }

// Returns the first rule that `user_id` would break by this edit to the sample. Sam is the starter,
// and Al and Ada are admins.
fn broken_rule(user_id: Str, make_edit: fn(edit State)) -> Text? {
  role: Role = match user_id {
    "sam" => :starter
    "al" | "ada" => :admin
    else => :resident
  }

  before = sample()
  var after = copy before, tx = saved_state.fake_tx(user_id, Moment.epoch(), role.rank())
  make_edit(edit after)
  saved_state.run_rules(before, after, edit tx)
  tx.broken_rule.map(it => Text(it.text()))
}

fn is_allowed(user_id: Str, make_edit: fn(edit State)) -> Bool {
  broken_rule(user_id, make_edit) is none
}

fn broken_by_late_entry(boat: Boat) -> Text? {
  broken_rule("sam", db => db.start_lists.put("published", list(boats() + [copy boat])))
}

fn is_only_for_starter(make_edit: fn(edit State)) -> Bool {
  is_allowed("sam", make_edit) and not is_allowed("ann", make_edit)
}

test "only the starter can set someone else's name" {
  expect is_allowed("ann", db => db.names.put("ann", "Annie"))
  expect is_only_for_starter(db => db.names.put("bo", "Bob"))
}

test "no request gives a paddler a name that another has" {
  rule = "no request gives a paddler a name that another has"
  name: UserName = each("Zoé", " ZOÉ ", "Zoe\u{301}")
  for (sender, id) in [("ann", "ann"), ("bo", "bo"), ("sam", "sam"), ("al", "al"), ("al", "bo")] {
    expect broken_rule(sender, db => db.names.put(id, name)) == rule
  }

  expect is_allowed("zoe", db => db.names.put("zoe", name))
  expect is_allowed("ann", db => db.names.put("ann", "Zoe"))
  expect broken_rule("sam", db => {
    for id in ["bo", "cy"] { db.names.put(id, "Flo") }
  }) == rule
}

test "a name that's already shared can be kept, and the settings' admin can have any" {
  expect is_allowed("ann", db => db.names.put("ann", each("Ann", "ANN", "Ann B")))
  expect is_allowed("ada", db => db.names.put("ada", "Ann"))
}

test "only the starter can schedule or change a race" {
  expect is_only_for_starter(db => db.races.put(each("open", "new"), Race {
    ..race_in(1h),
    is_called_off: true,
  }))
}

test "not even the starter can delete a race's row" {
  expect not is_allowed("sam", db => db.races.remove(each("open", "finishing", "twin")))
}

test "only the starter can remove a race from the calendar" {
  expect is_only_for_starter(db => db.races.put("pair", removed(race_in(1h))))
}

test "no race is both published and removed" {
  rule = "no race is both published and removed"
  for id in ["published", "stormy", "timed", "finishing", "bunched"] {
    expect broken_rule("sam", db => db.races.put(id, removed(db.races.get(id) else never))) == rule
  }

  expect broken_rule("sam", db => db.start_lists.put("twin", list([kayak("ann", 900)]))) == rule
}

test "a removed race never changes, and neither do its sign-ups" {
  rule = "a removed race never changes, and neither do its sign-ups"
  for race in [race_in(1h), removed(race_in(2h))] {
    expect broken_rule("sam", db => db.races.put("twin", race)) == rule
  }

  expect broken_rule(each("bo", "sam"), db => db.entries.put(("twin", "bo"), :kayak)) == rule
  expect broken_rule("ann", db => db.entries.remove(("twin", "ann"))) == rule
}

test "a race that has results isn't called off, and its clock isn't changed" {
  for stopped in [
    Race { ..race_in(1h), is_called_off: true },
    Race { ..race_in(1h), clock_zero: Moment.epoch() + 1s },
  ] {
    expect is_allowed("sam", db => db.races.put("timed", stopped))
    expect is_allowed("sam", db => db.races.put("published", stopped))
    expect not is_allowed(
      "sam",
      db => db.races.put(each("swamped", "finishing", "bunched"), stopped),
    )
  }

  expect is_allowed("sam", db => db.races.put("finishing", race_in(2h)))
}

test "nothing is recorded for a race that's called off" {
  outcome: Outcome = each(:finished(9_000), :withdrawn)
  expect not is_allowed("sam", db => db.outcomes.put(("stormy", "ann"), outcome))
}

test "no crossing is added to a race that's called off" {
  expect broken_rule("sam", db => db.crossings.put(("stormy", "new"), crossing(:waiting)))
    == "no crossing is added to a race that's called off"
}

test "a resident only suggests their own estimates" {
  expect is_allowed("ann", db => db.suggestions.put(("ann", "kayak"), 900))
  expect is_only_for_starter(db => db.suggestions.put(("bo", "kayak"), 900))
}

test "only the starter can approve an estimate" {
  approval = Approval { seconds: 950, starter_id: "sam" }
  expect is_only_for_starter(db => db.approvals.put(("ann", "kayak"), approval))
  by_ann = Approval { ..approval, starter_id: "ann" }
  expect not is_allowed("ann", db => db.approvals.put(("ann", "kayak"), by_ann))
}

test "an approval names the starter who gave it" {
  approval = Approval { seconds: 950, starter_id: "ann" }
  expect not is_allowed("sam", db => db.approvals.put(("ann", "kayak"), approval))
}

test "a resident only changes their own entry" {
  expect is_allowed("ann", db => db.entries.put(("open", "ann"), :rowboat))
  expect is_only_for_starter(db => db.entries.put(("open", "bo"), :kayak))
}

test "not even the starter changes the craft of someone else's sign-up" {
  expect broken_rule("sam", db => db.entries.put(("open", "ann"), :rowboat))
    == "only the paddler changes the craft of their sign-up"
  expect is_allowed("sam", db => db.entries.remove(("open", "ann")))
}

test "once an unpublished race is due, a resident can leave, but only the starter signs anyone up" {
  expect is_allowed("ann", db => db.entries.remove(("due", "ann")))
  expect not is_allowed("ann", db => db.entries.put(("due", "ann"), :rowboat))
  expect is_allowed("sam", db => db.entries.put(("due", "bo"), :kayak))
  expect not is_allowed("bo", db => db.entries.put(("due", "bo"), :kayak))
}

test "the sign-ups are closed to everyone once the list is published" {
  user_id = each("ann", "sam")
  expect not is_allowed(user_id, db => db.entries.put(("published", "ann"), :rowboat))
  expect not is_allowed(user_id, db => db.entries.remove(("published", "ann")))
}

test "only the starter can publish a start list" {
  expect is_only_for_starter(db => db.start_lists.put("open", list([kayak("ann", 900)])))
}

test "a list is published with just those who signed up, in the craft that they chose" {
  rule = "a list is published with just those who signed up, in the craft that they chose"
  (ann, cy) = (kayak("ann", 900), kayak("cy", 700))
  ann_rowing = Boat { paddler_id: "ann", craft: :rowboat, basis: :estimate(1_100) }
  expect broken_rule("sam", db => db.start_lists.put("pair", list([copy ann, copy cy]))) is none
  for wrong in [
    list([copy ann]),
    list([copy ann, copy cy, kayak("ed", 1_300)]),
    list([ann_rowing, copy cy]),
  ] {
    expect broken_rule("sam", db => db.start_lists.put("pair", wrong)) == rule
  }
}

test "not even the starter can shift or remove a published start" {
  rule = "a published start never shifts"
  expect broken_rule("sam", db => db.start_lists.remove("published")) == rule
  by_times = Boat { paddler_id: "ann", craft: :kayak, basis: :times(901, 901, 901) }
  for changed in [
    list([kayak("ann", 900)]),
    list([by_times, kayak("bo", 1_200), kayak("di", 600)]),
    list(boats() + [kayak("ed", 1_300)]),
  ] {
    expect broken_rule("sam", db => db.start_lists.put("published", changed)) == rule
  }
}

// The clock reads 6:40, which is the start of a boat that's expected in 13:20.
test "no late entry gets a start that the running clock has reached" {
  for seconds in [799, 800, 801] {
    broken = broken_rule("sam", db => {
      db.approvals.put(("cy", "kayak"), Approval { seconds: Seconds(seconds), starter_id: "sam" })
      db.start_lists.put("running", list(boats() + [kayak("cy", Seconds(seconds))]))
    })

    rule = "no late entry gets a start that the running clock has reached"
    expect if seconds < 800 { broken is none } else { broken == rule }
  }
}

test "a clock is only started once the list is published, and from before zero" {
  counting_down = Race { ..race_in(1h), clock_zero: Moment.epoch() + 1ms }
  at_zero = Race { ..race_in(1h), clock_zero: Moment.epoch() }
  expect is_allowed("sam", db => db.races.put("published", counting_down))
  expect not is_allowed("sam", db => db.races.put(each("open", "new"), counting_down))
  expect not is_allowed("sam", db => db.races.put(each("published", "running"), at_zero))
}

test "a resident only withdraws themselves" {
  expect is_allowed("ann", db => db.outcomes.put(("published", "ann"), :withdrawn))
  expect is_allowed("bo", db => db.outcomes.remove(("published", "bo")))
  expect is_only_for_starter(db => db.outcomes.put(("published", "di"), :withdrawn))
  expect is_only_for_starter(db => db.outcomes.remove(("published", "bo")))
}

test "a resident may withdraw or come back until the last moment before the race is due" {
  expect is_allowed("ann", db => db.outcomes.put(("nearly_off", "ann"), :withdrawn))
  expect is_allowed("bo", db => db.outcomes.remove(("nearly_off", "bo")))
}

test "once a race is due, on the clock or has a result, only the starter records who withdrew" {
  id = each("off", "timed", "swamped", "finishing", "bunched")
  expect is_only_for_starter(db => db.outcomes.put((id, "ann"), :withdrawn))
  expect is_allowed("sam", db => db.outcomes.remove((id, "bo")))
  expect not is_allowed("bo", db => db.outcomes.remove((id, "bo")))
}

test "only the starter can enter, correct or remove a finish" {
  expect is_only_for_starter(
    db => db.outcomes.put(("published", "ann"), each(:finished(9_000), :did_not_finish))
  )
  expect not is_allowed(
    "di",
    db => db.outcomes.put(("finishing", "di"), each(:finished(9_000), :withdrawn)),
  )
  expect not is_allowed("di", db => db.outcomes.remove(("finishing", "di")))
}

test "a finish belongs to a start, and comes after it" {
  expect is_allowed("sam", db => db.outcomes.put(("published", "ann"), :finished(3_010)))
  expect not is_allowed("sam", db => db.outcomes.put(("published", "ann"), :finished(3_009)))
  expect not is_allowed(
    "sam",
    db => db.outcomes.put((each("open", "published"), "cy"), :finished(9_000)),
  )
}

test "nobody has two starts in one race" {
  (rule, ann) = ("nobody has two starts in one race", kayak("ann", 900))
  expect broken_by_late_entry(kayak("cy", 700)) is none
  expect broken_by_late_entry(ann) == rule
  expect broken_rule("sam", db => db.start_lists.put("open", list([copy ann, copy ann]))) == rule
}

test "no start comes from an estimate that isn't approved" {
  rule = "no start comes from an estimate that isn't approved"
  for boat in [kayak("cy", 701), kayak("flo", 700), Boat { ..kayak("cy", 700), craft: :rowboat }] {
    expect broken_rule("sam", db => db.start_lists.put("open", list([copy boat]))) == rule
    expect broken_by_late_entry(boat) == rule
  }
}

test "a start comes from the paddler's last three times in that craft, and no others" {
  rule = "a start comes from the paddler's last three times, if they have three"
  fair = Boat { paddler_id: "vi", craft: :kayak, basis: :times(910, 920, 930) }
  expect broken_by_late_entry(fair) is none
  for boat in [
    Boat { ..fair, basis: :times(920, 930, 940) },  // leaves out the latest
    Boat { ..fair, basis: :times(910, 920, 940) },  // skips one
    Boat { ..fair, basis: :times(950, 910, 920) },  // counts the rowboat's
    Boat { ..fair, basis: :estimate(800) },         // approved, but outgrown
    Boat { ..fair, craft: :rowboat },
    Boat { ..fair, paddler_id: "cy" },
  ] {
    expect broken_by_late_entry(boat) == rule
  }
}

test "only the starter can record or discard a crossing" {
  expect is_only_for_starter(db => db.crossings.put(("published", "new"), crossing(:waiting)))
  expect is_only_for_starter(db => db.crossings.put(("bunched", "waiting"), crossing(:discarded)))
}

test "a new crossing waits, at 0:01 or later, in a published race" {
  expect is_allowed("sam", db => db.crossings.put(("published", "new"), crossing(:waiting, 10)))
  (race_id, wrong) = each(
    ("published", crossing(:waiting, 9)),
    ("published", crossing(:discarded)),
    ("open", crossing(:waiting)),
  )
  expect broken_rule("sam", db => db.crossings.put((race_id, "new"), wrong))
    == "a new crossing waits, at 0:01 or later, in a published race"
}

test "a saved crossing is never lost, changed or used twice" {
  rule = "a saved crossing is never lost, changed or used twice"
  for key in [("bunched", "waiting"), ("finishing", "named"), ("published", "stray")] {
    expect broken_rule("sam", db => db.crossings.remove(key)) == rule
    expect broken_rule("sam", db => db.crossings.put(key, crossing(:waiting, 12_001))) == rule
  }

  for key in [("finishing", "named"), ("published", "stray")] {
    fate: Fate = each(:waiting, :given_to("ann"))
    expect broken_rule("sam", db => db.crossings.put(key, crossing(fate))) == rule
  }
}

fn put_named_crossing(edit db: State, paddler_id: Str, finish: Tenths?) {
  db.crossings.put(("bunched", "waiting"), crossing(:given_to(paddler_id)))
  if finish is some(tenths) { db.outcomes.put(("bunched", paddler_id), :finished(tenths)) }
}

test "a named crossing becomes the finish of a boat that had no outcome, at exactly its reading" {
  expect is_only_for_starter(db => put_named_crossing(edit db, "ann", 12_000))
  (paddler_id, finish): (Str, Tenths?) = each(("ann", none), ("ann", 12_001), ("bo", 12_000))
  expect broken_rule("sam", db => put_named_crossing(edit db, paddler_id, finish))
    == "a named crossing becomes the finish of a boat that had no outcome, at exactly its reading"
}
