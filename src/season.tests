// Plays untidy seasons on the server and on the model in club_model.tests. They have to accept and
// refuse the same steps, and show the same starts, places, winners and expected times.
import calls { CallError, Edit, Seen }
import random
import time
import server/scenarios { TestClient, kill, start }
import ../share/craft { Craft }
import ../share/timing { CourseTime, FinishTime, Seconds, Tenths }
import ./club_model { Club, Step, due_on, middle }
import ./crossings
import ./entries
import ./estimates
import ./finishes
import ./handicap { Basis }
import ./main { play }
import ./paddlers
import ./race_clock
import ./races { Removal }
import ./sheets
import ./state { Details, Outcome }
import ./walk_ups
import ./helpers/clocks { wait_until }
import ./helpers/readouts { estimate }
import ./helpers/steps { call_off_race, publish_list }
import ./helpers/users { id_of, joined, signed_in }

const names: [Str] = ["Ann", "Bo", "Cy", "Di"]

// ## Making up a season

data Season { rng: random.Rng, club: Club = Club {}, steps: List<Step> = [] }

// Steps that are drawn blindly would seldom give anyone three times. So each race goes through its
// stages in order, with some surprises after each.
fn season(seed: u64) -> List<Step> {
  var season = Season { rng: random.new(seed) }
  for race in 0..12 {
    season.take_step(:schedule(race))
    for paddler in 0..names.size {
      if season.rng.below(5) > 0 {
        season.take_step(:sign_up(race, paddler, season.any_craft()))
      }
    }

    season.add_surprises()
    for paddler, craft in copy season.club.races[race].sign_ups {
      if season.club.basis(paddler, craft).is_empty() {
        season.take_step(:approve(paddler, craft, season.any_estimate()))
      }
    }

    season.take_step(:publish(race))

    // The race falls due while the paddlers are changing their minds.
    if season.rng.below(2) == 0 { season.take_step(:wait(due_on(race) - season.club.now - 3)) }
    if season.rng.below(3) == 0 {
      season.take_step(:start_clock(race))

      // The clock then passes a whole minute, when a start from an estimate is likely to be.
      season.take_step(:wait(60 * season.rng.below(4) + 6))
    }

    for paddler in 0..names.size { season.change_mind(race, paddler) }
    season.add_surprises()
    if season.rng.below(2) == 0 { season.time_a_bunch(race) }
    for boat in copy season.club.races[race].boats {
      if boat.outcome is none {
        season.take_step(:record(race, boat.paddler, :finished(season.any_reading(race))))
      }
    }

    season.add_surprises()
    for _ in 0..2 { season.put_right() }
  }

  season.steps
}

fn Season.take_step(edit self, step: Step) {
  _ = @club.take_step(step)
  @steps.push(step)
}

// Someone who isn't on the list asks for a late entry, and someone who is may drop out.
fn Season.change_mind(edit self, race: Int, paddler: Int) {
  if not @club.races[race].sign_ups.has(paddler) {
    @take_step(:add(race, paddler, @any_craft()))
  } else if @rng.below(8) == 0 {
    @take_step(:withdraw(race, paddler))
    if @rng.below(2) == 0 { @take_step(:rejoin(race, paddler)) }
  }
}

// The times come first, with a stray among them, and the names in any order.
fn Season.time_a_bunch(edit self, race: Int) {
  @take_step(:cross(race, Tenths([9, 10, 609, 610][@rng.below(4)])))
  for _ in 0..names.size { @take_step(:cross(race, @any_reading(race))) }
  for _ in 0..names.size + 1 {
    @take_step(:give(race, @any_crossing(race), @rng.below(names.size)))
  }

  for reading in copy @club.races[race].waiting {
    if @rng.below(8) > 0 { @take_step(:discard(race, reading)) }
  }
}

fn Season.put_right(edit self) {
  (race, paddler) = (@any_race(), @rng.below(names.size))
  step: Step = match @rng.below(8) {
    0 => :cross(race, @any_reading(race))
    1 => :give(race, @any_crossing(race), paddler)
    2 => :discard(race, @any_crossing(race))
    3..=4 => :take_name_off(race, paddler)
    else => :swap(race, paddler, @rng.below(names.size))
  }

  @take_step(step)
}

// Half the time it's the latest.
fn Season.any_race(edit self) -> Int {
  if @rng.below(2) == 0 { @club.races.size - 1 } else { @rng.below(@club.races.size) }
}

// It's one that waits, if any does.
fn Season.any_crossing(edit self, race: Int) -> Tenths {
  waiting = copy @club.races[race].waiting
  if waiting.is_empty() { @any_reading(race) } else { waiting[@rng.below(waiting.size)] }
}

fn Season.add_surprises(edit self) {
  for _ in 0..3 {
    race = @any_race()
    (paddler, craft) = (@rng.below(names.size), @any_craft())
    step: Step = match @rng.below(21) {
      0..=2 => :move(race, @rng.below(16) - 3)
      3 => :call_off(race, @rng.below(2) == 0)
      4 => :approve(paddler, craft, @any_estimate())
      5 => :sign_up(race, paddler, craft)
      6..=8 => :add(race, paddler, craft)
      9 => :publish(race)
      10..=11 => :withdraw(race, paddler)
      12 => :rejoin(race, paddler)
      13 => :start_clock(race)
      14..=16 => :record(race, paddler, :finished(@any_reading(race)))
      17..=18 => :record(
        race,
        paddler,
        [
          none,
          some(Outcome.withdrawn),
          some(Outcome.did_not_finish),
          some(Outcome.finished(15)),
        ][@rng.below(4)],
      )
      19 => :remove(race)
      else => :restart
    }

    @take_step(step)
  }
}

fn Season.any_craft(edit self) -> Craft {
  [
    Craft.kayak,
    :kayak,
    :kayak,
    :kayak,
    :paddleboard,
    :paddleboard,
    :paddleboard,
    :rowboat,
  ][@rng.below(8)]
}

fn Season.any_estimate(edit self) -> Int { 900 + 60 * @rng.below(6) }

// There are few of these, so that some races end in a dead heat.
fn Season.any_reading(edit self, race: Int) -> Tenths {
  expected = @club.races[race].boats.map(it => middle(it.basis)).max() else 1_200
  Tenths(10 * expected + [-406, -95, 0, 1, 234, 555][@rng.below(6)])
}

// ## Playing it on the server

data Dock {
  starter: TestClient,
  clients: List<TestClient>,
  ids: List<Text>,
  races: List<Text> = [],
}

fn moment(seconds: Int) -> Moment {
  (time.parse("2027-03-01T00:00:00Z") else never) + 1s * seconds
}

fn details_on(day: Int) -> Details {
  Details { name: "Pursuit", starts_at: moment(due_on(day)), notes: "" }
}

// `club` is as it was before the step, and stands for what's on the sender's screen.
fn Dock.send(edit self, club: Club, step: Step) {
  // A clock is started on the second and read on the half, so a call's own delay never matters.
  wait_until(moment(club.now + 1) + if step is :start_clock(_) { 0s } else { 500ms })
  match step {
    :schedule(day) => @races.push(@starter.send(Server.races.schedule(details_on(day))))
    :move(race, day) => {
      change = Edit.of(details_on(club.races[race].day), details_on(day))
      _ = @starter.send(Server.races.change(@races[race], change))
    }
    :call_off(race, true) => call_off_race(@starter, @races[race])
    :call_off(race, false) => @starter.send(Server.races.put_back_on(@races[race]))
    :remove(race) => {
      Details { name, starts_at, .. } = details_on(club.races[race].day)
      boats = club.races[race].sign_ups.map((paddler, craft) => (copy @ids[paddler], craft))
      seen = Seen.of(Removal { name, starts_at, boats: boats.sorted_by(it => it.0[..]) })
      @starter.send(Server.races.remove(@races[race], seen))
    }
    :approve(paddler, craft, seconds) => {
      seen = Seen.of(estimate(@starter, @ids[paddler], craft))
      @starter.send(Server.estimates.approve(seen, CourseTime { seconds: Seconds(seconds) }))
    }
    :sign_up(race, paddler, craft) => {
      // This is never approved, so it mustn't turn up in a start.
      guess = if club.basis(paddler, craft).size < 3 { CourseTime { seconds: 3_000 } } else { none }
      @clients[paddler].send(Server.entries.sign_up(@races[race], craft, guess))
    }
    :add(race, paddler, craft) =>
      @starter.send(Server.walk_ups.add(@races[race], @ids[paddler], craft, none))
    :publish(race) => publish_list(@starter, @races[race])
    :withdraw(race, paddler) =>
      @clients[paddler].send(Server.entries.withdraw(@races[race], @ids[paddler]))
    :rejoin(race, paddler) =>
      @clients[paddler].send(Server.entries.rejoin(@races[race], @ids[paddler]))
    :start_clock(race) => @starter.send(Server.race_clock.start(@races[race]))
    :record(race, paddler, outcome) => {
      was = club.races[race].outcome_of(paddler)
      if outcome is some(:finished(tenths)) {
        change = Edit.of(was?.finish().map(it => FinishTime { tenths: it }), FinishTime { tenths })
        _ = @starter.send(Server.finishes.enter(@races[race], @ids[paddler], change))
      } else {
        @starter.send(Server.finishes.mark(@races[race], @ids[paddler], Seen.of(was), outcome))
      }
    }
    :cross(race, tenths) =>
      _ = @starter.send(Server.crossings.enter(@races[race], FinishTime { tenths }))
    :give(race, reading, paddler) =>
      @starter.send(Server.crossings.give(@crossing_id(race, reading), @races[race], @ids[paddler]))
    :discard(race, reading) =>
      @starter.send(Server.crossings.discard(@crossing_id(race, reading), @races[race]))
    :take_name_off(race, paddler) => {
      seen = Seen.of(club.races[race].outcome_of(paddler))
      _ = @starter.send(Server.crossings.take_name_off(@races[race], @ids[paddler], seen))
    }
    :swap(race, first, second) => {
      seen = Seen.of((club.races[race].outcome_of(first), club.races[race].outcome_of(second)))
      @starter.send(Server.finishes.swap(@races[race], @ids[first], @ids[second], seen))
    }
    :wait(_) => {}
    :restart => {
      kill()
      start([])
    }
  }
}

fn Dock.crossing_id(self, race: Int, reading: Tenths) -> Text {
  unnamed = @starter.send(Server.sheets.one(@races[race])).results.unnamed
  unnamed.first_where(it => it.finish == reading)?.id else "no such crossing"
}

fn Dock.accepts(edit self, club: Club, step: Step) -> Bool {
  @send(club, step) catch CallError(refusal) {
    expect refusal.kind is :invalid | :not_found
    return false
  }

  true
}

fn as_basis(times: [Int]) -> Basis {
  match times.map(it => Seconds(it))[..] {
    [last, second, third] => :times(last, second, third)
    [seconds] => :estimate(seconds)
    else => panic("a boat has three times or an estimate")
  }
}

fn Dock.compare_race(self, club: Club, race: Int) {
  if club.races[race].is_removed {
    expect @clients[0].send(Server.sheets.one(@races[race])) fails e
      and e.message == "This race was removed from the calendar."
    return
  }

  sheet = @clients[0].send(Server.sheets.one(@races[race]))
  boats = club.start_list(race).sorted_by(it => (it.leaves_at, it.paddler))
  expect sheet.lines.map(it => (copy it.paddler, it.craft, it.basis, Int(it.leaves_at), it.outcome))
    == boats.map(
      it => (Text(names[it.paddler]), it.craft, as_basis(it.basis), it.leaves_at, it.outcome)
    )
  model = club.races[race]
  expect (sheet.stage is :finished) == model.is_over()
  expect sheet.results.unnamed.map(it => it.finish) == model.waiting.sorted()
  expect sheet.results.unnamed.all(it => it.place == model.place(it.finish))
  expect sheet.results.finishers.all(it => it.place == model.place(it.finish))
}

fn Dock.compare_everything(self, club: Club) {
  listings = @clients[0].send(Server.races.list())
  expect listings.size == club.races.count(it => not it.is_removed)
  for number, race in club.races {
    @compare_race(club, number)
    if race.is_removed { continue }
    listing = listings.first_where(it => it.id == @races[number]) else panic("it isn't listed")
    expect listing.winners.sorted() == race.winners().sorted().map(it => Text(names[it]))
  }

  everyone = @clients[0].send(Server.paddlers.everyone())
  for paddler, id in @ids {
    row = everyone.first_where(it => it.id == id) else panic("they aren't listed")
    expect row.wins == club.races.count(it => it.winners().has(paddler))
    for craft in Craft.all {
      basis = club.basis(paddler, craft)
      expected = [row.kayak, row.paddleboard, row.rowboat][Int(craft)]
      expect expected.map(it => Int(it)) == if basis.is_empty() { none } else { middle(basis) }
    }
  }
}

test "the server agrees with a plain model all through an untidy season" (seed: u64)
    with scenarios {
  set_time_limit(5m)
  play(() => {
    clients = names.map(it => joined(it))
    var dock = Dock { starter: signed_in("admin"), ids: clients.map(it => id_of(it)), clients }
    var club = Club {}
    for at, step in season(seed) {
      is_accepted = dock.accepts(club, step)
      expect (at, step, is_accepted) == (at, step, club.take_step(step))
      if step is :schedule(_) { dock.compare_everything(club) }
      dock.compare_race(club, club.races.size - 1)
    }

    dock.compare_everything(club)
  })
}

// ## What the seasons have in them

type Event =
  | start_from_three_times
  | three_times_in_two_crafts
  | correction_that_matters
  | new_date_that_matters
  | late_entry
  | late_entry_under_way
  | late_entry_refused
  | late_entry_behind_the_clock
  | withdrawal_from_a_list
  | comeback
  | withdrawal_refused
  | withdrawal_when_due
  | dead_heat
  | named_behind_a_crossing
  | boat_left_too_late
  | win_held_up
  | race_reopened
  | swap_of_the_winner
  | removal_with_boats
  | removal_refused

fn Club.bases(self) -> List<List<Int>> {
  List.filled_by(
    names.size * Craft.all.size,
    i => @basis(i % names.size, Craft.all[i / names.size]),
  )
}

fn has_happened(event: Event, before: Club, step: Step, after: Club) -> Bool {
  match (event, step) {
    (:start_from_three_times, :publish(race)) =>
      after.races[race].boats.any(it => it.basis.size == 3)
    (:three_times_in_two_crafts, :sign_up(_, paddler, _)) =>
      Craft.all.count(it => after.basis(paddler, it).size == 3) >= 2
    (:correction_that_matters, :record(race, _, _)) =>
      before.races[race].is_over() and before.bases() != after.bases()
    (:new_date_that_matters, :move(_, _)) => before.bases() != after.bases()
    (:late_entry, :add(race, _, _)) => after.races[race].boats.size > before.races[race].boats.size
    (:late_entry_under_way, :add(race, _, _)) =>
      before.races[race].zero is not none and before.races != after.races
    (:late_entry_refused, :add(race, _, _)) =>
      before.races[race].is_published() and before.races == after.races
    (:late_entry_behind_the_clock, :add(race, _, _)) => {
      var untimed = copy before
      untimed.races[race].zero = none
      before.races == after.races and not before.races[race].is_over() and untimed.take_step(step)
    }
    (:withdrawal_from_a_list, :withdraw(race, _)) =>
      before.races[race].boats != after.races[race].boats
    (:comeback, :rejoin(_, _)) => before.races != after.races
    (:withdrawal_refused, :withdraw(race, _)) => before.races[race].is_over()
    (:withdrawal_when_due, :withdraw(number, paddler)) => {
      race = before.races[number]
      after.is_due(race.day)
        and not race.has_begun()
        and race.boats.any(it => it.paddler == paddler)
    }
    (:dead_heat, :record(race, _, _)) => after.races[race].winners().size > 1
    (:named_behind_a_crossing, :give(race, reading, _)) =>
      before.races != after.races and after.races[race].waiting.any(it => it < reading)
    (:boat_left_too_late, :give(race, reading, paddler)) => before.races[race].waiting.has(reading)
      and after.races[race].boats.any(it => it.paddler == paddler and it.outcome is none)
    (:win_held_up, :record(race, _, _)) => not after.races[race].waiting.is_empty()
      and after.races[race].boats.all(it => it.outcome is not none)
    (:race_reopened, :cross(race, _)) => before.races[race].is_over()
    (:swap_of_the_winner, :swap(race, _, _)) =>
      before.races[race].winners() != after.races[race].winners()
    (:removal_with_boats, :remove(race)) =>
      after.races[race].is_removed and not before.races[race].sign_ups.is_empty()
    (:removal_refused, :remove(race)) => not after.races[race].is_removed
    else => false
  }
}

// Otherwise the comparison could pass by never reaching the hard cases.
test "each hard case comes up in at least a third of the seasons" {
  event = each(Event.all)
  var seasons_with_it = 0
  for seed in 0..30 {
    var club = Club {}
    for step in season(u64(seed)) {
      before = copy club
      _ = club.take_step(step)
      if has_happened(event, before, step, club) {
        seasons_with_it += 1
        break
      }
    }
  }

  expect seasons_with_it >= 10
}
