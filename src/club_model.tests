// A plain model of the races, written from SPEC.md, README.md and NOTES.md. It calls none of the
// server's code, so that one slip can't be in both. Races and paddlers go by their number.
import ../share/craft { Craft }
import ../share/timing { Tenths }
import ./state { Outcome }

// The paddler sends `sign_up`, `withdraw` and `rejoin`, and a starter sends the rest. Each step
// takes a second. A crossing goes by its reading.
pub type Step =
  | schedule(day: Int)
  | move(race: Int, day: Int)
  | call_off(race: Int, is_called_off: Bool)
  | remove(race: Int)
  | approve(paddler: Int, craft: Craft, seconds: Int)
  | sign_up(race: Int, paddler: Int, craft: Craft)
  | add(race: Int, paddler: Int, craft: Craft)
  | publish(race: Int)
  | withdraw(race: Int, paddler: Int)
  | rejoin(race: Int, paddler: Int)
  | start_clock(race: Int)
  | record(race: Int, paddler: Int, outcome: Outcome?)
  | cross(race: Int, reading: Tenths)
  | give(race: Int, reading: Tenths, paddler: Int)
  | discard(race: Int, reading: Tenths)
  | take_name_off(race: Int, paddler: Int)
  | swap(race: Int, first: Int, second: Int)
  | wait(seconds: Int)
  | restart

// Times are in seconds from the midnight that begins day 0. Races are at six in the evening.
pub fn due_on(day: Int) -> Int { (24 * day + 18) * 3_600 }

// `basis` is three times, newest first, or one estimate.
pub data ModelBoat {
  paddler: Int,
  craft: Craft,
  basis: List<Int>,
  leaves_at: Int,
  outcome: Outcome? = none,
}

// There are no `boats` until the list is published. `zero` is when its running clock reads 0:00.
pub data ModelRace {
  day: Int,
  is_called_off: Bool = false,
  is_removed: Bool = false,
  zero: Int? = none,
  sign_ups: Map<Int, Craft> = Map(),
  boats: List<ModelBoat> = [],
  waiting: List<Tenths> = [],
}

pub data Club {
  now: Int = 10 * 3_600,
  races: List<ModelRace> = [],
  estimates: Map<(Int, Craft), Int> = Map(),
}

pub fn middle(basis: [Int]) -> Int { basis.sorted()[basis.size / 2] }

pub fn ModelBoat.finish(self) -> Int? {
  if @outcome is some(:finished(tenths)) { Int(tenths) } else { none }
}

pub fn ModelRace.is_published(self) -> Bool { not @boats.is_empty() }

fn ModelRace.has_results(self) -> Bool {
  not @waiting.is_empty() or @boats.any(it => it.outcome is some(:finished(_) | :did_not_finish))
}

pub fn ModelRace.has_begun(self) -> Bool { @zero is not none or @has_results() }

pub fn Club.is_due(self, day: Int) -> Bool { due_on(day) <= @now }

fn Club.is_up_to_the_starter(self, race: Int) -> Bool {
  @races[race].is_published() and (@is_due(@races[race].day) or @races[race].has_begun())
}

pub fn ModelRace.is_over(self) -> Bool {
  @has_begun() and @waiting.is_empty() and @boats.all(it => it.outcome is not none)
}

pub fn ModelRace.place(self, finish: Int) -> Int {
  earlier = @boats.count(it => it.finish() is some(theirs) and theirs < finish)
  1 + earlier + @waiting.count(it => it < finish)
}

pub fn ModelRace.outcome_of(self, paddler: Int) -> Outcome? {
  @boats.first_where(it => it.paddler == paddler)?.outcome
}

pub fn ModelRace.winners(self) -> List<Int> {
  first = @boats.filter_map(it => it.finish()).min() else return []
  if @is_over() {
    @boats.filter(it => it.finish() == first).map(it => it.paddler)
  } else {
    []
  }
}

// This is empty for someone who has no expected time.
pub fn Club.basis(self, paddler: Int, craft: Craft) -> List<Int> {
  var times = List<Int>()
  for race in reverse @races.sorted_by(it => it.day) {
    for boat in race.boats {
      finish = boat.finish() else continue
      if boat.paddler == paddler and boat.craft == craft and times.size < 3 {
        times.push((finish - 10 * boat.leaves_at + 5) / 10)
      }
    }
  }

  if times.size == 3 { return times }
  [@estimates.get((paddler, craft)) else return []]
}

// The published list, or else the one that the sign-ups would give now.
pub fn Club.start_list(self, race: Int) -> List<ModelBoat> {
  if @races[race].is_published() { return copy @races[race].boats }
  var boats = List<ModelBoat>()
  for paddler, craft in @races[race].sign_ups {
    basis = @basis(paddler, craft)
    if not basis.is_empty() {
      boats.push(ModelBoat { paddler, craft, basis, leaves_at: 0 })
    }
  }

  slowest = boats.map(it => middle(it.basis)).max() else 0
  for edit boat in boats { boat.leaves_at = slowest - middle(boat.basis) }
  boats
}

// The race that a step would change.
fn Step.race(self) -> Int? {
  match self {
    :schedule(_) | :approve(_, _, _) | :wait(_) | :restart => none
    :remove(race) | :publish(race) | :start_clock(race) => race
    :move(race, _) | :call_off(race, _) | :withdraw(race, _) | :rejoin(race, _) => race
    :sign_up(race, _, _) | :add(race, _, _) | :record(race, _, _) | :swap(race, _, _) => race
    :cross(race, _) | :give(race, _, _) | :discard(race, _) | :take_name_off(race, _) => race
  }
}

// Returns false if the step should be refused, and then changes nothing but the time.
pub fn Club.take_step(edit self, step: Step) -> Bool {
  @now += 1
  if step.race() is some(race) and @races[race].is_removed { return step is :remove(_) }
  match step {
    :schedule(day) => {
      if @is_due(day) { return false }
      @races.push(ModelRace { day })
    }
    :move(race, day) => {
      if @is_due(day) and day != @races[race].day and not @races[race].has_begun() { return false }
      @races[race].day = day
    }
    :call_off(race, is_called_off) => {
      if is_called_off and @races[race].has_results() { return false }
      @races[race].is_called_off = is_called_off
      if is_called_off { @races[race].zero = none }
    }
    :remove(race) => {
      if @races[race].is_published() { return false }
      @races[race].is_removed = true
    }
    :approve(paddler, craft, seconds) => {
      if @basis(paddler, craft).size == 3 { return false }
      @estimates[(paddler, craft)] = seconds
    }
    :sign_up(number, paddler, craft) => {
      if @is_due(@races[number].day) { return false }
      edit race = @races[number]
      if race.is_called_off or race.is_published() { return false }
      race.sign_ups[paddler] = craft
    }
    :add(race, paddler, craft) => {
      basis = @basis(paddler, craft)
      return not basis.is_empty() and @races[race].add(paddler, craft, basis, @now)
    }
    :publish(number) => {
      boats = @start_list(number)
      edit race = @races[number]
      if race.is_called_off or race.is_published() { return false }
      if boats.is_empty() or boats.size < race.sign_ups.size { return false }
      race.boats = boats
    }
    :withdraw(number, paddler) => {
      if @is_up_to_the_starter(number) { return false }
      edit race = @races[number]
      if race.is_published() { return race.record(paddler, :withdrawn) }
      if race.is_called_off { return false }
      _ = race.sign_ups.swap_remove(paddler)
    }
    :rejoin(race, paddler) =>
      return not @is_up_to_the_starter(race) and @races[race].record(paddler, none)
    :start_clock(number) => {
      edit race = @races[number]
      if race.is_called_off or not race.is_published() or race.has_begun() { return false }
      race.zero = @now + 10
    }
    :record(race, paddler, outcome) => return @races[race].record(paddler, outcome)
    :cross(number, reading) => {
      edit race = @races[number]
      if race.is_called_off or not race.is_published() or reading < 10 { return false }
      race.waiting.push(reading)
    }
    :give(number, reading, paddler) => {
      edit race = @races[number]
      at = race.waiting.find(reading) else return false
      if race.outcome_of(paddler) is not none { return false }
      if not race.record(paddler, :finished(reading)) { return false }
      _ = race.waiting.remove(at)
    }
    :discard(number, reading) => {
      edit race = @races[number]
      _ = race.waiting.remove(race.waiting.find(reading) else return false)
    }
    :take_name_off(number, paddler) => {
      edit race = @races[number]
      some(:finished(reading)) = race.outcome_of(paddler) else return false
      race.waiting.push(reading)
      return race.record(paddler, none)
    }
    :swap(number, first, second) => {
      var race = copy @races[number]
      (one, other) = (race.outcome_of(first), race.outcome_of(second))
      if first == second or (one, other) is not (some(:finished(_)), some(:finished(_))) {
        return false
      }

      if not (race.record(first, other) and race.record(second, one)) { return false }
      @races[number] = race
    }
    :wait(seconds) => @now += seconds
    :restart => {}
  }

  true
}

fn ModelRace.add(edit self, paddler: Int, craft: Craft, basis: [Int], now: Int) -> Bool {
  if @is_called_off or @is_over() or @boats.any(it => it.paddler == paddler) { return false }
  if not @is_published() {
    if @sign_ups.has(paddler) { return false }
    @sign_ups[paddler] = craft
    return true
  }

  leaves_at = @boats[0].leaves_at + middle(@boats[0].basis) - middle(basis)
  if leaves_at < 0 or (@zero is some(zero) and now - zero >= leaves_at) { return false }
  @boats.push(ModelBoat { paddler, craft, basis, leaves_at })
  true
}

fn ModelRace.record(edit self, paddler: Int, outcome: Outcome?) -> Bool {
  at = @boats.find_where(it => it.paddler == paddler) else return false
  is_too_soon = outcome is some(:finished(tenths)) and tenths < 10 * @boats[at].leaves_at + 10
  if @is_called_off or is_too_soon { return false }
  @boats[at].outcome = outcome
  true
}
