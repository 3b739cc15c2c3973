// The rules that every change has to keep, whichever mutation made it. `State.rules` runs them all,
// and if one is broken, nothing is saved. `proved require` also has `stet prove` show that no
// mutation can break it.
import server/saved_state { Tx }
import ./history
import ./progress
import ./roles
import ./roles { Role }
import ./start_list { Boat }
import ./state { State }

// ## Names

pub fn check_names(before: State, after: State, edit tx: Tx) {
  State { names, .. } = after
  is_starter = roles.is_starter(tx.role)

  only_own_name = names.all_changes(before.names, (id, _, _) => id == tx.user_id)
  kept_names =
    tx.keeps_rule("only the starter can set someone else's name", is_starter or only_own_name)
  proved require kept_names

  // This isn't an invariant, since older data may have duplicates.
  names_are_free = names.all_changes(before.names, (id, was, now) => {
    name = now else return true

    // Only the settings add someone who is an admin from the start, and in their own name.
    is_from_settings = was is none and id == tx.user_id and tx.role == Role.admin.rank()
    is_from_settings or before.has_name(id, name) or not after.another_has_name(id, name)
  })

  kept_names_free =
    tx.keeps_rule("no request gives a paddler a name that another has", names_are_free)
  proved require kept_names_free
}

// ## The calendar, and removing a race from it

pub fn check_races(before: State, after: State, edit tx: Tx) {
  State { races, entries, start_lists, .. } = after
  is_starter = roles.is_starter(tx.role)

  same_races = races.all_changes(before.races, (_, _, _) => false)
  kept_races = tx.keeps_rule("only the starter can change a race", is_starter or same_races)
  proved require kept_races

  // Everyone's times are worked out from the races that they were in.
  races_stay = races.all_changes(before.races, (_, _, race) => race is not none)
  kept_races_stay = tx.keeps_rule("a race's row is never deleted", races_stay)
  proved require kept_races_stay

  lists_stay_in_sight = races.all_changes(
    before.races,
    (id, _, _) => not (after.is_removed(id) and start_lists.has(id)),
  ) and start_lists.all_changes(before.start_lists, (id, _, _) => not after.is_removed(id))
  kept_in_sight = tx.keeps_rule("no race is both published and removed", lists_stay_in_sight)
  proved require kept_in_sight

  stays_removed = races.all_changes(before.races, (id, _, _) => not before.is_removed(id))
    and entries.all_changes(before.entries, (key, _, _) => not after.is_removed(key.0))
  kept_removed =
    tx.keeps_rule("a removed race never changes, and neither do its sign-ups", stays_removed)
  proved require kept_removed
}

// ## Calling a race off

pub fn check_calling_off(before: State, after: State, edit tx: Tx) {
  State { races, outcomes, crossings, .. } = after

  results_stand = races.all_changes(before.races, (id, was, now) => {
    (some(old_race), some(race)) = (was, now) else return true
    not (race.is_called_off and not old_race.is_called_off and progress.has_results(before, id))
  })

  kept_results = tx.keeps_rule("a race that has results isn't called off", results_stand)
  proved require kept_results

  race_is_on =
    outcomes.all_changes(before.outcomes, (key, _, _) => races.get(key.0)?.is_called_off == false)
  kept_race_is_on = tx.keeps_rule("nothing is recorded for a race that's called off", race_is_on)
  proved require kept_race_is_on

  crossed_while_on = crossings.all_changes(before.crossings, (key, was, now) => {
    (none, some(_)) = (was, now) else return true
    races.get(key.0)?.is_called_off == false
  })

  kept_crossed_while_on =
    tx.keeps_rule("no crossing is added to a race that's called off", crossed_while_on)
  proved require kept_crossed_while_on
}

// ## The race clock

pub fn check_clock(before: State, after: State, edit tx: Tx) {
  State { races, start_lists, .. } = after

  // So the starts that are published together are all ahead of it, as a late entry's has to be.
  clock_counts_down = races.all_changes(before.races, (id, was, now) => {
    zero = now?.clock_zero else return true
    was?.clock_zero == zero or (before.start_lists.has(id) and tx.now < zero)
  })

  kept_countdown = tx.keeps_rule(
    "a clock is only started once the list is published, and from before zero",
    clock_counts_down,
  )
  proved require kept_countdown

  clock_stands = races.all_changes(before.races, (id, was, now) => {
    (some(old_race), some(race)) = (was, now) else return true
    not (race.clock_zero != old_race.clock_zero and progress.has_results(before, id))
  })

  kept_clock = tx.keeps_rule("a race that has results keeps its clock", clock_stands)
  proved require kept_clock

  late_starts_are_ahead = start_lists.all_changes(before.start_lists, (race_id, was, now) => {
    (some(old_list), some(list)) = (was, now) else return true
    zero = races.get(race_id)?.clock_zero else return true
    list.starts.all(it => old_list.starts.has(it) or tx.now < zero + 1s * it.leaves_at)
  })

  kept_late_starts = tx.keeps_rule(
    "no late entry gets a start that the running clock has reached",
    late_starts_are_ahead,
  )
  proved require kept_late_starts
}

// ## Estimates

pub fn check_estimates(before: State, after: State, edit tx: Tx) {
  State { suggestions, approvals, .. } = after
  is_starter = roles.is_starter(tx.role)

  own_suggestions = suggestions.all_changes(before.suggestions, (key, _, _) => key.0 == tx.user_id)
  kept_suggestions =
    tx.keeps_rule("a resident only suggests their own estimates", is_starter or own_suggestions)
  proved require kept_suggestions

  same_approvals = approvals.all_changes(before.approvals, (_, _, _) => false)
  kept_approvals =
    tx.keeps_rule("only the starter can approve an estimate", is_starter or same_approvals)
  proved require kept_approvals

  are_signed = approvals.all_changes(
    before.approvals,
    (_, _, now) => now is none or now?.starter_id == tx.user_id,
  )
  kept_signed = tx.keeps_rule("an approval names the starter who gave it", are_signed)
  proved require kept_signed
}

// ## Sign-ups

pub fn check_sign_ups(before: State, after: State, edit tx: Tx) {
  State { entries, .. } = after
  is_starter = roles.is_starter(tx.role)

  own_entries = entries.all_changes(before.entries, (key, _, _) => key.1 == tx.user_id)
  kept_entries = tx.keeps_rule("a resident only changes their own entry", is_starter or own_entries)
  proved require kept_entries

  own_craft = entries.all_changes(
    before.entries,
    (key, was, now) => key.1 == tx.user_id or was is none or now is none,
  )
  kept_craft = tx.keeps_rule("only the paddler changes the craft of their sign-up", own_craft)
  proved require kept_craft

  entries_are_open = entries.all_changes(before.entries, (key, _, craft) => {
    is_in_time = before.races.get(key.0) is some(race) and tx.now < race.details.starts_at
    not before.start_lists.has(key.0) and (is_starter or craft is none or is_in_time)
  })

  kept_deadline = tx.keeps_rule(
    "sign-ups close when the list is published, and for a resident when the race is due",
    entries_are_open,
  )
  proved require kept_deadline
}

// ## Starts

// `State.invariants` adds that nobody has two starts in one race.
pub fn check_starts(before: State, after: State, edit tx: Tx) {
  State { approvals, start_lists, .. } = after
  is_starter = roles.is_starter(tx.role)

  same_lists = start_lists.all_changes(before.start_lists, (_, _, _) => false)
  kept_lists = tx.keeps_rule("only the starter can publish a start", is_starter or same_lists)
  proved require kept_lists

  starts_stay = start_lists.all_changes(before.start_lists, (_, old_list, new_list) => {
    was = old_list else return true
    new_list is some(now) and now.starts.starts_with(was.starts)
  })

  kept_starts = tx.keeps_rule("a published start never shifts", starts_stay)
  proved require kept_starts

  all_approved = all_new_boats(before, after, boat => {
    :estimate(seconds) = boat.basis else return true
    approvals.get((boat.paddler_id, boat.craft.name))?.seconds == seconds
  })

  kept_approved = tx.keeps_rule("no start comes from an estimate that isn't approved", all_approved)
  proved require kept_approved

  all_on_record = all_new_boats(before, after, boat => {
    match history.basis(before, boat.paddler_id, boat.craft) {
      some(:times(last, second, third)) => boat.basis == :times(last, second, third)
      else => boat.basis is :estimate(_)
    }
  })

  kept_record = tx.keeps_rule(
    "a start comes from the paddler's last three times, if they have three",
    all_on_record,
  )
  proved require kept_record

  all_signed_up = start_lists.all_changes(before.start_lists, (race_id, was, now) => {
    (none, some(list)) = (was, now) else return true
    before.sign_ups(race_id).all(((paddler_id, _)) => list.start_of(paddler_id) is not none)
      and list.starts.all(it => before.entries.get((race_id, it.boat.paddler_id)) == it.boat.craft)
  })

  kept_sign_ups = tx.keeps_rule(
    "a list is published with just those who signed up, in the craft that they chose",
    all_signed_up,
  )
  proved require kept_sign_ups
}

// Whether `rule` is true of each boat that the change gave a start to.
fn all_new_boats(before: State, after: State, rule: fn(Boat) -> Bool) -> Bool {
  after.start_lists.all_changes(before.start_lists, (_, old_list, new_list) => {
    list = new_list else return true
    list.starts.all(start => old_list?.starts.has(start) == true or rule(start.boat))
  })
}

// ## Withdrawals

pub fn check_withdrawals(before: State, after: State, edit tx: Tx) {
  State { outcomes, .. } = after
  is_starter = roles.is_starter(tx.role)

  own_outcomes = outcomes.all_changes(before.outcomes, (key, _, _) => key.1 == tx.user_id)
  kept_outcomes = tx.keeps_rule("a resident only withdraws themselves", is_starter or own_outcomes)
  proved require kept_outcomes

  before_the_race = is_starter or outcomes.all_changes(before.outcomes, (key, _, _) => {
    race = before.races.get(key.0) else return false
    tx.now < race.details.starts_at and not has_begun(before, key.0)
  })

  kept_withdrawals = tx.keeps_rule(
    "once a race is due or has begun, only the starter records who withdrew",
    before_the_race,
  )
  proved require kept_withdrawals
}

fn has_begun(db: State, race_id: Str) -> Bool {
  db.races.get(race_id)?.clock_zero is not none or progress.has_results(db, race_id)
}

// ## Finishes

// `State.invariants` adds that a finish belongs to a start, and comes after it.
pub fn check_finishes(before: State, after: State, edit tx: Tx) {
  State { outcomes, .. } = after
  is_starter = roles.is_starter(tx.role)

  only_withdrawals = outcomes.all_changes(before.outcomes, (_, was, now) => {
    (was is none | some(:withdrawn)) and (now is none | some(:withdrawn))
  })

  kept_finishes = tx.keeps_rule(
    "only the starter can enter, correct or remove a finish",
    is_starter or only_withdrawals,
  )
  proved require kept_finishes
}

// ## Crossings

pub fn check_crossings(before: State, after: State, edit tx: Tx) {
  State { start_lists, outcomes, crossings, .. } = after
  is_starter = roles.is_starter(tx.role)

  same_crossings = crossings.all_changes(before.crossings, (_, _, _) => false)
  kept_crossings = tx.keeps_rule(
    "only the starter can record, name or discard a crossing",
    is_starter or same_crossings,
  )
  proved require kept_crossings

  crossings_fit = crossings.all_changes(before.crossings, (key, was, now) => {
    (none, some(crossing)) = (was, now) else return true
    crossing.fate is :waiting and crossing.tenths >= 10 and start_lists.has(key.0)
  })

  kept_crossings_fit =
    tx.keeps_rule("a new crossing waits, at 0:01 or later, in a published race", crossings_fit)
  proved require kept_crossings_fit

  crossings_stay = crossings.all_changes(before.crossings, (_, was, now) => {
    saved = was else return true
    saved.fate is :waiting and now?.tenths == saved.tenths
  })

  kept_crossings_stay =
    tx.keeps_rule("a saved crossing is never lost, changed or used twice", crossings_stay)
  proved require kept_crossings_stay

  become_finishes = crossings.all_changes(before.crossings, (key, _, now) => {
    crossing = now else return true
    :given_to(paddler_id) = crossing.fate else return true
    not before.outcomes.has((key.0, paddler_id))
      and outcomes.get((key.0, paddler_id)) == :finished(crossing.tenths)
  })

  kept_readings = tx.keeps_rule(
    "a named crossing becomes the finish of a boat that had no outcome, at exactly its reading",
    become_finishes,
  )
  proved require kept_readings
}
