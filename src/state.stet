// What the server saves, and the rules that it follows. Rows are held in memory, and each change is
// synced to a log on disk before the reply is sent.
import unicode
import server/members
import server/saved_state
import server/store
import ../share/craft { Craft }
import ../share/timing { Seconds, Tenths }
import ./history
import ./progress
import ./roles
import ./roles { Role }
import ./start_list { Boat, Start, StartList }

// A form shows the message that follows each `where`.
pub type UserName = Text
  where not it.is_blank() and it.char_count() <= 100, "Enter a name of up to 100 characters."

pub type RaceName = Text
  where not it.is_blank() and it.char_count() <= 80, "Enter a name of up to 80 characters."

pub type Notes = Text where it.char_count() <= 1_000, "Keep the notes to 1,000 characters."

pub data Details { name: RaceName, starts_at: Moment, notes: Notes }

// `clock_zero` is when the first boat leaves, once the starter has started the race clock. A
// race that's removed from the calendar keeps its row, so that its link can say what became of it.
pub data Race {
  details: Details,
  is_called_off: Bool = false,
  clock_zero: Moment? = none,
  is_removed: Bool = false,
}

pub data Approval { seconds: Seconds, starter_id: Text }

// What became of a boat on a published start list.
pub type Outcome = finished(Tenths) | did_not_finish | withdrawn

pub fn Outcome.finish(self) -> Tenths? {
  claim every tenths: Tenths { (result == tenths) == (self == :finished(tenths)) }

  if self is :finished(tenths) { tenths } else { none }
}

// What became of a crossing. `given_to` is the paddler whose finish it became, though that finish
// may have been corrected since.
pub type Fate = waiting | given_to(Text) | discarded

// A reading of the race clock that was saved with no name.
pub data Crossing { tenths: Tenths, fate: Fate }

pub data OutcomeIndexes { paddler: store.Index<Text> }

pub OutcomeIndexes is store.Indexes<(Text, Text), Outcome> {
  fn add_keys(edit self, key: (Text, Text), _outcome: Outcome) { @paddler.add(key.1) }
}

// Every resident may see all of these rows, so none is private. Email addresses aren't kept here.
pub type State {
  pub names: store.Table<Text, UserName> = store.Table(),  // by paddler
  pub races: store.Table<Text, Race> = store.Table(),      // by id

  // Estimates, by paddler and the craft's name. Only an approved one is ever used for a start.
  pub suggestions: store.Table<(Text, Text), Seconds> = store.Table(),
  pub approvals: store.Table<(Text, Text), Approval> = store.Table(),

  // Sign-ups, by race and paddler. Once a race has a start list, only that says who is in it.
  pub entries: store.Table<(Text, Text), Craft> = store.Table(),
  pub start_lists: store.Table<Text, StartList> = store.Table(),  // by race, once published

  // By race and paddler. A boat with no row hasn't left yet, or is still on the water.
  pub outcomes: store.Table<(Text, Text), Outcome, store.InMemory, OutcomeIndexes> = store.Table(),

  // By race and id. A row stays once it's named or discarded, so that its press can't count again.
  pub crossings: store.Table<(Text, Text), Crossing> = store.Table(),
}

pub State is store.Tables

pub fn State.is_removed(self, race_id: Str) -> Bool {
  // The rules and other claims call this, so it has its own.
  claim result == (@races.row(race_id) is some(race) and race.is_removed)

  @races.get(race_id)?.is_removed == true
}

pub fn State.start_of(self, race_id: Str, paddler_id: Str) -> Start? {
  @start_lists.get(race_id)?.start_of(paddler_id)
}

// Each paddler who has signed up for the race, with their craft.
pub fn State.sign_ups(self, race_id: Str) -> List<(Text, Craft)> {
  claim every (paddler_id, craft) in result { @entries.row((race_id, paddler_id)) == craft }
  claim every paddler_id: Text {
    if @entries.row((race_id, paddler_id)) is some(craft) { result.has((paddler_id, craft)) }
  }

  claim result.all_distinct(it => it.0)

  @entries.all().under(race_id).to_list().map(((key, craft)) => (copy key.1, craft))
}

// Names are the same if they differ only in case, in the spaces around them, or in how an accent
// was typed.
pub fn State.has_name(self, paddler_id: Str, name: Str) -> Bool {
  // The mutations and the rule that checks them both call these two, so each has a claim.
  claim result
    == (@names.row(paddler_id) is some(own) and unicode.name_key(own) == unicode.name_key(name))

  @names.get(paddler_id) is some(own) and unicode.name_key(own) == unicode.name_key(name)
}

pub fn State.another_has_name(self, paddler_id: Str, name: Str) -> Bool {
  claim result == any other_id: Text { other_id != paddler_id and @has_name(other_id, name) }

  @names.all().keys().any(id => id != paddler_id and @has_name(id, name))
}

fn State.has_begun(self, race_id: Str) -> Bool {
  @races.get(race_id)?.clock_zero is not none or progress.has_results(self, race_id)
}

// Whether `rule` is true of each boat that the change gave a start to.
fn all_new_boats(before: State, after: State, rule: fn(Boat) -> Bool) -> Bool {
  after.start_lists.all_changes(before.start_lists, (_, old_list, new_list) => {
    list = new_list else return true
    list.starts.all(start => old_list?.starts.has(start) == true or rule(start.boat))
  })
}

pub const database = saved_state.Database<State>.new()

// Users sign in with an email address that they've shown is theirs. Their session is in a cookie.
pub const store_options: saved_state.Options = saved_state.Options {
  members: members.Options {
    token_transport: :cookie,
    names: :confirmed_emails,
    // So that an admin who leaves can be removed by another.
    top_role: Role.admin.rank(),
  },
}

pub State is saved_state.Stored {
  keeps_members = true
  keeps_jobs = true
  staff_role = Role.starter.rank()  // The lowest rank for an export that takes `Staff`.

  // This runs after every change, whichever mutation made it. If a rule is broken, nothing is
  // saved. `proved require` also has `stet prove` show that no mutation can break it.
  fn rules(before: State, after: State, edit tx: saved_state.Tx) {
    State { names, races, suggestions, approvals, entries, start_lists, outcomes, crossings } =
      after
    is_starter = roles.is_starter(tx.role)

    only_own_name = names.all_changes(before.names, (id, _, _) => id == tx.user_id)
    kept_names =
      tx.keeps_rule("only the starter can set someone else's name", is_starter or only_own_name)
    proved require kept_names

    // This isn't an invariant, since older data may have duplicates.
    names_are_free = names.all_changes(before.names, (id, was, now) => {
      name = now else return true

      // Only the settings add someone who is an admin from the start, and in their own name.
      is_from_settings = was is none and id == tx.user_id and tx.role == Role.admin.rank()
      is_from_settings or before.has_name(id, name) or not after.another_has_name(id, name)
    })

    kept_names_free =
      tx.keeps_rule("no request gives a paddler a name that another has", names_are_free)
    proved require kept_names_free

    // ## Races

    same_races = races.all_changes(before.races, (_, _, _) => false)
    kept_races = tx.keeps_rule("only the starter can change a race", is_starter or same_races)
    proved require kept_races

    // Everyone's times are worked out from the races that they were in.
    races_stay = races.all_changes(before.races, (_, _, race) => race is not none)
    kept_races_stay = tx.keeps_rule("a race's row is never deleted", races_stay)
    proved require kept_races_stay

    lists_stay_in_sight = races.all_changes(
      before.races,
      (id, _, _) => not (after.is_removed(id) and start_lists.has(id)),
    ) and start_lists.all_changes(before.start_lists, (id, _, _) => not after.is_removed(id))
    kept_in_sight = tx.keeps_rule("no race is both published and removed", lists_stay_in_sight)
    proved require kept_in_sight

    stays_removed = races.all_changes(before.races, (id, _, _) => not before.is_removed(id))
      and entries.all_changes(before.entries, (key, _, _) => not after.is_removed(key.0))
    kept_removed =
      tx.keeps_rule("a removed race never changes, and neither do its sign-ups", stays_removed)
    proved require kept_removed

    results_stand = races.all_changes(before.races, (id, was, now) => {
      (some(old_race), some(race)) = (was, now) else return true
      is_stopped = (race.is_called_off and not old_race.is_called_off)
        or race.clock_zero != old_race.clock_zero
      not (is_stopped and progress.has_results(before, id))
    })

    kept_results = tx.keeps_rule(
      "a race that has results isn't called off, and its clock isn't changed",
      results_stand,
    )
    proved require kept_results

    // ## Estimates

    own_suggestions =
      suggestions.all_changes(before.suggestions, (key, _, _) => key.0 == tx.user_id)
    kept_suggestions =
      tx.keeps_rule("a resident only suggests their own estimates", is_starter or own_suggestions)
    proved require kept_suggestions

    same_approvals = approvals.all_changes(before.approvals, (_, _, _) => false)
    kept_approvals =
      tx.keeps_rule("only the starter can approve an estimate", is_starter or same_approvals)
    proved require kept_approvals

    are_signed = approvals.all_changes(
      before.approvals,
      (_, _, now) => now is none or now?.starter_id == tx.user_id,
    )
    kept_signed = tx.keeps_rule("an approval names the starter who gave it", are_signed)
    proved require kept_signed

    // ## Sign-ups

    own_entries = entries.all_changes(before.entries, (key, _, _) => key.1 == tx.user_id)
    kept_entries =
      tx.keeps_rule("a resident only changes their own entry", is_starter or own_entries)
    proved require kept_entries

    own_craft = entries.all_changes(
      before.entries,
      (key, was, now) => key.1 == tx.user_id or was is none or now is none,
    )
    kept_craft = tx.keeps_rule("only the paddler changes the craft of their sign-up", own_craft)
    proved require kept_craft

    entries_are_open = entries.all_changes(before.entries, (key, _, craft) => {
      is_in_time = before.races.get(key.0) is some(race) and tx.now < race.details.starts_at
      not before.start_lists.has(key.0) and (is_starter or craft is none or is_in_time)
    })

    kept_deadline = tx.keeps_rule(
      "sign-ups close when the list is published, and for a resident when the race is due",
      entries_are_open,
    )
    proved require kept_deadline

    // ## Starts

    same_lists = start_lists.all_changes(before.start_lists, (_, _, _) => false)
    kept_lists = tx.keeps_rule("only the starter can publish a start", is_starter or same_lists)
    proved require kept_lists

    starts_stay = start_lists.all_changes(before.start_lists, (_, old_list, new_list) => {
      was = old_list else return true
      new_list is some(now) and now.starts.starts_with(was.starts)
    })

    kept_starts = tx.keeps_rule("a published start never shifts", starts_stay)
    proved require kept_starts

    late_starts_are_ahead = start_lists.all_changes(before.start_lists, (race_id, was, now) => {
      (some(old_list), some(list)) = (was, now) else return true
      zero = races.get(race_id)?.clock_zero else return true
      list.starts.all(it => old_list.starts.has(it) or tx.now < zero + 1s * it.leaves_at)
    })

    kept_late_starts = tx.keeps_rule(
      "no late entry gets a start that the running clock has reached",
      late_starts_are_ahead,
    )
    proved require kept_late_starts

    // So the starts that are published together are all ahead of it too.
    clock_counts_down = races.all_changes(before.races, (id, was, now) => {
      zero = now?.clock_zero else return true
      was?.clock_zero == zero or (before.start_lists.has(id) and tx.now < zero)
    })

    kept_countdown = tx.keeps_rule(
      "a clock is only started once the list is published, and from before zero",
      clock_counts_down,
    )
    proved require kept_countdown

    all_approved = all_new_boats(before, after, boat => {
      :estimate(seconds) = boat.basis else return true
      approvals.get((boat.paddler_id, boat.craft.name))?.seconds == seconds
    })

    kept_approved =
      tx.keeps_rule("no start comes from an estimate that isn't approved", all_approved)
    proved require kept_approved

    all_on_record = all_new_boats(before, after, boat => {
      match history.basis(before, boat.paddler_id, boat.craft) {
        some(:times(last, second, third)) => boat.basis == :times(last, second, third)
        else => boat.basis is :estimate(_)
      }
    })

    kept_record = tx.keeps_rule(
      "a start comes from the paddler's last three times, if they have three",
      all_on_record,
    )
    proved require kept_record

    all_signed_up = start_lists.all_changes(before.start_lists, (race_id, was, now) => {
      (none, some(list)) = (was, now) else return true
      before.sign_ups(race_id).all(((paddler_id, _)) => list.start_of(paddler_id) is not none)
        and list.starts.all(
          it => before.entries.get((race_id, it.boat.paddler_id)) == it.boat.craft
        )
    })

    kept_sign_ups = tx.keeps_rule(
      "a list is published with just those who signed up, in the craft that they chose",
      all_signed_up,
    )
    proved require kept_sign_ups

    // ## Withdrawals and finishes

    own_outcomes = outcomes.all_changes(before.outcomes, (key, _, _) => key.1 == tx.user_id)
    kept_outcomes =
      tx.keeps_rule("a resident only withdraws themselves", is_starter or own_outcomes)
    proved require kept_outcomes

    before_the_race = is_starter or outcomes.all_changes(before.outcomes, (key, _, _) => {
      race = before.races.get(key.0) else return false
      tx.now < race.details.starts_at and not before.has_begun(key.0)
    })

    kept_withdrawals = tx.keeps_rule(
      "once a race is due or has begun, only the starter records who withdrew",
      before_the_race,
    )
    proved require kept_withdrawals

    race_is_on =
      outcomes.all_changes(before.outcomes, (key, _, _) => races.get(key.0)?.is_called_off == false)
    kept_race_is_on = tx.keeps_rule("nothing is recorded for a race that's called off", race_is_on)
    proved require kept_race_is_on

    only_withdrawals = outcomes.all_changes(before.outcomes, (_, was, now) => {
      (was is none | some(:withdrawn)) and (now is none | some(:withdrawn))
    })

    kept_finishes = tx.keeps_rule(
      "only the starter can enter, correct or remove a finish",
      is_starter or only_withdrawals,
    )
    proved require kept_finishes

    // ## Crossings

    same_crossings = crossings.all_changes(before.crossings, (_, _, _) => false)
    kept_crossings = tx.keeps_rule(
      "only the starter can record, name or discard a crossing",
      is_starter or same_crossings,
    )
    proved require kept_crossings

    crossings_fit = crossings.all_changes(before.crossings, (key, was, now) => {
      (none, some(crossing)) = (was, now) else return true
      crossing.fate is :waiting
        and crossing.tenths >= 10
        and start_lists.has(key.0)
        and races.get(key.0)?.is_called_off == false
    })

    kept_crossings_fit = tx.keeps_rule(
      "a new crossing waits, at 0:01 or later, in a published race that's on",
      crossings_fit,
    )
    proved require kept_crossings_fit

    crossings_stay = crossings.all_changes(before.crossings, (_, was, now) => {
      saved = was else return true
      saved.fate is :waiting and now?.tenths == saved.tenths
    })

    kept_crossings_stay =
      tx.keeps_rule("a saved crossing is never lost, changed or used twice", crossings_stay)
    proved require kept_crossings_stay

    become_finishes = crossings.all_changes(before.crossings, (key, _, now) => {
      crossing = now else return true
      :given_to(paddler_id) = crossing.fate else return true
      not before.outcomes.has((key.0, paddler_id))
        and outcomes.get((key.0, paddler_id)) == :finished(crossing.tenths)
    })

    kept_readings = tx.keeps_rule(
      "a named crossing becomes the finish of a boat that had no outcome, at exactly its reading",
      become_finishes,
    )
    proved require kept_readings
  }

  // These are also tested on all the saved rows when a new release starts.
  fn invariants(before: State, after: State, edit checks: saved_state.Checks) {
    follows_start = after.outcomes.all_changes(before.outcomes, (key, _, now) => {
      outcome = now else return true
      start = after.start_of(key.0, key.1) else return false
      if outcome is :finished(finish) { finish >= 10 * (start.leaves_at + 1) } else { true }
    })

    kept_order = checks.keeps_rule("a finish belongs to a start, and comes after it", follows_start)
    proved require kept_order

    // When a release starts there's no earlier list, so every saved one is tested.
    one_each = after.start_lists.all_changes(before.start_lists, (_, was, now) => {
      now?.has_one_start_each() != false or was?.has_one_start_each() == false
    })

    kept_one_each = checks.keeps_rule("nobody has two starts in one race", one_each)
    proved require kept_one_each
  }
}
