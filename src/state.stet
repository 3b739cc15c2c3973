// What the server saves. Rows are held in memory, and each change is synced to a log on disk before
// the reply is sent. The rules that a change has to keep are in rules.stet.
import unicode
import server/members
import server/saved_state
import server/store
import ../share/craft { Craft }
import ../share/timing { Seconds, Tenths }
import ./roles { Role }
import ./rules
import ./start_list { Start, StartList }

// A form shows the message that follows each `where`.
pub type UserName = Text
  where not it.is_blank() and it.char_count() <= 100, "Enter a name of up to 100 characters."

pub type RaceName = Text
  where not it.is_blank() and it.char_count() <= 80, "Enter a name of up to 80 characters."

pub type Notes = Text where it.char_count() <= 1_000, "Keep the notes to 1,000 characters."

pub data Details { name: RaceName, starts_at: Moment, notes: Notes }

// `clock_zero` is when the first boat leaves, once the starter has started the race clock. A
// race that's removed from the calendar keeps its row, so that its link can say what became of it.
pub data Race {
  details: Details,
  is_called_off: Bool = false,
  clock_zero: Moment? = none,
  is_removed: Bool = false,
}

pub data Approval { seconds: Seconds, starter_id: Text }

// What became of a boat on a published start list.
pub type Outcome = finished(Tenths) | did_not_finish | withdrawn

pub fn Outcome.finish(self) -> Tenths? {
  claim every tenths: Tenths { (result == tenths) == (self == :finished(tenths)) }

  if self is :finished(tenths) { tenths } else { none }
}

// What became of a crossing. `given_to` is the paddler whose finish it became, though that finish
// may have been corrected since.
pub type Fate = waiting | given_to(Text) | discarded

// A reading of the race clock that was saved with no name.
pub data Crossing { tenths: Tenths, fate: Fate }

pub data OutcomeIndexes { paddler: store.Index<Text> }

pub OutcomeIndexes is store.Indexes<(Text, Text), Outcome> {
  fn add_keys(edit self, key: (Text, Text), _outcome: Outcome) { @paddler.add(key.1) }
}

// Every resident may see all of these rows, so none is private. Email addresses aren't kept here.
pub type State {
  pub names: store.Table<Text, UserName> = store.Table(),  // by paddler
  pub races: store.Table<Text, Race> = store.Table(),      // by id

  // Estimates, by paddler and the craft's name. Only an approved one is ever used for a start.
  pub suggestions: store.Table<(Text, Text), Seconds> = store.Table(),
  pub approvals: store.Table<(Text, Text), Approval> = store.Table(),

  // Sign-ups, by race and paddler. Once a race has a start list, only that says who is in it.
  pub entries: store.Table<(Text, Text), Craft> = store.Table(),
  pub start_lists: store.Table<Text, StartList> = store.Table(),  // by race, once published

  // By race and paddler. A boat with no row hasn't left yet, or is still on the water.
  pub outcomes: store.Table<(Text, Text), Outcome, store.InMemory, OutcomeIndexes> = store.Table(),

  // By race and id. A row stays once it's named or discarded, so that its press can't count again.
  pub crossings: store.Table<(Text, Text), Crossing> = store.Table(),
}

pub State is store.Tables

pub fn State.is_removed(self, race_id: Str) -> Bool {
  // The rules and other claims call this, so it has its own.
  claim result == (@races.row(race_id) is some(race) and race.is_removed)

  @races.get(race_id)?.is_removed == true
}

pub fn State.start_of(self, race_id: Str, paddler_id: Str) -> Start? {
  @start_lists.get(race_id)?.start_of(paddler_id)
}

// Each paddler who has signed up for the race, with their craft.
pub fn State.sign_ups(self, race_id: Str) -> List<(Text, Craft)> {
  claim every (paddler_id, craft) in result { @entries.row((race_id, paddler_id)) == craft }
  claim every paddler_id: Text {
    if @entries.row((race_id, paddler_id)) is some(craft) { result.has((paddler_id, craft)) }
  }

  claim result.all_distinct(it => it.0)

  @entries.all().under(race_id).to_list().map(((key, craft)) => (copy key.1, craft))
}

// Names are the same if they differ only in case, in the spaces around them, or in how an accent
// was typed.
pub fn State.has_name(self, paddler_id: Str, name: Str) -> Bool {
  // The mutations and the rule that checks them both call these two, so each has a claim.
  claim result
    == (@names.row(paddler_id) is some(own) and unicode.name_key(own) == unicode.name_key(name))

  @names.get(paddler_id) is some(own) and unicode.name_key(own) == unicode.name_key(name)
}

pub fn State.another_has_name(self, paddler_id: Str, name: Str) -> Bool {
  claim result == any other_id: Text { other_id != paddler_id and @has_name(other_id, name) }

  @names.all().keys().any(id => id != paddler_id and @has_name(id, name))
}

pub const database = saved_state.Database<State>.new()

// Users sign in with an email address that they've shown is theirs. Their session is in a cookie.
pub const store_options: saved_state.Options = saved_state.Options {
  members: members.Options {
    token_transport: :cookie,
    names: :confirmed_emails,
    // So that an admin who leaves can be removed by another.
    top_role: Role.admin.rank(),
  },
}

pub State is saved_state.Stored {
  keeps_members = true
  keeps_jobs = true
  staff_role = Role.starter.rank()  // The lowest rank for an export that takes `Staff`.

  // This runs after every change.
  fn rules(before: State, after: State, edit tx: saved_state.Tx) {
    // A new table won't compile until it's listed here, as a reminder to give it rules.
    State {
      names: _,
      races: _,
      suggestions: _,
      approvals: _,
      entries: _,
      start_lists: _,
      outcomes: _,
      crossings: _,
    } = after

    rules.check_names(before, after, edit tx)
    rules.check_races(before, after, edit tx)
    rules.check_calling_off(before, after, edit tx)
    rules.check_clock(before, after, edit tx)
    rules.check_estimates(before, after, edit tx)
    rules.check_sign_ups(before, after, edit tx)
    rules.check_starts(before, after, edit tx)
    rules.check_withdrawals(before, after, edit tx)
    rules.check_finishes(before, after, edit tx)
    rules.check_crossings(before, after, edit tx)

    // A function only passes its helpers' `proved require` lines on to its callers if it has one of
    // its own (Stet's SPEC, 18.2). With this, each rule has to be proved of every mutation.
    proved require true
  }

  // These are also tested on all the saved rows when a new release starts.
  fn invariants(before: State, after: State, edit checks: saved_state.Checks) {
    follows_start = after.outcomes.all_changes(before.outcomes, (key, _, now) => {
      outcome = now else return true
      start = after.start_of(key.0, key.1) else return false
      if outcome is :finished(finish) { finish >= 10 * (start.leaves_at + 1) } else { true }
    })

    kept_order = checks.keeps_rule("a finish belongs to a start, and comes after it", follows_start)
    proved require kept_order

    // When a release starts there's no earlier list, so every saved one is tested.
    one_each = after.start_lists.all_changes(before.start_lists, (_, was, now) => {
      now?.has_one_start_each() != false or was?.has_one_start_each() == false
    })

    kept_one_each = checks.keeps_rule("nobody has two starts in one race", one_each)
    proved require kept_one_each
  }
}
