// Staggers the starts so that every boat is expected at the line at the same moment.
import ../share/craft { Craft }
import ../share/timing { Seconds, max_seconds }
import ./handicap { Basis }

pub data Boat { paddler_id: Text, craft: Craft, basis: Basis }

// The seconds on the race clock at which a boat leaves.
pub type Offset = Int where 0 <= it < max_seconds

pub data Start { boat: Boat, leaves_at: Offset }

// `finish_at` is when every boat is expected. An unfair list can't be built, saved or loaded.
pub data StartList { finish_at: Seconds, starts: List<Start> }
  where starts.all(it => it.leaves_at + it.boat.basis.expected() == finish_at)
    and starts.any(it => it.leaves_at == 0)

// Keeps the boats in the order that they're given.
pub fn stagger(boats: [Boat]) -> StartList? {
  claim never panics
  claim (result is none) == boats.is_empty()
  claim if result is some(list) { list.starts.map(it => it.boat) == boats }

  slowest = try boats.max_by(it => it.basis.expected())
  finish_at = slowest.basis.expected()
  starts = boats.map(boat => Start { boat, leaves_at: finish_at - boat.basis.expected() })
  StartList { finish_at, starts }
}

// Adds a late entry. It's none if that boat would have to leave before zero.
pub fn StartList.joined_by(self, boat: Boat) -> StartList? {
  claim never panics
  claim (result is none) == (boat.basis.expected() > @finish_at)
  claim if result is some(list) {
    list.starts == @starts + [Start { boat, leaves_at: @finish_at - boat.basis.expected() }]
  }

  leaves_at = try Offset.of(@finish_at - boat.basis.expected())
  StartList { finish_at: @finish_at, starts: @starts + [Start { boat, leaves_at }] }
}

pub fn StartList.start_of(self, paddler_id: Str) -> Start? {
  // Other claims call this, so it has its own.
  claim (result is none) == every start in @starts { start.boat.paddler_id != paddler_id }
  claim if result is some(start) { @starts.has(start) and start.boat.paddler_id == paddler_id }

  @starts.first_where(it => it.boat.paddler_id == paddler_id)
}

pub fn StartList.has_one_start_each(self) -> Bool {
  claim result == @starts.all_distinct(it => it.boat.paddler_id)

  Set.of(@starts.map(it => it.boat.paddler_id)).size == @starts.size
}

// In any list, a faster boat never leaves ahead of a slower one, equals leave together, and the
// slowest doesn't wait.
pub proof fn nobody_is_cheated(list: StartList) {
  claim every a in list.starts {
    every b in list.starts {
      (a.boat.basis.expected() > b.boat.basis.expected()) == (a.leaves_at < b.leaves_at)
    }
  }

  claim every a in list.starts {
    if list.starts.all(b => b.boat.basis.expected() <= a.boat.basis.expected()) { a.leaves_at == 0 }
  }
}
