// Divides the races into those to come and those gone by.
import ../../src/races { Listing }

// A race that was never run, or never finished, leaves the top of the page this long after its
// time.
const grace = 12h

// `next` is the race to show first: one that's under way, or else the soonest that's on.
pub data Calendar { next: Listing?, later: List<Listing>, past: List<Listing> }

// `races` are earliest first.
pub fn Calendar.new(races: [Listing], now: Moment) -> Calendar {
  ahead = races.filter(it => not is_past(it, now))
  next = copy ahead
    .filter(it => it.stage is not :called_off)
    .min_by(it => (it.stage is not :racing, it.details.starts_at))
  Calendar {
    later: ahead.filter(it => next?.id != it.id),
    past: races.filter(it => is_past(it, now)),
    next,
  }
}

fn is_past(race: Listing, now: Moment) -> Bool {
  race.stage is :finished or race.details.starts_at + grace < now
}
