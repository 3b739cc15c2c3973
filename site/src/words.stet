// Phrases that several screens use.
import locale

// As in "Saturday, March 6, 2027 · 10:00 AM", in the reader's time zone.
pub fn when(at: Moment) -> Text { "{locale.moment_date(at, :full)} · {locale.moment_time(at)}" }
