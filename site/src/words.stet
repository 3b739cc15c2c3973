// Phrases that several screens use.
import locale
import ../../share/timing { clock_in_tenths }
import ../../src/progress { Stage }

// As in "Saturday, March 6, 2027 · 10:00 AM", in the reader's time zone.
pub fn when(at: Moment) -> Text {
  "{locale.moment_date(at, :short_weekday)}, {locale.moment_date(at)} · {locale.moment_time(at)}"
}

pub table stage(reached: Stage, is_due: Bool) -> Str {
  :signing_up | false => "Sign-ups open"
  :signing_up | true  => "Sign-ups closed"
  :published  | _     => "Start list out"
  :racing     | _     => "Under way"
  :finished   | _     => "Finished"
  :called_off | _     => "Called off"
}

// A gap of under a minute reads best as "7.5 s", and a longer one as "1:10.0".
pub fn gap(tenths: Int) -> Text {
  if tenths < 600 { "{tenths / 10}.{tenths % 10} s" } else { clock_in_tenths(tenths) }
}

pub fn lateness(tenths: Int) -> Text {
  if tenths == 0 { return "On the dot" }
  "{gap(tenths.abs())} {if tenths < 0 { "early" } else { "late" }}"
}

pub fn ordinal(place: Int) -> Text { "{place}{suffix(place / 10 % 10, place % 10)}" }

table suffix(tens: Int, units: Int) -> Str {
  1 | _ => "th"
  _ | 1 => "st"
  _ | 2 => "nd"
  _ | 3 => "rd"
  _ | _ => "th"
}

expect [1, 2, 3, 4, 11, 13, 21].map(it => ordinal(it)).join(" ") == "1st 2nd 3rd 4th 11th 13th 21st"
