// Times as people write them on the dock, such as 18:30 or 1:02:07.4.

// Ten hours is far longer than any lap of the docks, and keeps every sum of times small.
pub const max_seconds = 36_000

// How long a boat takes to go around the course.
pub type Seconds = Int where 1 <= it <= max_seconds

// A reading of the race clock, which is at zero when the slowest boat leaves. The boats are meant
// to finish together, so it takes tenths of a second to tell them apart.
pub type Tenths = Int where 0 <= it <= 10 * max_seconds

// The first reading at which a boat can finish, which is a second after its start.
pub fn earliest_finish(leaves_at: Int) -> Int { 10 * (leaves_at + 1) }

// These two are what a form's field reads.
pub data CourseTime { seconds: Seconds }
pub data FinishTime { tenths: Tenths }

pub CourseTime is Shown, FromText {
  misfit = "must be minutes and seconds, such as 18:30"

  fn text(self) -> Text { clock(@seconds) }

  // An estimate is rough, so a bare number is taken as minutes.
  fn read(text: Str) -> CourseTime? {
    seconds = try read_seconds(if text.has(':') { text } else { "{text}:00" })
    CourseTime { seconds: try Seconds.of(seconds) }
  }
}

pub FinishTime is Shown, FromText {
  misfit = "must be a time on the race clock, such as 24:31 or 24:31.5"

  fn text(self) -> Text { clock_in_tenths(@tenths) }

  // A stopwatch may show hundredths, which are dropped.
  fn read(text: Str) -> FinishTime? {
    (whole, after_point) = text.cut('.')
    fraction = after_point else "0"
    if not (1 <= fraction.size <= 2) { return none }
    tenth = (try read_number(fraction)) / if fraction.size == 2 { 10 } else { 1 }
    FinishTime { tenths: try Tenths.of((try read_seconds(whole)) * 10 + tenth) }
  }
}

// Reads m:ss or h:mm:ss.
fn read_seconds(text: Str) -> Int? {
  match text.split(':').list()[..] {
    [minutes, seconds] => (try read_number(minutes)) * 60 + (try read_sixtieths(seconds))
    [hours, minutes, seconds] => (try read_number(hours)) * 3600
      + (try read_sixtieths(minutes)) * 60
      + (try read_sixtieths(seconds))
    else => none
  }
}

// It takes both digits, since 18:3 could be a slip for either 18:03 or 18:30.
fn read_sixtieths(text: Str) -> Int? {
  number = try read_number(text)
  if text.size == 2 and number < 60 { number } else { none }
}

fn read_number(text: Str) -> Int? { Int(try u16.of(try text.parse_digits(10))) }

// Writes 0:07, 18:30 or 1:02:07.
pub fn clock(seconds: Int) -> Text {
  (hours, minutes, rest) = (seconds / 3600, seconds / 60 % 60, (seconds % 60).zero_pad(2))
  if hours > 0 { "{hours}:{minutes.zero_pad(2)}:{rest}" } else { "{minutes}:{rest}" }
}

pub fn clock_in_tenths(tenths: Int) -> Text { "{clock(tenths / 10)}.{tenths % 10}" }
