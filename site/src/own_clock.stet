// The device's time without its jumps. Its date jumps when it's corrected, and its steady clock may
// stop while it sleeps. So this goes by the steady one, and only lets the date count while the page
// is out of view, as it is in a sleep.
import tab

// The time when the page last came into view or left it. There's only a `date` if it left.
data Mark { at: Moment, steady: MonotonicTime, date: Moment? }

fn Mark.new(at: Moment, is_in_view: Bool) -> Mark {
  Mark { at, steady: Clock.monotonic(), date: if is_in_view { none } else { Clock.now() } }
}

pub helper own_clock() {
  var mark = Mark(Clock.now(), is_in_view: true)

  // How far the device's date is ahead of this clock. It only changes when a jump is found.
  pub var date_lead = 0s

  pub fn now() -> Moment {
    awake = Clock.monotonic() - @mark.steady
    date = @mark.date else return @mark.at + awake
    @mark.at + max(awake, Clock.now() - date)
  }

  pub fn look_for_jump() {
    lead = Clock.now() - now()
    if max(lead - @date_lead, @date_lead - lead) > 1s { @date_lead = lead }
  }

  task follow_view {
    restart on tab.visible

    @mark = Mark(now(), is_in_view: tab.visible)
  }
}
