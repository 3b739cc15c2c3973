// The running clock, and who leaves next.
import browser
import ../../share/timing { clock, max_seconds }
import ../../src/sheets { Line }
import ./roll_call { RollCall }

pub view ClockFace(lines: List<Line>, tenths: Int?) {
  <div class="headline clock-face">
    if tenths is some(reading) and reading <= 10 * max_seconds {
      seconds = reading.floor_div(10)
      <div class="time">
        <p>
          if seconds < 0 { "Get ready" } else { "Race clock" }
        </p>
        <div class="reading" role="timer">
          if seconds < 0 { "−{clock(-seconds)}" } else { "{clock(seconds)}" }
        </div>
      </div>
      <NextUp lines={lines.filter(it => it.outcome is none)} seconds={seconds}/>
    } else {
      <p>
        if tenths is none {
          "Setting the clock…"
        } else {
          "The clock has run out. Any finish that's missing can be typed in."
        }
      </p>
    }
  </div>
}

// A boat's call stays up for this many seconds, unless the next one is due sooner.
const call_seconds = 3

// The start that's being called, and the one that comes next.
pub data Turn { called: Int? = none, next: Int? = none }

// `lines` are in starting order.
pub fn Turn.new(lines: [Line], seconds: Int) -> Turn {
  starts = lines.filter(it => it.outcome is none).map(it => Int(it.leaves_at))
  Turn {
    called: starts.last_where(it => 0 <= seconds - it < call_seconds),
    next: starts.first_where(it => it > seconds),
  }
}

view NextUp(lines: List<Line>, seconds: Int) {
  live turn = Turn(lines, seconds)
  var room = (0, 0)

  fn watch_size(panel: HTMLElement) {
    ResizeObserver(_ => @room = (panel.client_width, panel.client_height)).observe(panel)
  }

  <div class="next-up" on.mount={watch_size(element)}>
    <h2 class.go={@turn.called is not none}>
      if @turn.called is some(at) {
        <RollCall before="Go, " names={leaving_at(lines, at)} after="!" room={@room}/>
      } else if @turn.next is some(at) {
        <RollCall before="Next: " names={leaving_at(lines, at)} after="" room={@room}/>
      } else {
        "All boats away"
      }
    </h2>
    <p>
      if @turn.next is some(at) {
        countdown = "in {clock(at - seconds)}"
        if @turn.called is none {
          {countdown}
        } else {
          <RollCall before="then " names={leaving_at(lines, at)} after=" {countdown}" room={@room}/>
        }
      } else {
        "{lines.size} still to finish"
      }
    </p>
  </div>
}

fn leaving_at(lines: [Line], offset: Int) -> List<Text> {
  lines.filter(it => it.leaves_at == offset).map(it => copy it.paddler)
}
