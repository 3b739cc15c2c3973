// The running clock, and who leaves next.
import locale
import ../../share/timing { clock, max_seconds }
import ../../src/sheets { Line }

pub view ClockFace(lines: List<Line>, tenths: Int?) {
  <div class="headline clock-face">
    if tenths is some(reading) and reading <= 10 * max_seconds {
      seconds = reading.floor_div(10)
      <div>
        <p>
          if seconds < 0 { "Get ready" } else { "Race clock" }
        </p>
        <div class="reading" role="timer">
          if seconds < 0 { "−{clock(-seconds)}" } else { "{clock(seconds)}" }
        </div>
      </div>
      <NextUp lines={lines.filter(it => it.outcome is none)} seconds={seconds}/>
    } else {
      <p>
        if tenths is none {
          "Setting the clock…"
        } else {
          "The clock has run out. Any finish that's missing can be typed in."
        }
      </p>
    }
  </div>
}

// A boat's call stays up for this many seconds, unless the next one is due sooner.
const call_seconds = 3

view NextUp(lines: List<Line>, seconds: Int) {
  live called = lines.last_where(it => 0 <= seconds - it.leaves_at < call_seconds)?.leaves_at
  live next = lines.first_where(it => it.leaves_at > seconds)?.leaves_at

  <div class="next-up">
    if @called is some(at) {
      <h2 class="go">"Go, {leaving_at(lines, at)}!"</h2>
    }
    if @next is some(at) {
      if @called is none { <h2>"Next: {leaving_at(lines, at)}"</h2> }
      <p>
        if @called is none {
          "in {clock(at - seconds)}"
        } else {
          "then {leaving_at(lines, at)} in {clock(at - seconds)}"
        }
      </p>
    } else {
      if @called is none { <h2>"All boats away"</h2> }
      <p>"{lines.size} still to finish"</p>
    }
  </div>
}

fn leaving_at(lines: [Line], offset: Int) -> Text {
  locale.list(lines.filter(it => it.leaves_at == offset).map(it => it.paddler))
}
