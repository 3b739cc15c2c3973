// The boats on their way from dock to dock, each going at its expected pace.
import ../../share/timing { clock, clock_in_tenths }
import ../../src/sheets { Line }
import ./boats { Boat }
import ./clock_face { ClockFace }
import ./server_clock { race_timer }

// Before the race, a slider plays it through. It begins as the last boat leaves, which shows
// everyone's head start.
pub view ChasePreview(lines: List<Line>, finish_at: Int, my_id: Text) {
  var chosen: Int? = none
  live seconds = min(@chosen else lines.last()?.leaves_at else 0, finish_at)

  <Chase lines={lines} tenths={10 * @seconds} my_id={my_id}>
    <label class="scrubber">
      <span>"If all go as expected, at " <b>{clock(@seconds)}</b></span>
      <input
        type="range"
        aria-label="Race clock"
        min="0"
        max={finish_at}
        value={@seconds}
        on.input={@chosen = value}
      />
    </label>
  </Chase>
}

pub view LiveChase(lines: List<Line>, zero: Moment, my_id: Text) {
  live timer = race_timer(zero)

  <ClockFace lines={lines} tenths={@timer.tenths}/>
  <Chase lines={lines} tenths={@timer.tenths else 0} my_id={my_id}>
    "Each boat is drawn where its expected pace would put it."
  </Chase>
}

view Chase(lines: List<Line>, tenths: Int, my_id: Text, children: view()) {
  <figure class="water chase">
    <div class="lanes">
      <div class="backdrop" aria-hidden="true">
        <div class="tick" style.left="0%"><span>"Start"</span></div>
        <div class="tick" style.left="50%"><span>"Halfway"</span></div>
        <div class="tick line" style.left="100%"><span>"Finish"</span></div>
      </div>
      <ol>
        for line in lines if line.outcome is none | some(:finished(_)) {
          at = percent_done(line, tenths)
          <li class="lane {line.craft.name}" class.mine={line.paddler_id == my_id}>
            <span class="name">{line.paddler}</span>
            <span class="track">
              <span class="wake" style.left="0%" style.width="{at}%"></span>
              <span class="bow" style.left="{at}%"><Boat craft={line.craft}/></span>
            </span>
            <span class="note">
              if line.outcome is some(:finished(finish)) {
                "In at {clock_in_tenths(finish)}"
              } else {
                "Off at {clock(line.leaves_at)}"
              }
            </span>
          </li>
        }
      </ol>
    </div>
    <figcaption>children()</figcaption>
  </figure>
}

fn percent_done(line: Line, tenths: Int) -> F64 {
  if line.outcome is some(:finished(_)) { return 100.0 }
  (10.0 * F64(tenths - 10 * line.leaves_at) / F64(line.expected)).clamp(0.0, 100.0)
}
