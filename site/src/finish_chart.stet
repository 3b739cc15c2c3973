// How close everyone came to finishing together. Each boat is drawn with its bow at its finish.
import ../../share/timing { clock }
import ../../src/results { Finisher }
import ./boats { Boat }
import ./finish_scale { Scale }
import ./words

pub view FinishChart(finishers: List<Finisher>, finish_at: Int, my_id: Text) {
  live lateness = finishers.map(it => it.lateness)
  live scale = Scale(@lateness)
  live on_time = @scale.percent(0)
  live first = @scale.percent(@lateness.min() else 0)
  live last = @scale.percent(@lateness.max() else 0)

  <figure class="water finish-chart">
    <div class="lanes">
      <div class="backdrop" aria-hidden="true">
        <div class="pack" style.left="{@last}%" style.width="{@first - @last}%"></div>
        for tick in @scale.ticks() {
          <div class="tick" class.line={tick == 0} style.left="{@scale.percent(tick)}%">
            <span>{tick_label(tick, finish_at)}</span>
          </div>
        }
      </div>
      <ol>
        for finisher in finishers {
          at = @scale.percent(finisher.lateness)
          <li class="lane {finisher.craft.name}" class.mine={finisher.paddler_id == my_id}>
            <span class="name"><b>{finisher.place}</b>" {finisher.paddler}"</span>
            <span class="track">
              <span
                class="wake"
                style.left="{min(at, @on_time)}%"
                style.width="{(at - @on_time).abs()}%"
              ></span>
              <span class="bow" style.left="{at}%"><Boat craft={finisher.craft}/></span>
            </span>
            <span class="note">{words.lateness(finisher.lateness)}</span>
          </li>
        }
      </ol>
    </div>
    <figcaption>
      "In a perfect race, every bow touches the line at {clock(finish_at)}. Boats past it came in early."
    </figcaption>
  </figure>
}

fn tick_label(tenths: Int, finish_at: Int) -> Text {
  if tenths == 0 { return clock(finish_at) }
  "{if tenths > 0 { "+" } else { "−" }}{clock(tenths.abs() / 10)}"
}
