// The crossings that wait on the starter's desk, where they're typed in, named and discarded.
import icons { Icon }
import widgets/dialog
import widgets/toasts
import ../../share/timing { clock_in_tenths }
import ../../src/crossings
import ../../src/results { Unnamed }
import ../../src/sheets { Line, Sheet }
import ./estimate_forms { TimeInput }
import ./name_buttons { NameButtons }

// The crossing that's being named only changes by this starter's own tap. Whatever others record or
// name meanwhile, the next tap then names the one that they were shown, or none.
pub view CrossingsPanel(sheet: Sheet, is_naming: Bool, on.naming: Bool) {
  live waiting = sheet.results.unnamed.filter(it => not is_being_settled(it))
  var shown: Unnamed? = none
  live current = @waiting.first_where(it => it.id == @shown?.id)

  // No boat is offered while there's no crossing, so this can't change what a tap means.
  task begin_with_the_earliest {
    restart on is_naming, @waiting, @shown

    if not is_naming { @shown = none } else if @shown is none { @shown = @waiting.first() }
  }

  // This doesn't wait for the server, so a slow connection can't hold up the next tap.
  fn move_on_from(crossing: Unnamed) {
    others = @waiting.filter(it => it.id != crossing.id)
    @shown = others.first_where(it => it.finish >= crossing.finish) else others.first()
  }

  action discard(crossing: Unnamed) {
    skip if running

    question = "Discard the crossing at {clock_in_tenths(crossing.finish)}?"
    if await dialog.confirm(question, accept: "Discard it", is_destructive: true) {
      move_on_from(crossing)
      send_discard(sheet.id, crossing)
    }
  }

  <section class="crossings" class.naming={is_naming}>
    <div class="crossings-head">
      if is_naming {
        <h2 aria-live="polite">
          match @shown {
            some(crossing)
              if @current
                is none => "{clock_in_tenths(crossing.finish)} was just named or discarded"
            some(crossing) => "Who crossed at {clock_in_tenths(crossing.finish)}?"
            none => "Nothing to name"
          }
        </h2>
        <button
          class="icon ghost"
          aria-label="Discard this crossing"
          title="Discard this crossing"
          disabled={@current is none}
          on.click={if @current is some(crossing) { discard(crossing) }}
        >
          <Icon name={icons.trash_2}/>
        </button>
        <button on.click={on.naming(false)}>"Done"</button>
      } else {
        <h2>"Crossings"</h2>
        <TypedCrossing race_id={sheet.id}/>
      }
      <ol class="waiting" aria-label="Waiting crossings, earliest first">
        for crossing in @waiting {
          <li>
            <button
              aria-label="Name the crossing at {clock_in_tenths(crossing.finish)}"
              aria-current={if @current?.id == crossing.id { "true" }}
              on.click={
                @shown = crossing
                on.naming(true)
              }
            >
              {clock_in_tenths(crossing.finish)}
            </button>
          </li>
        }
        if @waiting.is_empty() { <li class="muted">"None is waiting for a name."</li> }
      </ol>
    </div>
    if is_naming {
      <NameButtons
        lines={sheet.lines}
        crossing={@current}
        on.choose={
          move_on_from(value.0)
          send_name(sheet.id, value.0, value.1)
        }
      />
    }
  </section>
}

view TypedCrossing(race_id: Text) {
  <form
    class="row"
    on.submit={
      _ = await Server.crossings.enter(race_id, form)
      form.reset()
    }
  >
    <div><TimeInput name="time" aria-label="A crossing's reading" required/></div>
    <button aria-label="Add this crossing">"Add"</button>
  </form>
}

fn is_being_settled(crossing: Unnamed) -> Bool {
  Server.crossings.give.pending_for(crossing.id) is not none
    or Server.crossings.discard.pending_for(crossing.id) is not none
}

// With `overlap`, the page would drop a tap that came within half a second of another.
action send_name(race_id: Text, crossing: Unnamed, line: Line) {
  queue if running for crossing

  await Server.crossings.give(crossing.id, race_id, line.paddler_id) catch refusal {
    warn("{clock_in_tenths(crossing.finish)} for {line.paddler}: {refusal.message}")
  }
}

action send_discard(race_id: Text, crossing: Unnamed) {
  queue if running for crossing

  await Server.crossings.discard(crossing.id, race_id) catch refusal {
    warn("Discarding {clock_in_tenths(crossing.finish)}: {refusal.message}")
  }
}

// A message in the page would move the buttons.
fn warn(message: Str) { toasts.show(message, kind: :error, duration: 15s) }
