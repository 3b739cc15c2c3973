// One boat on the starter's desk.
import calls
import editing { Draft }
import icons { Icon }
import widgets/dialog
import widgets/menus
import ../../share/timing { FinishTime, clock, clock_in_tenths }
import ../../src/crossings
import ../../src/finishes { Outcome }
import ../../src/sheets { Line }
import ./boats { Boat }
import ./estimate_forms { TimeInput }
import ./words

pub view FinishRow(race_id: Text, line: Line, place: Int?, on.swap) {
  <li class="finish-row" class.settled={line.outcome is not none}>
    <Boat craft={line.craft}/>
    <div class="who">
      <strong>{line.paddler}</strong>
      <small class="muted">"Leaves at {clock(line.leaves_at)}"</small>
    </div>
    <div class="verdict">
      if place is some(number) { <span class="badge success">{words.ordinal(number)}</span> }
      if line.outcome == :withdrawn { <span class="badge">"Withdrawn"</span> }
      if line.outcome == :did_not_finish { <span class="badge">"Didn't finish"</span> }
    </div>
    <FinishForm race_id={race_id} line={line}/>
    <OutcomeMenu race_id={race_id} line={line} on.swap={on.swap()}/>
  </li>
}

view FinishForm(race_id: Text, line: Line) {
  live saved = if line.outcome is some(:finished(tenths)) {
    some(FinishTime { tenths })
  } else {
    none
  }

  var draft = Draft.of(@saved)

  <form
    class="row"
    edits={edit @draft}
    key={line.paddler_id}
    on.submit={await Server.finishes.enter(race_id, line.paddler_id, form)}
  >
    <div><TimeInput aria-label="{line.paddler}'s finish" value={edit @draft}/></div>
    <button aria-label="Save {line.paddler}'s finish">"Save"</button>
  </form>
}

view OutcomeMenu(race_id: Text, line: Line, on.swap) {
  live decision = calls.deciding_on(line.outcome)

  action mark(outcome: Outcome?) {
    skip if running

    // A finish can't be timed again, so a slip of the thumb mustn't lose one.
    if line.outcome is some(:finished(tenths)) {
      question = "Remove {line.paddler}'s finish at {clock_in_tenths(tenths)}?"
      if not await dialog.confirm(question, accept: "Remove it", is_destructive: true) { return }
    }

    await Server.finishes.mark(race_id, line.paddler_id, @decision.seen, outcome)
  }

  action take_name_off() {
    skip if running

    _ = await Server.crossings.take_name_off(race_id, line.paddler_id, @decision.seen)
  }

  <menus.Menu class="icon ghost" aria-label="More for {line.paddler}">
    view label() { <Icon name={icons.ellipsis}/> }
    if line.outcome is some(:finished(_)) {
      <menus.MenuItem on.click={take_name_off()}>"Take the name off"</menus.MenuItem>
      <menus.MenuItem on.click={on.swap()}>"Swap with another boat"</menus.MenuItem>
    }
    <menus.MenuItem on.click={mark(:withdrawn)}>"Didn't start"</menus.MenuItem>
    <menus.MenuItem on.click={mark(:did_not_finish)}>"Started but didn't finish"</menus.MenuItem>
    if line.outcome is not none {
      <menus.MenuItem on.click={mark(none)}>"Still racing"</menus.MenuItem>
    }
  </menus.Menu>
}
