// The starter's dialog for adding a neighbor's boat, or a guest's.
import calls
import editing { Draft }
import locale
import text_search
import widgets/combobox
import widgets/dialog
import ../../share/craft { Craft }
import ../../share/timing { CourseTime, clock }
import ../../src/paddlers { Paddler }
import ../../src/sheets { Sheet }
import ../../src/walk_ups
import ./estimate_forms { TimeInput }
import ./layout { Field }

pub view AddBoatDialog(sheet: Sheet, on.close) {
  var is_guest = false

  <dialog.Dialog aria-label="Add a boat" on.close={on.close()}>
    <div class="stack">
      <h2>"Add a boat"</h2>
      if sheet.stage is not :signing_up {
        <p class="muted">
          "The list is published, so this boat's start will be fixed too. Nobody else's will move."
        </p>
      }
      <div class="segmented">
        <button aria-pressed={not @is_guest} on.click={@is_guest = false}>"On our list"</button>
        <button aria-pressed={@is_guest} on.click={@is_guest = true}>"New guest"</button>
      </div>
      if @is_guest {
        <GuestForm race_id={sheet.id} on.close={on.close()}/>
      } else {
        <NeighborForm sheet={sheet} on.close={on.close()}/>
      }
    </div>
  </dialog.Dialog>
}

view NeighborForm(sheet: Sheet, on.close) {
  var search = ""
  var who = Draft<Text?>.blank()
  var chosen_craft = Craft.kayak
  live everyone = Server.paddlers.everyone()
  live chosen = (@everyone else []).first_where(it => @who.value() == it.id)
  live expected = if @chosen is some(paddler) {
    expected_time(paddler, @chosen_craft)
  } else {
    none
  }

  action add(paddler_id: Text?, craft: Craft, estimate: CourseTime?) {
    skip if running

    id = paddler_id else fail calls.invalid("Choose a paddler.")
    await Server.walk_ups.add(sheet.id, id, craft, estimate)
    await on.close()
  }

  <form edits={edit @who} key={sheet.id} on.submit={add(form)}>
    <label>
      "Paddler"
      <combobox.SelectField
        value={edit @who}
        placeholder="Start typing a name"
        required
        options={@everyone.map(it => options(it, sheet, @search))}
        on.search={@search = value}
      />
    </label>
    <CraftSelect craft={edit @chosen_craft}/>
    if @expected is some(seconds) {
      <p class="muted">"Expected to take {clock(seconds)}."</p>
    } else {
      <label>"Estimate" <TimeInput name="estimate"/></label>
    }
    <Buttons on.cancel={on.close()}/>
  </form>
}

view GuestForm(race_id: Text, on.close) {
  var craft = Craft.kayak

  <form
    on.submit={
      await Server.walk_ups.add_guest(race_id, form)
      on.close()
    }
  >
    <Field label="Guest's name" name="name" required autocomplete="off"/>
    <CraftSelect craft={edit @craft}/>
    <label>"Estimate" <TimeInput name="estimate" required/></label>
    <Buttons on.cancel={on.close()}/>
  </form>
}

view CraftSelect(edit craft: Craft) {
  <label>
    "Craft"
    <select name="craft" value={edit @craft}>
      for choice in Craft.all { <option value={choice.name}>{choice.label}</option> }
    </select>
  </label>
}

view Buttons(on.cancel) {
  <footer>
    <button type="button" on.click={on.cancel()}>"Cancel"</button>
    <button class="primary">"Add this boat"</button>
  </footer>
}

fn options(everyone: [Paddler], sheet: Sheet, search: Str) -> List<combobox.Option> {
  var found = everyone.filter(
    paddler => text_search.contains(paddler.name, search)
      and not sheet.lines.any(it => it.paddler_id == paddler.id)
      and not sheet.unrated.any(it => it.estimate.paddler_id == paddler.id)
  )
  locale.sort_by(edit found, it => it.name)
  found.map(it => combobox.Option { value: it.id, label: it.name })
}

fn expected_time(paddler: Paddler, craft: Craft) -> Int? {
  match craft {
    :kayak => paddler.kayak
    :paddleboard => paddler.paddleboard
    :rowboat => paddler.rowboat
  }
}
