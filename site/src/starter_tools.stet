// The starter's buttons at the top of a race's screen.
import calls
import icons { Icon }
import widgets/dialog
import widgets/menus
import ../../src/entries
import ../../src/publishing
import ../../src/races { Removal }
import ../../src/sheets { Sheet }
import ./add_boat_form { AddBoatDialog }
import ./race_form { ChangeDialog }
import ./remove_dialog { RemoveDialog }

pub view StarterTools(sheet: Sheet) {
  var is_adding = false

  <div class="row tools">
    if sheet.stage is :signing_up | :published | :racing {
      <button on.click={@is_adding = true}>"Add a boat"</button>
    }
    match sheet.stage {
      :signing_up => <PublishButton sheet={sheet}/>
      :published | :racing => <a class="button primary" href="/races/{sheet.id}/desk">
        <Icon name={icons.timer}/>"Starter's desk"
      </a>
      :finished => <a class="button" href="/races/{sheet.id}/desk">"Correct a finish"</a>
      :called_off => {}
    }
    <RaceMenu sheet={sheet}/>
  </div>
  if @is_adding {
    <AddBoatDialog sheet={sheet} on.close={@is_adding = false}/>
  }
}

pub view WithdrawButton(race_id: Text, paddler_id: Text, name: Text) {
  <button
    class="icon ghost small"
    aria-label="Withdraw {name}"
    title="Withdraw"
    on.click={
      if await dialog.confirm("Withdraw {name} from this race?", accept: "Withdraw them") {
        await Server.entries.withdraw(race_id, paddler_id)
      }
    }
  >
    <Icon name={icons.x}/>
  </button>
}

view PublishButton(sheet: Sheet) {
  live decision = calls.deciding_on(sheet.lines)

  <button
    class="primary"
    disabled={sheet.lines.is_empty() and sheet.unrated.is_empty()}
    on.click={
      detail = "Sign-ups will close, and these starts can never be changed."
      if await dialog.confirm("Publish the start list?", detail: detail, accept: "Publish") {
        await Server.publishing.publish(sheet.id, @decision.seen)
      }
    }
  >
    "Publish start list"
  </button>
}

view RaceMenu(sheet: Sheet) {
  live decision = calls.deciding_on(sheet.clock_zero)
  var is_editing = false
  var removal: Removal? = none

  action call_off() {
    skip if running

    warning = if sheet.clock_zero is none {
      ""
    } else {
      "The time on the race clock will be lost. "
    }

    if await dialog.confirm(
      "Call off {sheet.details.name}?",
      detail: "{warning}You can put it back on later, with the same boats.",
      accept: "Call it off",
      is_destructive: true,
    ) {
      await Server.races.call_off(sheet.id, @decision.seen)
    }
  }

  <menus.Menu class="icon" aria-label="Manage this race">
    view label() { <Icon name={icons.ellipsis}/> }
    <menus.MenuItem on.click={@is_editing = true}>"Edit details"</menus.MenuItem>
    <menus.MenuItem on.click={Window.print()}>"Print for the notice board"</menus.MenuItem>
    if sheet.stage is :called_off {
      <menus.MenuItem on.click={Server.races.put_back_on(sheet.id)}>
        "Put it back on"
      </menus.MenuItem>
    } else if sheet.stage is not :finished {
      <menus.MenuItem on.click={call_off()}>"Call off the race"</menus.MenuItem>
    }
    <menus.MenuItem on.click={@removal = await Server.races.removal(sheet.id)}>
      "Remove from the calendar"
    </menus.MenuItem>
  </menus.Menu>
  if @removal is some(race) {
    <RemoveDialog id={sheet.id} race={race} on.close={@removal = none}/>
  }
  if @is_editing {
    <ChangeDialog id={sheet.id} details={sheet.details} on.close={@is_editing = false}/>
  }
}
