// One race, from its sign-ups to its results.
import icons { Icon }
import locale
import widgets/dialog
import widgets/menus
import ../../src/account
import ../../share/timing { clock }
import ../../src/paddlers
import ../../src/races
import ../../src/sheets { Sheet }
import ./estimate_forms { RequestList }
import ./layout { Shell }
import ./my_entry { MyEntry }
import ./race_form { ChangeDialog }
import ./start_table { StartTable }
import ./words

view RaceScreen(id: Text) at "/races/{id}" in Shell {
  live me = await Server.account.me()
  live standings = await Server.paddlers.my_standings()
  live sheet = await Server.sheets.one(id)

  <title>{@sheet.details.name}</title>
  <main class="flow">
    <header>
      <hgroup>
        <h1>{@sheet.details.name}</h1>
        <p>{words.when(@sheet.details.starts_at)}</p>
      </hgroup>
      if @me.is_starter { <StarterMenu race={@sheet}/> }
    </header>
    if not @sheet.details.notes.is_blank() { <p class="notes">{@sheet.details.notes}</p> }
    if @sheet.stage is :called_off {
      <p class="alert warning">"This race has been called off."</p>
    } else {
      <MyEntry sheet={@sheet} my_id={@me.id} standings={@standings}/>
      if not @sheet.unrated.is_empty() { <Unrated sheet={@sheet} is_starter={@me.is_starter}/> }
      <StartList sheet={@sheet} my_id={@me.id}/>
    }
  </main>
}

view Unrated(sheet: Sheet, is_starter: Bool) {
  <section>
    <h2>"Waiting for an approved estimate"</h2>
    if is_starter {
      <RequestList requests={sheet.unrated}/>
    } else {
      <p>{locale.list(sheet.unrated.map(it => it.paddler))}</p>
    }
  </section>
}

view StartList(sheet: Sheet, my_id: Text) {
  <section>
    <hgroup>
      <h2>"Start list so far"</h2>
      if sheet.finish_at is some(seconds) {
        <p>"Every boat is expected at the line at {clock(seconds)} on the race clock."</p>
      }
    </hgroup>
    <StartTable lines={sheet.lines} my_id={my_id}/>
  </section>
}

view StarterMenu(race: Sheet) {
  var is_editing = false

  action call_off() {
    skip if running

    if await dialog.confirm(
      "Call off {race.details.name}?",
      detail: "You can put it back on later, with the same boats.",
      accept: "Call it off",
      is_destructive: true,
    ) {
      await Server.races.set_called_off(race.id, true)
    }
  }

  <menus.Menu class="icon" aria-label="Manage this race">
    view label() { <Icon name={icons.ellipsis}/> }
    <menus.MenuItem on.click={@is_editing = true}>"Edit details"</menus.MenuItem>
    if race.stage is :called_off {
      <menus.MenuItem on.click={Server.races.set_called_off(race.id, false)}>
        "Put it back on"
      </menus.MenuItem>
    } else {
      <menus.MenuItem on.click={call_off()}>"Call off the race"</menus.MenuItem>
    }
  </menus.Menu>
  if @is_editing {
    <ChangeDialog id={race.id} details={race.details} on.close={@is_editing = false}/>
  }
}
