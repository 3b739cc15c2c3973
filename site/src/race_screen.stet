// One race, from its sign-ups to its results.
import icons { Icon }
import widgets/dialog
import widgets/menus
import ../../src/account
import ../../src/races { Listing }
import ./layout { Shell }
import ./race_form { ChangeDialog }
import ./words

view RaceScreen(id: Text) at "/races/{id}" in Shell {
  live me = await Server.account.me()
  live race = await Server.races.one(id)

  <title>{@race.details.name}</title>
  <main class="flow">
    <header>
      <hgroup>
        <h1>{@race.details.name}</h1>
        <p>{words.when(@race.details.starts_at)}</p>
      </hgroup>
      if @me.is_starter { <StarterMenu race={@race}/> }
    </header>
    if not @race.details.notes.is_blank() { <p class="notes">{@race.details.notes}</p> }
    if @race.is_called_off {
      <p class="alert warning">"This race has been called off."</p>
    }
  </main>
}

view StarterMenu(race: Listing) {
  var is_editing = false

  action call_off() {
    skip if running

    if await dialog.confirm(
      "Call off {race.details.name}?",
      detail: "You can put it back on later, with the same boats.",
      accept: "Call it off",
      is_destructive: true,
    ) {
      await Server.races.set_called_off(race.id, true)
    }
  }

  <menus.Menu class="icon" aria-label="Manage this race">
    view label() { <Icon name={icons.ellipsis}/> }
    <menus.MenuItem on.click={@is_editing = true}>"Edit details"</menus.MenuItem>
    if race.is_called_off {
      <menus.MenuItem on.click={Server.races.set_called_off(race.id, false)}>
        "Put it back on"
      </menus.MenuItem>
    } else {
      <menus.MenuItem on.click={call_off()}>"Call off the race"</menus.MenuItem>
    }
  </menus.Menu>
  if @is_editing {
    <ChangeDialog id={race.id} details={race.details} on.close={@is_editing = false}/>
  }
}
