// The starter's desk, where a race is run and its finishes are entered.
import ../../src/account
import ../../src/sheets { Sheet }
import ./crossings_panel { CrossingsPanel }
import ./finish_row { FinishRow }
import ./layout { Shell }
import ./swap_dialog { SwapDialog }
import ./timing_panel { StartPanel, TimingPanel }
import ./unsaved_cards { UnsavedPresses, UnsavedTaps }

view DeskScreen(id: Text) at "/races/{id}/desk" in Shell {
  live me = await Server.account.me()
  live sheet = await Server.sheets.one(id)

  <title>"Starter's desk: {@sheet.details.name}"</title>
  <main class="flow" id="desk">
    <header>
      <hgroup><h1>"Starter's desk"</h1><p>{@sheet.details.name}</p></hgroup>
      <a class="button" class.primary={@sheet.stage is :finished} href="/races/{id}">
        if @sheet.stage is :finished { "See the results" } else { "Back to the race" }
      </a>
    </header>
    if not @me.is_starter {
      <p class="empty">"Only the starter can enter finishes."</p>
    } else {
      match @sheet.stage {
        :signing_up => <p class="empty">"Publish the start list first."</p>
        :called_off => <p class="empty">"This race has been called off."</p>
        :published | :racing | :finished => <Desk sheet={@sheet}/>
      }
    }
  </main>
}

view Desk(sheet: Sheet) {
  live open = sheet.lines.count(it => it.outcome is none)
  live unnamed = sheet.results.unnamed.size
  live running_from = if sheet.stage is :racing { sheet.clock_zero } else { none }

  // Naming puts away all that times a boat, so that one can't be mistaken for the other.
  var is_naming = false
  var swapping_id: Text? = none

  fn set_naming(is_on: Bool) {
    if is_on != @is_naming { Window.scroll_to("desk") }
    @is_naming = is_on
  }

  if sheet.stage is :published and not @is_naming { <StartPanel race_id={sheet.id}/> }
  if @running_from is some(zero) {
    <TimingPanel sheet={sheet} zero={zero} is_naming={@is_naming} on.naming={set_naming(value)}/>
  } else {
    <UnsavedPresses sheet={sheet}/>
  }
  <UnsavedTaps sheet={sheet}/>
  <CrossingsPanel sheet={sheet} is_naming={@is_naming} on.naming={set_naming(value)}/>
  <section hidden={@is_naming}>
    <hgroup>
      <h2>
        if @open == 0 and @unnamed > 0 {
          "{@unnamed.with_noun("crossing", "crossings")} to name or discard"
        } else if @open == 0 {
          "Every boat is accounted for"
        } else {
          "{@open.with_noun("boat", "boats")} to finish"
        }
      </h2>
      <p>
        "A finish is the race clock's reading as the bow crosses the line. Don't take off the boat's start."
      </p>
    </hgroup>
    <ul class="finish-sheet">
      for line in sheet.lines {
        <FinishRow
          race_id={sheet.id}
          line={line}
          place={sheet.results.finishers.first_where(it => it.paddler_id == line.paddler_id)?.place}
          on.swap={@swapping_id = line.paddler_id}
        />
      }
    </ul>
  </section>
  if sheet.lines.first_where(it => it.paddler_id == @swapping_id) is some(line) {
    <SwapDialog race_id={sheet.id} line={line} lines={sheet.lines} on.close={@swapping_id = none}/>
  }

  // While a press can add to these, they come last, where they move no button.
  if @running_from is not none { <UnsavedPresses sheet={sheet}/> }
}
