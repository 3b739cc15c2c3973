// One race, from its sign-ups to its results.
import locale
import ../../src/account { Me }
import ../../share/timing { clock }
import ../../src/paddlers
import ../../src/sheets { Sheet }
import ./chase { ChasePreview, LiveChase }
import ./estimate_forms { RequestList }
import ./layout { Shell }
import ./my_entry { MyEntry, MyStart, TellTheStarter }
import ./results { RaceResults }
import ./start_table { StartTable }
import ./starter_tools { StarterTools, WithdrawButton }
import ./words

view RaceScreen(id: Text) at "/races/{id}" in Shell {
  live me = await Server.account.me()
  live standings = await Server.paddlers.my_standings()
  live sheet = await Server.sheets.one(id)

  // A known limit, which README.md gives: this is the phone's own time, and it's never updated. The
  // server still decides whether a sign-up is in time.
  var opened_at = Clock.now()
  live is_due = @sheet.details.starts_at <= @opened_at
  live my_line = @sheet.lines.first_where(it => it.paddler_id == @me.id)

  <title>{@sheet.details.name}</title>
  <main class="flow">
    <header>
      <hgroup>
        <h1>{@sheet.details.name}</h1>
        <p>
          "{words.when(@sheet.details.starts_at)} "
          <span class="badge primary">{words.stage(@sheet.stage, @is_due)}</span>
        </p>
      </hgroup>
      if @me.is_starter { <StarterTools sheet={@sheet}/> }
    </header>
    if not @sheet.details.notes.is_blank() { <p class="notes">{@sheet.details.notes}</p> }
    match @sheet.stage {
      :called_off => <p class="alert warning">"This race has been called off."</p>
      :signing_up => {
        <MyEntry sheet={@sheet} me={@me} standings={@standings} is_open={not @is_due}/>
        if not @sheet.unrated.is_empty() { <Unrated sheet={@sheet} is_starter={@me.is_starter}/> }
        <StartList sheet={@sheet} me={@me}/>
      }
      :racing | :finished => {
        if @sheet.stage is :racing and @sheet.clock_zero is some(zero) {
          <LiveChase lines={@sheet.lines} zero={zero} my_id={@me.id}/>
        }
        if @sheet.stage is :racing and not @me.is_starter and @my_line is some(line) {
          <TellTheStarter line={line}/>
        }
        <RaceResults sheet={@sheet} my_id={@me.id}/>
        <StartList sheet={@sheet} me={@me}/>
      }
      :published => {
        if @my_line is some(line) {
          <MyStart sheet={@sheet} line={line} is_starter={@me.is_starter}/>
        } else if not @me.is_starter {
          <p class="alert">"Sign-ups have closed. Ask the starter about a late entry."</p>
        }
        <StartList sheet={@sheet} me={@me}/>
      }
    }
  </main>
}

view Unrated(sheet: Sheet, is_starter: Bool) {
  <section>
    <h2>"Waiting for an approved estimate"</h2>
    if is_starter {
      <RequestList requests={sheet.unrated}>
        view buttons(request) {
          <WithdrawButton
            race_id={sheet.id}
            paddler_id={request.estimate.paddler_id}
            name={request.paddler}
          />
        }
      </RequestList>
    } else {
      <p>{locale.list(sheet.unrated.map(it => it.paddler))}</p>
    }
  </section>
}

view StartList(sheet: Sheet, me: Me) {
  <section>
    <hgroup>
      <h2>
        if sheet.stage is :signing_up { "Start list so far" } else { "Start list" }
      </h2>
      if sheet.finish_at is some(seconds) {
        <p>
          "Every boat {if sheet.stage is :finished { "was" } else { "is" }} expected at the line at {clock(seconds)} on the race clock."
        </p>
      }
    </hgroup>
    if sheet.stage is :signing_up | :published and sheet.finish_at is some(seconds) {
      <ChasePreview lines={sheet.lines} finish_at={seconds} my_id={me.id}/>
    }
    <StartTable sheet={sheet} me={me}/>
  </section>
}
