// The first screen, which lists the races.
import icons { Icon }
import ../../src/account
import ../../src/estimates
import ../../src/races
import ./estimate_forms { RequestList }
import ./layout { Shell }
import ./race_form { ScheduleDialog }
import ./words

view RacesScreen() at "/" in Shell {
  live me = await Server.account.me()
  live all = await Server.races.list()
  live requests = await Server.estimates.waiting()
  var is_scheduling = false

  <main class="flow">
    <header>
      <h1>"Races"</h1>
      if @me.is_starter {
        <button class="primary" on.click={@is_scheduling = true}>
          <Icon name={icons.plus}/>"Schedule a race"
        </button>
      }
    </header>
    if @all.is_empty() { <p class="empty">"No race is on the calendar yet."</p> }
    <ul class="list">
      for race in @all {
        <li>
          <div>
            <a href="/races/{race.id}">{race.details.name}</a>
            <small>{words.when(race.details.starts_at)}</small>
          </div>
        </li>
      }
    </ul>
    if @me.is_starter and not @requests.is_empty() {
      <section><h2>"Estimates to approve"</h2><RequestList requests={@requests}/></section>
    }
    if @is_scheduling { <ScheduleDialog on.close={@is_scheduling = false}/> }
  </main>
}
