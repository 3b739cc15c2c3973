// The first screen: the next race, the rest of the calendar, and past winners.
import icons { Icon }
import ../../share/timing { clock }
import ../../src/account
import ../../src/estimates
import ../../src/races { Listing }
import ./boats { Harbor }
import ./calendar { Calendar }
import ./estimate_forms { RequestList }
import ./layout { Shell }
import ./past_races { PastRaces }
import ./race_form { ScheduleDialog }
import ./words

view RacesScreen() at "/" in Shell {
  live me = await Server.account.me()
  live all = await Server.races.list()
  live requests = await Server.estimates.waiting()

  // A known limit, which README.md gives: this is the phone's own time, and it's never updated. It
  // only decides which races are shown as open or past.
  var opened_at = Clock.now()
  live shown = Calendar(@all, @opened_at)
  var is_scheduling = false

  <main class="flow">
    <header>
      <h1>"Races"</h1>
      if @me.is_starter {
        <button class.primary={@shown.next is none} on.click={@is_scheduling = true}>
          <Icon name={icons.plus}/>"Schedule a race"
        </button>
      }
    </header>
    if @shown.next is some(race) {
      <NextRace race={race} is_due={race.details.starts_at <= @opened_at}/>
    } else {
      <Harbor>
        <h2>"No race is coming up yet"</h2>
        <p>"Sign-ups open here as soon as the starter schedules one."</p>
      </Harbor>
    }
    if @me.is_starter and not @requests.is_empty() {
      <section><h2>"Estimates to approve"</h2><RequestList requests={@requests}/></section>
    }
    if not @shown.later.is_empty() {
      <section>
        <h2>"Also on the calendar"</h2>
        <ul class="list later">
          for race in @shown.later {
            <LaterRace race={race} is_due={race.details.starts_at <= @opened_at}/>
          }
        </ul>
      </section>
    }
    if not @shown.past.is_empty() {
      <section><h2>"Past races"</h2><PastRaces races={@shown.past}/></section>
    }
    if @is_scheduling { <ScheduleDialog on.close={@is_scheduling = false}/> }
  </main>
}

view NextRace(race: Listing, is_due: Bool) {
  <Harbor>
    <p class="eyebrow">
      "{words.stage(race.stage, is_due)} · {race.boats.with_noun("boat", "boats")}"
    </p>
    <h2>{race.details.name}</h2>
    <p>{words.when(race.details.starts_at)}</p>
    <div class="row">
      <a class="button sunny" href="/races/{race.id}">{invitation(race, is_due)}</a>
      if my_part(race) is some(part) { <strong class="my-part">{part}</strong> }
    </div>
  </Harbor>
}

view LaterRace(race: Listing, is_due: Bool) {
  <li>
    <div>
      <a href="/races/{race.id}">{race.details.name}</a>
      <small>{words.when(race.details.starts_at)}</small>
    </div>
    if my_part(race) is some(part) { <span class="badge primary">{part}</span> }
    <span class="badge" class.warning={race.stage is :called_off}>
      {words.stage(race.stage, is_due)}
    </span>
  </li>
}

fn invitation(race: Listing, is_due: Bool) -> Text {
  match race.stage {
    :signing_up if race.my_part is :not_entered and not is_due => "Sign up"
    :racing => "Follow the race"
    else => "See the start list"
  }
}

fn my_part(race: Listing) -> Text? {
  if race.stage is :called_off { return none }
  match race.my_part {
    :not_entered => none
    :signed_up => "You're in"
    :leaving_at(seconds) => "You leave at {clock(seconds)}"
    :withdrawn => "You've withdrawn"
  }
}
