// One paddler's expected time in each craft, and where it comes from.
import fields
import locale
import extra/data_table
import widgets/dialog
import ../../share/craft { Craft }
import ../../share/timing { clock }
import ../../src/account
import ../../src/paddlers { Outing, Standing }
import ./boats { CraftLabel }
import ./estimate_forms { ApproveForm, SuggestForm }
import ./layout { Shell }
import ./names { NameForm }
import ./words

view PaddlerScreen(id: Text) at "/paddlers/{id}" in Shell {
  live me = await Server.account.me()
  live profile = await Server.paddlers.profile(id)
  var is_renaming = false

  <title>{@profile.name}</title>
  <main class="flow">
    <header>
      <hgroup>
        <h1>{@profile.name}</h1>
        <p>
          "An expected time is the middle of the last three in that craft. Until there are three, it's an estimate."
        </p>
      </hgroup>
      if @me.is_starter {
        <button class="ghost" on.click={@is_renaming = true}>"Rename"</button>
      }
    </header>
    if @is_renaming {
      <dialog.Dialog aria-label="Rename this paddler" on.close={@is_renaming = false}>
        <NameForm id={id} name={@profile.name} label="Name" on.save={@is_renaming = false}/>
      </dialog.Dialog>
    }
    <div class="standings">
      for standing in @profile.standings key standing.craft {
        <article class="card stack standing {standing.craft.name}">
          <h2><CraftLabel craft={standing.craft}/></h2>
          <Expectation standing={standing}/>
          if standing.recent.size < 3 {
            if standing.estimate.suggested is some(seconds) {
              <p class="status warning">"{clock(seconds)} is waiting for the starter"</p>
            }
            if @me.is_starter {
              <ApproveForm paddler={@profile.name} estimate={standing.estimate}/>
            } else if @me.id == id {
              <SuggestForm craft={standing.craft}/>
            }
          }
        </article>
      }
    </div>
    <section>
      <h2>"Finishes"</h2>
      <OutingsTable outings={@profile.outings}/>
    </section>
  </main>
}

view Expectation(standing: Standing) {
  live has_three = standing.recent.size == 3
  live middle = if @has_three {
    standing.recent.find_where(it => standing.expected == it)
  } else {
    none
  }

  <div>
    <p class="figure" class.muted={standing.expected is none}>
      {standing.expected.map(it => clock(it)) else "–:––"}
    </p>
    <p class="muted basis">
      if @has_three {
        "The middle of the last three"
      } else if standing.approved_by is some(starter) {
        "Estimate approved by {starter}"
      } else {
        "No approved estimate yet"
      }
    </p>
  </div>
  <ol class="recent" aria-label="Last three times, newest first">
    for i in 0..3 {
      if standing.recent.get(i) is some(seconds) {
        <li class.middle={@middle == i}>{clock(seconds)}</li>
      } else {
        <li class="to-come">"to come"</li>
      }
    }
  </ol>
}

data Row {
  id: Text,
  race: Text,
  raced_at: Moment,
  craft: Craft,
  place: Int,
  seconds: Int,
  lateness: Int,
}

Row is fields.Fields

fn Row.new(outing: Outing) -> Row {
  Outing { race_id, race, raced_at, craft, place, seconds, lateness } = outing
  Row { id: race_id, race, raced_at, craft, place, seconds, lateness }
}

view OutingsTable(outings: List<Outing>) {
  live columns = [
    data_table.column("race", "Race"),
    data_table.column("raced_at", "Date"),
    data_table.column("craft", "Craft"),
    data_table.column("seconds", "Time on the water"),
    data_table.column("lateness", "At the line", cell_class: "wide-only"),
    data_table.column("place", "Place", cell_class: "card-top"),
  ]
  live table =
    data_table.table(outings.map(it => Row(it)), row => row.id, @columns, default_sort: "-raced_at")

  <data_table.Table table={@table} label="Finishes" empty="No finishes yet.">
    view cell(row, field) {
      match field {
        "race" => <a class="row-link" href="/races/{row.id}">{row.race}</a>
        "raced_at" => "{locale.moment_date(row.raced_at)}"
        "craft" => <CraftLabel craft={row.craft}/>
        "seconds" => <span class="on-water">{clock(row.seconds)}</span>
        "lateness" => <span class="muted lateness">{words.lateness(row.lateness)}</span>
        else => <strong class="place">{words.ordinal(row.place)}</strong>
      }
    }
  </data_table.Table>
  if @table.page_count > 1 { <data_table.Footer table={@table}/> }
}
