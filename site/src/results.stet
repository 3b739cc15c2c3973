// The winner, the chart and the order across the line.
import fields
import icons { Icon }
import locale
import extra/data_table
import ../../share/craft { Craft }
import ../../share/timing { clock, clock_in_tenths }
import ../../src/results { Finisher, Results, Unnamed }
import ../../src/sheets { Sheet }
import ./boats { CraftLabel }
import ./finish_chart { FinishChart }
import ./names { PaddlerLink, paddler_column }
import ./words

pub view RaceResults(sheet: Sheet, my_id: Text) {
  if sheet.results.finishers.is_empty() {
    if sheet.stage is :finished { <p class="empty">"Nobody finished this race."</p> }
  } else {
    if sheet.stage is :finished { <Headline results={sheet.results}/> }
    <section>
      <h2>
        if sheet.stage is :finished { "How close was it?" } else { "Across the line so far" }
      </h2>
      <FinishChart
        finishers={sheet.results.finishers}
        finish_at={sheet.finish_at else 0}
        my_id={my_id}
      />
    </section>
  }
  if not sheet.results.finishers.is_empty() or not sheet.results.unnamed.is_empty() {
    <section>
      <h2>"Results"</h2>
      <ResultsTable results={sheet.results} my_id={my_id}/>
    </section>
  }
}

view Headline(results: Results) {
  live winners = results.winners

  <div class="headline">
    <div class="winner">
      <Icon name={icons.trophy}/>
      <hgroup>
        <h2>
          "{locale.list(@winners)} {if @winners.size == 1 { "wins" } else { "share the win" }}"
        </h2>
        if results.margin is some(margin) { <p>"{words.gap(margin)} ahead of the next boat"</p> }
      </hgroup>
    </div>
    if results.closeness is some(closeness) {
      <dl>
        <div><dt>"First to last"</dt><dd>{words.gap(closeness.spread)}</dd></div>
        <div><dt>"Had all left together"</dt><dd>{words.gap(closeness.level_spread)}</dd></div>
      </dl>
    }
  </div>
}

// A crossing that waits has only a place and a reading.
data Row {
  id: Text,
  place: Int,
  paddler: Text,
  finish: Int,
  craft: Craft? = none,
  seconds: Int? = none,
  expected: Int? = none,
}

Row is fields.Fields

fn Row.new(finisher: Finisher) -> Row {
  Finisher { paddler_id, place, paddler, craft, finish, seconds, expected, .. } = finisher
  Row { id: paddler_id, place, paddler, craft, finish, seconds, expected }
}

fn unnamed_row(crossing: Unnamed) -> Row {
  Row { id: crossing.id, place: crossing.place, paddler: "Not yet named", finish: crossing.finish }
}

view ResultsTable(results: Results, my_id: Text) {
  live columns = [
    paddler_column(),
    data_table.column("place", "Place", cell_class: "card-top"),
    data_table.column("finish", "Crossed the line"),
    data_table.column("seconds", "Time on the water"),
    data_table.column("expected", "Expected time"),
    data_table.column("craft", "Craft", width: 215, cell_class: "wide-only"),
  ]
  live table = data_table.table(
    results.finishers.map(it => Row(it)) + results.unnamed.map(it => unnamed_row(it)),
    row => row.id,
    @columns,
    default_sort: "place",
    is_paged: false,
  )

  <data_table.Table table={@table} label="Results" class="results">
    view cell(row, field) {
      match field {
        "paddler" if row.craft is none => <span class="paddler unnamed">{row.paddler}</span>
        "paddler" => <PaddlerLink id={row.id} name={row.paddler} my_id={my_id}/>
        "place" => <strong class="place">{words.ordinal(row.place)}</strong>
        "finish" => <span class="crossed">{clock_in_tenths(row.finish)}</span>
        "seconds" => <span class="on-water">{row.seconds.map(it => clock(it)) else "–"}</span>
        "expected" => <span class="muted expected">
          {row.expected.map(it => clock(it)) else "–"}
        </span>
        else => if row.craft is some(craft) { <CraftLabel craft={craft}/> }
      }
    }
  </data_table.Table>
}
