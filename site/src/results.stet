// The winner, the chart and the order across the line.
import fields
import icons { Icon }
import locale
import extra/data_table
import ../../share/craft { Craft }
import ../../share/timing { clock, clock_in_tenths }
import ../../src/results { Finisher, Results }
import ../../src/sheets { Sheet }
import ./boats { CraftLabel }
import ./finish_chart { FinishChart }
import ./names { PaddlerLink }
import ./words

pub view RaceResults(sheet: Sheet, my_id: Text) {
  if sheet.results.finishers.is_empty() {
    if sheet.stage is :finished { <p class="empty">"Nobody finished this race."</p> }
  } else {
    if sheet.stage is :finished { <Headline results={sheet.results}/> }
    <section>
      <h2>
        if sheet.stage is :finished { "How close was it?" } else { "Across the line so far" }
      </h2>
      <FinishChart
        finishers={sheet.results.finishers}
        finish_at={sheet.finish_at else 0}
        my_id={my_id}
      />
    </section>
    <section>
      <h2>"Results"</h2>
      <ResultsTable finishers={sheet.results.finishers} my_id={my_id}/>
    </section>
  }
}

view Headline(results: Results) {
  live winners = results.winners

  <div class="headline">
    <div class="winner">
      <Icon name={icons.trophy}/>
      <hgroup>
        <h2>
          "{locale.list(@winners)} {if @winners.size == 1 { "wins" } else { "share the win" }}"
        </h2>
        if results.margin is some(margin) { <p>"{words.gap(margin)} ahead of the next boat"</p> }
      </hgroup>
    </div>
    if results.closeness is some(closeness) {
      <dl>
        <div><dt>"First to last"</dt><dd>{words.gap(closeness.spread)}</dd></div>
        <div><dt>"Had all left together"</dt><dd>{words.gap(closeness.level_spread)}</dd></div>
      </dl>
    }
  </div>
}

data Row {
  id: Text,
  place: Int,
  paddler: Text,
  craft: Craft,
  finish: Int,
  seconds: Int,
  expected: Int,
}

Row is fields.Fields

fn Row.new(finisher: Finisher) -> Row {
  Finisher { paddler_id, place, paddler, craft, finish, seconds, expected, .. } = finisher
  Row { id: paddler_id, place, paddler, craft, finish, seconds, expected }
}

view ResultsTable(finishers: List<Finisher>, my_id: Text) {
  live columns = [
    data_table.column("paddler", "Paddler"),
    data_table.column("place", "Place", cell_class: "card-top"),
    data_table.column("finish", "Crossed the line"),
    data_table.column("seconds", "Time on the water"),
    data_table.column("expected", "Expected time"),
    data_table.column("craft", "Craft", width: 215, cell_class: "wide-only"),
  ]
  live table = data_table.table(
    finishers.map(it => Row(it)),
    row => row.id,
    @columns,
    default_sort: "place",
    is_paged: false,
  )

  <data_table.Table table={@table} label="Results" class="results">
    view cell(row, field) {
      match field {
        "paddler" => <PaddlerLink id={row.id} name={row.paddler} my_id={my_id}/>
        "place" => <strong class="place">{words.ordinal(row.place)}</strong>
        "finish" => <span class="crossed">{clock_in_tenths(row.finish)}</span>
        "seconds" => <span class="on-water">{clock(row.seconds)}</span>
        "expected" => <span class="muted expected">{clock(row.expected)}</span>
        else => <CraftLabel craft={row.craft}/>
      }
    }
  </data_table.Table>
}
