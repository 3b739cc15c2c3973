// Who won each race, and how close it was.
import fields
import locale
import extra/data_table
import ../../src/races { Listing }
import ./words

data Row {
  id: Text,
  name: Text,
  date: Moment,
  result: Text,
  is_won: Bool,
  boats: Int,
  spread: Int?,
}

Row is fields.Fields

fn Row.new(race: Listing) -> Row {
  Listing { id, details, winners, boats, spread, stage, .. } = race
  result = match stage {
    :finished => if winners.is_empty() { "Nobody finished" } else { locale.list(winners) }
    :racing => "Finishes still to be entered"
    :called_off => "Called off"
    :signing_up | :published => "No results"
  }

  Row {
    id,
    name: details.name,
    date: details.starts_at,
    result,
    is_won: not winners.is_empty(),
    boats,
    spread,
  }
}

pub view PastRaces(races: List<Listing>) {
  live columns = [
    data_table.column("name", "Race", cell_class: "wrap"),
    data_table.column("date", "Date", cell_class: "card-top"),
    data_table.column("result", "Winner", cell_class: "wrap"),
    data_table.column("boats", "Boats"),
    data_table.column("spread", "First to last"),
  ]
  live table =
    data_table.table(races.map(it => Row(it)), row => row.id, @columns, default_sort: "-date")

  <data_table.Table table={@table} label="Past races" class="past">
    view cell(row, field) {
      match field {
        "name" => <a class="row-link" href="/races/{row.id}">{row.name}</a>
        "date" => "{locale.moment_date(row.date)}"
        "result" => <span class="result" class.muted={not row.is_won}>{row.result}</span>
        "boats" => <span class="boats">"{row.boats}"</span>
        else => <span class="spread">{row.spread.map(it => words.gap(it)) else "–"}</span>
      }
    }
  </data_table.Table>
  if @table.page_count > 1 { <data_table.Footer table={@table}/> }
}
