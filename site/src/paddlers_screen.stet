// Everyone's expected times, finishes and wins.
import fields
import extra/data_table
import ../../share/timing { clock }
import ../../src/account
import ../../src/paddlers { Paddler }
import ./layout { Shell }
import ./names { PaddlerLink }

data Row {
  id: Text,
  name: Text,
  kayak: Int?,
  paddleboard: Int?,
  rowboat: Int?,
  finishes: Int,
  wins: Int,
}

Row is fields.Fields

fn Row.new(paddler: Paddler) -> Row {
  Paddler { id, name, kayak, paddleboard, rowboat, finishes, wins } = paddler
  Row { id, name, kayak, paddleboard, rowboat, finishes, wins }
}

view PaddlersScreen() at "/paddlers" in Shell {
  live me = await Server.account.me()
  live everyone = await Server.paddlers.everyone()
  live columns = [
    data_table.column("name", "Paddler"),
    data_table.column("kayak", "Kayak", searchable: false),
    data_table.column("paddleboard", "Paddleboard", searchable: false),
    data_table.column("rowboat", "Rowboat", searchable: false),
    data_table.column("finishes", "Finishes", searchable: false),
    data_table.column("wins", "Wins", searchable: false),
  ]
  live table =
    data_table.table(@everyone.map(it => Row(it)), row => row.id, @columns, default_sort: "name")

  <title>"Paddlers"</title>
  <main class="flow">
    <header>
      <hgroup>
        <h1>"Paddlers"</h1><p>"The time that each is expected to take, in each craft."</p>
      </hgroup>
      <data_table.Search table={@table}/>
    </header>
    <data_table.Table table={@table} label="Paddlers">
      view cell(row, field) {
        match field {
          "name" => <PaddlerLink id={row.id} name={row.name} my_id={@me.id}/>
          "kayak" => <Expected seconds={row.kayak}/>
          "paddleboard" => <Expected seconds={row.paddleboard}/>
          "rowboat" => <Expected seconds={row.rowboat}/>
          else => <span class="count">"{@table.cell_text(row, field)}"</span>
        }
      }
    </data_table.Table>
    if @table.page_count > 1 { <data_table.Footer table={@table}/> }
  </main>
}

view Expected(seconds: Int?) {
  <span class="expected" class.muted={seconds is none}>
    {seconds.map(it => clock(it)) else "–"}
  </span>
}
