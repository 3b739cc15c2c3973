// The start list, with the reason for each start.
import fields
import extra/data_table
import ../../share/craft { Craft }
import ../../share/timing { clock }
import ../../src/account { Me }
import ../../src/handicap { Basis }
import ../../src/sheets { Line, Sheet }
import ./boats { CraftLabel }
import ./names { PaddlerLink, paddler_column }
import ./starter_tools { WithdrawButton }

data Row {
  id: Text,
  paddler: Text,
  leaves_at: Int,
  craft: Craft,
  expected: Int,
  basis: Text,
  is_withdrawn: Bool,
  has_retired: Bool,
}

Row is fields.Fields

fn Row.new(line: Line) -> Row {
  Line { paddler_id, paddler, leaves_at, craft, expected, basis, outcome } = line
  Row {
    id: paddler_id,
    paddler,
    leaves_at,
    craft,
    expected,
    basis: explain(basis),
    is_withdrawn: outcome == :withdrawn,
    has_retired: outcome == :did_not_finish,
  }
}

fn explain(basis: Basis) -> Text {
  match basis {
    :times(a, b, c) => "Middle of {clock(a)}, {clock(b)}, {clock(c)}"
    :estimate(_) => "Estimate"
  }
}

pub view StartTable(sheet: Sheet, me: Me) {
  live columns = make_columns(can_withdraw: me.is_starter and sheet.stage is :signing_up)
  live table = data_table.table(
    sheet.lines.map(it => Row(it)),
    row => row.id,
    @columns,
    default_sort: "leaves_at",
    is_paged: false,
  )

  <data_table.Table
    table={@table}
    label="Start list"
    class="start-list"
    empty="No boat has a start yet."
  >
    view cell(row, field) {
      match field {
        "paddler" => {
          <PaddlerLink id={row.id} name={row.paddler} my_id={me.id}/>
          if row.is_withdrawn { <span class="badge outcome withdrawn">"Withdrawn"</span> }
          if row.has_retired { <span class="badge outcome">"Didn't finish"</span> }
        }
        "leaves_at" => <strong class="leaves-at">{clock(row.leaves_at)}</strong>
        "craft" => <CraftLabel craft={row.craft}/>
        "expected" => <span class="expected">{clock(row.expected)}</span>
        "basis" => <span class="muted basis">{row.basis}</span>
        else => <WithdrawButton race_id={sheet.id} paddler_id={row.id} name={row.paddler}/>
      }
    }
  </data_table.Table>
}

fn make_columns(can_withdraw: Bool) -> List<data_table.Column> {
  var columns: List<data_table.Column> = [
    paddler_column(),
    data_table.column("leaves_at", "Leaves at", cell_class: "card-top"),
    data_table.column("craft", "Craft", width: 215, cell_class: "wide-only"),
    data_table.column("expected", "Expected time"),
    data_table.column("basis", "Based on", sortable: false, width: 290),
  ]

  if can_withdraw { columns.push(data_table.actions_column("Withdraw")) }
  columns
}
