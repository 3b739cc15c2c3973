// No button may move under the starter's thumb. So the boats stay in the order that they were first
// drawn in, though a new name or a late entry reorders the start list.
import ../../src/sheets { Line }

// A boat goes last when it first turns up in `wanted_ids`, and keeps its place if it leaves them.
pub helper boat_order(lines: List<Line>, wanted_ids: List<Text>) {
  var drawn_ids = wanted_ids

  pub live boats: List<Line> = @drawn_ids.map(
    id => lines.first_where(it => it.paddler_id == id) else panic("a start is never removed")
  )

  task add_new_boats {
    restart on wanted_ids

    @drawn_ids += wanted_ids.filter(id => not @drawn_ids.has(id))
  }
}
