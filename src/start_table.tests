// What can be read on the start list.
import random
import test_tabs { BrowserTab, css }
import server/scenarios
import ./account { UserName }
import ./main { play }
import ./walk_ups
import ./helpers/fleets { race_of_guests }
import ./helpers/layout { any_name, fits_its_cells, is_inside }
import ./helpers/steps { course_time, enter_finish, mark_boat, publish_list }
import ./helpers/users { id_of, rename, signed_in }

with scenarios, test_tabs

// Each is expected a minute sooner than the one before, so they're listed in this order.
fn slowest_first(names: [Text]) -> List<(Text, Int)> {
  List.filled_by(names.size, i => (copy names[i], 60 * (480 - i)))
}

test "the start list shows whose each start is, and who withdrew or didn't finish" {
  play(() => {
    (starter, long_name) = (signed_in("admin"), "Carmencita".repeat(10))
    names: List<Text> = [
      "Christopher Lee",
      "Christopher Lindqvist",
      "Margaret Olsen",
      "Bo Li",
      copy long_name,
    ]
    race = race_of_guests(starter, slowest_first(names))
    publish_list(starter, race)
    for name in ["Margaret Olsen", long_name[..]] {
      mark_boat(starter, race, name, :did_not_finish)
    }

    mark_boat(starter, race, "Christopher Lindqvist", :withdrawn)
    tab = starter.open_tab("/races/{race}")
    for width in [320, 390, 769, 820, 1_024, 1_280, 1_920] {
      tab.resize(width, 800)
      expect tab.texts(css(".start-list .paddler")) == names
      expect tab.texts(css(".start-list .outcome"))
        == ["Withdrawn", "Didn't finish", "Didn't finish"]
      for part in [".paddler", ".outcome", ".leaves-at"] {
        expect fits_its_cells(tab, ".start-list", part)
      }
    }
  })
}

// ## Any names

fn charts_show_names(tab: BrowserTab) -> Bool {
  lanes = tab.bounding_boxes(css(".lane"))
  not tab.overflows_horizontally(css(".lane .name"))
    and tab.bounding_boxes(css(".lane .name")).all(name => lanes.any(it => is_inside(name, it)))
}

test "whoever races, and at any width, a race's screen cuts off no name, mark or start" {
  set_time_limit(3m)
  var rng = random.new(u64(each(0..6)))
  names = List.filled_by(
    8,
    boat => any_name(edit rng, "WMOQGDHN"[boat..boat + 1], max_letters: 12, bias: 6),
  )
  widths = [320, 641, 769] + List.filled_by(3, _ => 320 + rng.below(1_601))
  play(() => {
    // The first is the reader's own boat, which has a mark of its own.
    starter = signed_in("admin")
    rename(starter, id_of(starter), UserName(names[0]))
    race = race_of_guests(starter, slowest_first(names[1..]))
    starter.send(Server.walk_ups.add(race, id_of(starter), :paddleboard, course_time("10")))
    tab = starter.open_tab("/races/{race}")
    for width in widths {
      tab.resize(width, 800)
      for part in [".paddler", ".you", ".leaves-at"] {
        expect fits_its_cells(tab, ".start-list", part)
      }

      expect charts_show_names(tab)
    }

    publish_list(starter, race)
    for boat, name in names {
      match boat % 3 {
        0 => mark_boat(starter, race, name, :did_not_finish)
        1 => mark_boat(starter, race, name, :withdrawn)
        else => enter_finish(starter, race, name, "8:00:0{boat}")
      }
    }

    tab.reload()
    for width in widths {
      tab.resize(width, 800)
      for part in [".paddler", ".you", ".outcome", ".leaves-at"] {
        expect fits_its_cells(tab, ".start-list", part)
      }

      for part in [".paddler", ".place"] { expect fits_its_cells(tab, ".results", part) }
      expect charts_show_names(tab)
    }
  })
}

// The table only draws the rows that it takes to be in view.
test "every row of a long list can be scrolled to, though they differ in height" {
  set_time_limit(3m)
  play(() => {
    starter = signed_in("admin")
    names = List.filled_by(400, boat => Text("Boat {boat} {"Long ".repeat(boat % 3 * 8)}Name"))
    tab = starter.open_tab("/races/{race_of_guests(starter, slowest_first(names))}")
    var seen = Set<Text>()
    for _ in 0..130 {
      for name in tab.texts(css(".start-list .paddler")) { seen.add(name) }
      tab.scroll_by(css("html"), 0.0, 500.0)
    }

    expect seen.size == 400 and fits_its_cells(tab, ".start-list", ".paddler")
  })
}
