// What can be read on the start list. A cell's text is all there even when it's cut off, so these
// go by where it's drawn.
import test_tabs { BoundingBox, BrowserTab, css }
import server/scenarios { TestClient, wait }
import ./account { UserName, signed_in }
import ./estimates { course_time }
import ./finishes { mark_boat }
import ./main { play }
import ./publishing { publish_list }
import ./races { scheduled }
import ./walk_ups

with scenarios, test_tabs

fn race_of(starter: TestClient, names: [Text]) -> Text {
  race = scheduled(starter)
  for i, name in names {
    starter.send(Server.walk_ups.add_guest(race, UserName(name), :kayak, course_time("{80 - i}")))
  }

  race
}

fn is_inside(part: BoundingBox, frame: BoundingBox) -> Bool {
  part.x >= frame.x - 0.5
    and part.x + part.width <= frame.x + frame.width + 0.5
    and part.y >= frame.y - 0.5
    and part.y + part.height <= frame.y + frame.height + 0.5
}

// Whether each `part` of the table is drawn inside its cell, and shows without scrolling sideways.
fn shows_whole(tab: BrowserTab, table: Str, part: Str) -> Bool {
  cell = css("{table} :is(td, th):has({part})")
  (cells, frame) = (tab.bounding_boxes(cell), tab.bounding_box(css(table)))
  tab.bounding_boxes(css("{table} {part}"))
      .all(box => is_inside(box, frame) and cells.any(it => is_inside(box, it)))
    and not tab.overflows_horizontally(cell)
    and not tab.overflows_horizontally(css("html"))
}

test "the start list shows whose each start is, and who withdrew or didn't finish" {
  play(() => {
    (starter, long_name) = (signed_in("admin"), "Carmencita".repeat(10))
    names: List<Text> = [
      "Christopher Lee",
      "Christopher Lindqvist",
      "Margaret Olsen",
      "Bo Li",
      copy long_name,
    ]
    race = race_of(starter, names)
    publish_list(starter, race)
    for name in ["Margaret Olsen", long_name[..]] {
      mark_boat(starter, race, name, :did_not_finish)
    }

    mark_boat(starter, race, "Christopher Lindqvist", :withdrawn)
    tab = starter.open_tab("/races/{race}")
    for width in [320, 390, 769, 820, 1_024, 1_280, 1_920] {
      tab.resize(width, 800)
      expect tab.texts(css(".start-list .paddler")) == names
      expect tab.texts(css(".start-list .outcome"))
        == ["Withdrawn", "Didn't finish", "Didn't finish"]
      for part in [".paddler", ".outcome", ".leaves-at"] {
        expect shows_whole(tab, ".start-list", part)
      }
    }
  })
}
