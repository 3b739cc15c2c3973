// Whether text can be read. It's all in the page even when it's cut off, so these go by where it's
// drawn.
import random
import test_tabs { BoundingBox, BrowserTab, css }

pub fn is_inside(part: BoundingBox, frame: BoundingBox) -> Bool {
  part.x >= frame.x - 0.5
    and part.x + part.width <= frame.x + frame.width + 0.5
    and part.y >= frame.y - 0.5
    and part.y + part.height <= frame.y + frame.height + 0.5
}

// Whether all that's in the element is drawn inside it.
pub fn holds_its_contents(tab: BrowserTab, selector: Str) -> Bool {
  frame = tab.bounding_box(css(selector))
  not tab.overflows_horizontally(css(selector))
    and tab.bounding_boxes(css("{selector}, {selector} *"))
      .all(it => it.y >= frame.y - 0.5 and it.y + it.height <= frame.y + frame.height + 0.5)
}

// Whether each `part` of the table is drawn inside its cell, and shows without scrolling sideways.
pub fn fits_its_cells(tab: BrowserTab, table: Str, part: Str) -> Bool {
  cell = css("{table} :is(td, th):has({part})")
  (cells, frame) = (tab.bounding_boxes(cell), tab.bounding_box(css(table)))
  tab.bounding_boxes(css("{table} {part}"))
      .all(box => is_inside(box, frame) and cells.any(it => is_inside(box, it)))
    and not tab.overflows_horizontally(cell)
    and not tab.overflows_horizontally(css("main"))
}

// Most are a first and a last name of up to `max_letters` each, often the widest ones, and the rest
// are as long as a name can be. A larger `bias` gives more parts their full length.
pub fn any_name(edit rng: random.Rng, initial: Str, max_letters: Int, bias: Int) -> Text {
  letter = ["W", "m", "e", "i"][rng.below(4)]
  if rng.below(6) == 0 { return "{initial}{letter.repeat(99)}" }
  first = min(rng.below(max_letters + bias), max_letters - 1)
  last = min(rng.below(max_letters + bias), max_letters - 1)
  "{initial}{letter.repeat(first)} {initial}{letter.repeat(last)}"
}
