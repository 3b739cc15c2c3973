// Names as many boats as there's room for, and counts the rest.
import browser
import locale

// This fills a box whose height is limited, and the words `before` and `after` always show. Only
// the browser knows how wide a name is, so it's measured, and again whenever `room` changes.
pub view RollCall(before: Text, names: List<Text>, after: Text, room: (Int, Int)) {
  var named = names.size
  var drawn: HTMLElement? = none

  // Nothing is shown between these tries.
  task fit {
    restart on before, names, after.size, room, @drawn is none

    words = @drawn else return
    box = words.parent_element else return
    @named = names.size
    await next_draw()
    if words.offset_height <= box.client_height { return }
    for count in 1..=names.size {
      @named = count
      await next_draw()
      if words.offset_height > box.client_height {
        @named = count - 1
        return
      }
    }
  }

  <span class="roll-call" on.mount={@drawn = element}>
    "{before}{listed(names, @named)}{after}"
  </span>
}

// The shortest names are the ones that are given, so that a long one can't crowd out the others.
fn listed(names: [Text], count: Int) -> Text {
  var shortest = List.filled_by(names.size, i => i).sorted_by(i => names[i].char_count())
  shortest.truncate(count)
  var parts = shortest.sorted().map(i => copy names[i])
  rest = names.size - parts.size
  if parts.is_empty() { return rest.with_noun("boat", "boats") }
  if rest > 0 { parts.push(rest.with_noun("other", "others")) }
  locale.list(parts)
}
