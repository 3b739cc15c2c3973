// The desk's two lists of what didn't get through. Nothing is sent again unasked, since another
// starter may have timed the same boats meanwhile.
import widgets/dialog
import ../../share/timing { clock_in_tenths }
import ../../src/crossings
import ../../src/sheets { Line, Sheet }
import ./unsaved
import ./unsaved {
  Press, Tap, Unsaved, forget, is_on_its_way, refusal_of, unsaved_presses, unsaved_taps,
}

// A tap is settled once its boat has that finish, whether it got through with no reply or has been
// typed in since. The sheet shows that.
pub view UnsavedTaps(sheet: Sheet) {
  live taps = unsaved_taps(sheet.id)
  live settled = @taps.filter(it => line_of(sheet, it)?.outcome == :finished(it.tenths))

  <Card
    kind={:tap}
    sheet={sheet}
    items={@taps.map(it => Unsaved.tap(it))}
    settled={@settled.map(it => Unsaved.tap(it))}
  />
}

// A press is only settled once the server has its id, since a crossing with the same reading may be
// another boat's. That takes a query, which is only made while a press is stuck.
pub view UnsavedPresses(sheet: Sheet) {
  live stuck = unsaved_presses(sheet.id).filter(it => not is_on_its_way(:press(it)))

  if not @stuck.is_empty() { <StuckPresses sheet={sheet} presses={@stuck}/> }
}

view StuckPresses(sheet: Sheet, presses: List<Press>) {
  live saved_ids = Server.crossings.saved_ids(sheet.id)
  live settled = presses.filter(it => @saved_ids?.has("{it.id}") == true)

  <Card
    kind={:press}
    sheet={sheet}
    items={presses.map(it => Unsaved.press(it))}
    settled={@settled.map(it => Unsaved.press(it))}
  />
}

table Kind | plural: Literal {
  tap      | "taps"
  press    | "presses"
}

view Card(kind: Kind, sheet: Sheet, items: List<Unsaved>, settled: List<Unsaved>) {
  live stuck = items.filter(it => not settled.has(it) and not is_on_its_way(it))

  task forget_settled {
    restart on settled

    for item in settled { forget(item) }
  }

  if not @stuck.is_empty() {
    <section class="card unsaved" id="unsaved-{kind.plural}" role="alert">
      <h2>"{@stuck.size.with_noun("{kind.name} isn't", "{kind.plural} aren't")} saved"</h2>

      // A link by "Boat across" leads to the top of the presses, and more may be added while the
      // starter is there. So their button comes first, where a new row doesn't move it.
      if kind is :press { <SaveButton kind={kind} items={@stuck}/> }
      <ul class="list">
        for item in @stuck key item {
          if wording(sheet, item) is some(words) { <Row item={item} words={words}/> }
        }
      </ul>
      if kind is :tap { <SaveButton kind={kind} items={@stuck}/> }
    </section>
  }
}

view SaveButton(kind: Kind, items: List<Unsaved>) {
  <div>
    <button class="primary" on.click={for item in items { unsaved.send(item) }}>
      "Save these {kind.plural}"
    </button>
  </div>
}

view Row(item: Unsaved, words: Wording) {
  action discard() {
    skip if running

    if words.question is some(question) {
      if not await dialog.confirm(question, accept: "Discard it", is_destructive: true) { return }
    }

    forget(item)
  }

  <li>
    <div>
      {words.summary}
      if refusal_of(item) is some(reason) { <small>{reason}</small> }
    </div>
    <button class="ghost small" aria-label={words.discard_label} on.click={discard()}>
      "Discard"
    </button>
  </li>
}

// `question` is asked before it's discarded.
data Wording { summary: Text, discard_label: Text, question: Text? }

fn wording(sheet: Sheet, item: Unsaved) -> Wording? {
  match item {
    :tap(tap) => {
      (line, reading) = (try line_of(sheet, tap), clock_in_tenths(tap.tenths))

      // A tap never replaces an outcome, so if the boat has one, there's nothing to lose.
      Wording {
        summary: "You tapped {line.paddler} at {reading}.",
        discard_label: "Discard {line.paddler}'s tap",
        question: if line.outcome is none {
          "Discard {line.paddler}'s tap at {reading}?"
        } else {
          none
        },
      }
    }
    :press(press) => {
      reading = clock_in_tenths(press.tenths)
      Wording {
        summary: "A boat crossed at {reading}.",
        discard_label: "Discard the press at {reading}",
        question: "Discard your press at {reading}?",
      }
    }
  }
}

fn line_of(sheet: Sheet, tap: Tap) -> Line? {
  copy sheet.lines.first_where(it => it.paddler_id == tap.paddler_id)
}
