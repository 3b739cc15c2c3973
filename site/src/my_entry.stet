// The reader's own part in a race: signing up, their start, and withdrawing.
import ../../share/craft { Craft }
import ../../share/timing { clock }
import ../../src/account { Me }
import ../../src/entries
import ../../src/paddlers { Standing }
import ../../src/sheets { Line, Sheet }
import ./boats { Boat }
import ./estimate_forms { TimeInput }
import ./server_clock { deadline }

// Until the list is published.
pub view MyEntry(sheet: Sheet, me: Me, standings: List<Standing>, is_open: Bool) {
  live line = sheet.lines.first_where(it => it.paddler_id == me.id)
  live unrated = sheet.unrated.first_where(it => it.estimate.paddler_id == me.id)?.estimate
  live craft: Craft? = if @line is some(line) { line.craft } else { @unrated?.craft }
  var is_changing = false

  <section class="card my-entry" aria-label="Your entry">
    if @craft is some(craft) and not @is_changing {
      <Boat craft={craft}/>
      <div class="words">
        if @line is some(line) {
          <h2>"You're in, leaving at {clock(line.leaves_at)} for now"</h2>
          <p>"That can change until the starter publishes the list."</p>
        } else {
          <h2>"You're in"</h2>
          if @unrated?.suggested is some(seconds) {
            <p>
              "You'll have a start once the starter approves your estimate of {clock(seconds)}."
            </p>
          } else {
            <p>
              "The starter declined your estimate. "
              <a href="/paddlers/{me.id}">"Suggest another"</a>
            </p>
          }
        }
      </div>
      <div class="row">
        if is_open {
          <button on.click={@is_changing = true}>"Change craft"</button>
        }
        <button class="ghost" on.click={await Server.entries.withdraw(sheet.id, me.id)}>
          "Withdraw"
        </button>
      </div>
    } else if not is_open {
      <p>"Sign-ups have closed, but the starter can still add you."</p>
    } else if me.is_starter and not @is_changing {
      // A starter comes here to run the race, so their own form stays out of the way.
      <div class="words"><p>"You aren't signed up for this one."</p></div>
      <button on.click={@is_changing = true}>"Race it yourself"</button>
    } else {
      <SignUpForm
        race_id={sheet.id}
        current={@craft}
        standings={standings}
        on.close={@is_changing = false}
      />
    }
  </section>
}

// Once the list is published.
pub view MyStart(sheet: Sheet, line: Line, is_starter: Bool) {
  live due = deadline(sheet.details.starts_at)
  live may_change = is_starter or not @due.has_passed
  live ahead =
    sheet.lines.last_where(it => it.leaves_at < line.leaves_at and it.outcome != :withdrawn)

  <section class="card my-entry" aria-label="Your start">
    <Boat craft={line.craft}/>
    if line.outcome == :withdrawn {
      <div class="words">
        <h2>"You've withdrawn"</h2>
        <p>"Your start at {clock(line.leaves_at)} is still yours if you change your mind."</p>
      </div>
    } else {
      <div class="words">
        <h2>"You leave at {clock(line.leaves_at)}"</h2>
        <p>
          if @ahead is some(boat) {
            "That's {clock(line.leaves_at - boat.leaves_at)} after {boat.paddler}. "
          } else {
            "Nobody leaves before you. "
          }
          "Go around in under {clock(line.expected)} to beat the clock."
        </p>
      </div>
    }
    if not @may_change {
      <TellTheStarter line={line}/>
    } else if line.outcome == :withdrawn {
      <button on.click={await Server.entries.rejoin(sheet.id, line.paddler_id)}>
        "Race after all"
      </button>
    } else {
      <button on.click={await Server.entries.withdraw(sheet.id, line.paddler_id)}>
        "Withdraw"
      </button>
    }
  </section>
}

// Takes the place of a resident's buttons once the race is due or has begun.
pub view TellTheStarter(line: Line) {
  if line.outcome is none { <p>"To withdraw now, tell the starter."</p> }
  if line.outcome == :withdrawn { <p>"To race after all, tell the starter."</p> }
}

view SignUpForm(race_id: Text, current: Craft?, standings: List<Standing>, on.close) {
  var chosen =
    current else standings.first_where(it => it.expected is not none)?.craft else Craft.kayak
  live needs_estimate = standings.any(
    it => it.craft == @chosen and it.expected is none and it.estimate.suggested is none
  )

  // allow(unchecked-edit): only the paddler's own choice of craft is replaced, and they can see it.
  <form
    on.submit={
      await Server.entries.sign_up(race_id, @chosen, form)
      on.close()
    }
  >
    <h2>"What will you race?"</h2>
    <div class="craft-choices" role="radiogroup" aria-label="Craft">
      for standing in standings key standing.craft {
        <label class="craft-choice {standing.craft.name}">
          <input
            type="radio"
            name="choice"
            aria-label={standing.craft.label}
            checked={@chosen == standing.craft}
            on.change={@chosen = standing.craft}
          />
          <Boat craft={standing.craft}/>
          <span>{standing.craft.label}<small>{describe(standing)}</small></span>
        </label>
      }
    </div>
    <fieldset name="estimate">
      if @needs_estimate {
        <label>
          "How long do you think you'll take?"
          <TimeInput name="estimate" aria-label="Your estimate" required/>
          <small>"A guess is fine. The starter checks it, and three races replace it."</small>
        </label>
      }
    </fieldset>
    <div class="row">
      <button class="primary">
        if current is none { "Sign me up" } else { "Save craft" }
      </button>
      if current is not none {
        <button type="button" on.click={on.close()}>"Cancel"</button>
      }
    </div>
  </form>
}

fn describe(standing: Standing) -> Text {
  if standing.expected is some(seconds) { return "Expected {clock(seconds)}" }
  if standing.estimate.suggested is some(seconds) { return "Suggested {clock(seconds)}" }
  "New to you"
}
