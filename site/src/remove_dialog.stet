// Asks before a race is taken off the calendar. It isn't `dialog.confirm`, whose question would
// stay up after another starter had removed the race.
import calls
import router
import widgets/dialog
import widgets/toasts
import ../../src/races { Removal }
import ./words

// `race` doesn't follow changes, so the server is sent just what the starter was asked about.
pub view RemoveDialog(id: Text, race: Removal, on.close) {
  live decision = calls.deciding_on(race)
  live boats = if race.boats.is_empty() {
    "no boats"
  } else {
    race.boats.size.with_noun("boat", "boats")
  }

  // The question closes first, so that after a refusal the starter can look at the race again.
  action remove() {
    skip if running

    on.close()
    await Server.races.remove(id, @decision.seen)
    router.replace("/")
    toasts.show("{race.name} was removed from the calendar.", kind: :success)
  }

  <dialog.AlertDialog aria-label="Remove this race" on.close={on.close()}>
    <h2>"Remove {race.name} from the calendar?"</h2>
    <p>"It's set for {words.when(race.starts_at)}, and has {@boats}. This can't be undone."</p>
    <footer>
      <button autofocus on.click={on.close()}>"Cancel"</button>
      <button class="danger" on.click={remove()}>"Remove it"</button>
    </footer>
  </dialog.AlertDialog>
}
