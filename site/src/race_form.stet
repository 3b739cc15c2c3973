// The starter's dialogs for scheduling a race and for changing one.
import editing { Draft }
import router
import widgets/dialog
import ../../src/races { Details }
import ./layout { Field }

pub view ScheduleDialog(on.close) {
  var draft = Draft<Details>.blank()

  <dialog.Dialog aria-label="Schedule a race" on.close={on.close()}>
    <h2>"Schedule a race"</h2>
    <form
      edits={edit @draft}
      key={1}
      on.submit={
        id = await Server.races.schedule(form)
        router.push("/races/{id}")
      }
    >
      <RaceFields details={edit @draft}/>
      <footer>
        <button type="button" on.click={on.close()}>"Cancel"</button>
        <button class="primary">"Open sign-ups"</button>
      </footer>
    </form>
  </dialog.Dialog>
}

pub view ChangeDialog(id: Text, details: Details, on.close) {
  var draft = Draft.of(details)

  <dialog.Dialog aria-label="Edit this race" on.close={on.close()}>
    <h2>"Edit this race"</h2>
    <form
      edits={edit @draft}
      key={id}
      on.submit={
        await Server.races.change(id, form)
        on.close()
      }
    >
      <RaceFields details={edit @draft}/>
      <footer>
        <button type="button" on.click={on.close()}>"Cancel"</button>
        <button class="primary">"Save changes"</button>
      </footer>
    </form>
  </dialog.Dialog>
}

view RaceFields(edit details: Draft<Details>) {
  <Field
    label="Name"
    value={edit @details.name}
    placeholder="Full Moon Pursuit"
    required
    autofocus
  />
  <Field label="First boat leaves" type="datetime-local" value={edit @details.starts_at} required/>
  <label>
    "Notes for paddlers"
    <textarea
      value={edit @details.notes}
      placeholder="Where to meet, the tide, what to bring"
    ></textarea>
  </label>
}
