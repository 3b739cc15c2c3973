// Showing a paddler's name, and changing it.
import editing { Draft }
import ../../src/account { UserName }
import ./layout { Field }

// A paddler's name, which leads to their times. The reader's own is marked.
pub view PaddlerLink(id: Text, name: Text, my_id: Text) {
  <a class="paddler" href="/paddlers/{id}">{name}</a>
  if id == my_id { <span class="badge primary you">"You"</span> }
}

pub view NameForm(id: Text, name: UserName, label: Str, on.save) {
  var draft = Draft.of(name)

  <form
    edits={edit @draft}
    key={id}
    on.submit={
      await Server.account.rename(id, form)
      on.save()
    }
  >
    <Field label={label} value={edit @draft} required autocomplete="off"/>
    <button>"Change name"</button>
  </form>
}
