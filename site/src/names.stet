// Showing a paddler's name, and changing it.
import editing { Draft }
import extra/data_table
import ../../src/account { UserName }
import ./layout { Field }

// A paddler's name, which leads to their times. The reader's own is marked.
pub view PaddlerLink(id: Text, name: Text, my_id: Text) {
  <a class="paddler" href="/paddlers/{id}">{name}</a>
  if id == my_id { <span class="badge primary you">"You"</span> }
}

// A table would cut off a long name, and any mark after it. This wraps them, and has room on a line
// for twelve of the widest letters.
pub fn paddler_column() -> data_table.Column {
  data_table.column("paddler", "Paddler", width: 210, cell_class: "wrap")
}

pub view NameForm(id: Text, name: UserName, label: Str, on.save) {
  var draft = Draft.of(name)

  <form
    edits={edit @draft}
    key={id}
    on.submit={
      await Server.account.rename(id, form)
      on.save()
    }
  >
    <Field label={label} value={edit @draft} required autocomplete="off"/>
    <button>"Change name"</button>
  </form>
}
