// A paddler's name, which leads to their times. The reader's own is marked.
pub view PaddlerLink(id: Text, name: Text, my_id: Text) {
  <a class="paddler" href="/paddlers/{id}">{name}</a>
  if id == my_id { <span class="badge primary you">"You"</span> }
}
