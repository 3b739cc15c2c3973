// Suggesting an estimate, and the starter's answer to one.
import calls
import ../../share/craft { Craft }
import ../../share/timing { clock }
import ../../src/estimates { Estimate, Request }
import ./boats { Boat }

pub view TimeInput(...input) {<input class="time" placeholder="mm:ss" autocomplete="off" .../>}

pub view SuggestForm(craft: Craft) {
  <form
    class="row"
    on.submit={
      await Server.estimates.suggest(craft, form)
      form.reset()
    }
  >
    <div><TimeInput name="time" aria-label="Your {craft.name} estimate" required/></div>
    <button aria-label="Suggest your {craft.name} estimate">"Suggest estimate"</button>
  </form>
}

// The field starts from the suggestion, which the starter can change before approving it.
pub view ApproveForm(paddler: Str, estimate: Estimate) {
  live decision = calls.deciding_on(estimate)
  live subject = "{paddler}'s {estimate.craft.name} estimate"

  <form
    class="row"
    on.submit={
      await Server.estimates.approve(@decision.seen, form)
      form.reset()
    }
  >
    <div>
      <TimeInput
        name="time"
        aria-label={@subject}
        value={estimate.suggested.map(it => clock(it)) else ""}
        required
      />
    </div>
    <button aria-label="Approve {@subject}">
      if estimate.suggested is none { "Set estimate" } else { "Approve" }
    </button>
    if estimate.suggested is not none {
      <button
        type="button"
        class="ghost"
        aria-label="Decline {@subject}"
        on.click={await Server.estimates.decline(@decision.seen)}
      >
        "Decline"
      </button>
    }
  </form>
}

pub view RequestList(requests: List<Request>, buttons: view(Request)) {
  <ul class="list requests">
    for request in requests key (request.estimate.paddler_id, request.estimate.craft) {
      estimate = request.estimate
      <li>
        <Boat craft={estimate.craft}/>
        <div>
          <a href="/paddlers/{estimate.paddler_id}">{request.paddler}</a>
          <small>
            {estimate.craft.label}
            if estimate.approved is some(seconds) { ", in place of {clock(seconds)}" }
          </small>
        </div>
        <ApproveForm paddler={request.paddler} estimate={estimate}/>
        buttons(request)
      </li>
    }
  </ul>
}
