// One paddler's expected time in each craft, and where it comes from.
import ../../share/timing { clock }
import ../../src/account
import ../../src/paddlers { Standing }
import ./boats { CraftLabel }
import ./estimate_forms { ApproveForm, SuggestForm }
import ./layout { Shell }

view PaddlerScreen(id: Text) at "/paddlers/{id}" in Shell {
  live me = await Server.account.me()
  live profile = await Server.paddlers.profile(id)

  <title>{@profile.name}</title>
  <main class="flow">
    <header>
      <hgroup>
        <h1>{@profile.name}</h1>
        <p>
          "An expected time is the middle of the last three in that craft. Until there are three, it's an estimate."
        </p>
      </hgroup>
    </header>
    <div class="standings">
      for standing in @profile.standings key standing.craft {
        <article class="card stack standing {standing.craft.name}">
          <h2><CraftLabel craft={standing.craft}/></h2>
          <Expectation standing={standing}/>
          if @me.is_starter {
            <ApproveForm paddler={@profile.name} estimate={standing.estimate}/>
          } else if @me.id == id {
            <SuggestForm craft={standing.craft}/>
          }
        </article>
      }
    </div>
  </main>
}

view Expectation(standing: Standing) {
  <div>
    <p class="figure">{standing.expected.map(it => clock(it)) else "–:––"}</p>
    <p class="muted basis">
      if standing.approved_by is some(starter) {
        "Estimate approved by {starter}"
      } else {
        "No approved estimate yet"
      }
    </p>
  </div>
  if standing.estimate.suggested is some(seconds) {
    <p class="status warning">"{clock(seconds)} is waiting for the starter"</p>
  }
}
