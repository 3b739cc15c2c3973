// The page. Each screen is a view with an address, in one of the files that's imported here.
import calls { CallError }
import site
import ./boats { Harbor }
import ./layout { Layout }
import ./account_screen
import ./desk_screen
import ./paddler_screen
import ./paddlers_screen
import ./people_screen
import ./race_screen
import ./races_screen
import ./reset_screens
import ./sign_in { SignInForm }

const config = site.Config {}

// This takes a screen's place if there's no such address, or if a query that the screen awaits is
// refused.
view ErrorPage(error: CallError) at else in Layout {
  // If a session has just ended, the layout is already offering a sign-in.
  if error.kind is :signed_out and not Server.session_ended {
    <Welcome/>
  } else {
    <main class="flow narrow">
      <h1>{error.message}</h1>
      <a href="/">"Go to the races"</a>
    </main>
  }
}

view Welcome() {
  <main class="welcome">
    <Harbor>
      <p class="eyebrow">"Kayaks, paddleboards and rowboats"</p>
      <h1>"Dock to Dock Pursuit"</h1>
      <p>
        "Slower boats leave first, timed so that everyone should reach the finish together. First across the line wins, and it could be anyone."
      </p>
    </Harbor>
    <SignInForm/>
  </main>
}
