// The page. Each screen is a view with an address. To add one, write it in a file of its own and
// import that file here.
import calls { CallError }
import site
import ./layout { Doorway, Layout }
import ./account_screen
import ./campaigns_screen
import ./desk_screens
import ./do_not_call_screen
import ./people_screen
import ./pitches_screens
import ./prospects_screens
import ./reset_screens
import ./results_screen
import ./sign_in { SignInForm }

// The page's settings.
const config = site.Config {}

// This takes a screen's place if there's no such address, or if a query that the screen awaits is
// refused.
view ErrorPage(error: CallError) at else in Layout {
  // If a session has just ended, the layout is already offering a sign-in.
  if error.kind is :signed_out and not Server.session_ended {
    <Doorway>
      <p class="muted">"Two pitches, dealt evenly. Find out which one gets a yes."</p>
      <SignInForm/>
    </Doorway>
  } else {
    <div class="doorway stack">
      <h1>{error.message}</h1>
      <a href="/">"Back to the campaigns"</a>
    </div>
  }
}
