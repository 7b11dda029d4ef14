// The page. Each screen is a view with an address. Its file is imported here.
import calls { CallError }
import site
import ./layout { Porch, Shell }
import ./account_screen
import ./hike_forms
import ./hike_screen
import ./hikes_screen
import ./people_screen
import ./reset_screens
import ./sign_in { SignInForm }

// The page's settings, which an ordinary app leaves as they are.
const config = site.Config {}

// This takes a screen's place if there's no such address, or if a query that the screen awaits is
// refused.
view ErrorPage(error: CallError) at else in Shell {
  // If a session has just ended, the layout is already offering a sign-in.
  if error.kind is :signed_out and not Server.session_ended {
    <Porch>
      <p class="tagline">"Find a hike, and a seat to get you there."</p>
      <SignInForm/>
    </Porch>
  } else {
    <div class="banner refusal">
      <h1>{error.message}</h1>
      if error.kind is :not_found { <p><a class="button" href="/">"See all hikes"</a></p> }
    </div>
  }
}
