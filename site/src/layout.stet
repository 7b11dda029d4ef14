// What the screens share.
import avatar { Avatar }
import icons { Icon }
import router
import widgets/dialog
import widgets/toasts
import ../../src/account
import ../../src/people
import ./sign_in { SignInAgain }

// Goes around every screen, including the sign-in form.
pub view Layout(children: view()) {
  <title>"Club Hikes"</title>
  if Server.session_ended { <SignInAgain/> }

  // An invisible screen keeps its typing and its scroll position.
  <div class.signed-out={Server.session_ended}>
    children()
    <dialog.ConfirmDialog/>
    <toasts.ToastList/>
  </div>

  // The last title wins, and the screen's may be private.
  if Server.session_ended { <title>"Sign in again"</title> }
}

// Frames the forms for someone who isn't signed in.
pub view Porch(children: view()) {
  <div class="porch">
    <main class="flow narrow">
      <Brand/>
      children()
    </main>
  </div>
}

// Goes around the screens for choosing a password.
pub view PorchLayout(children: view()) in Layout { <Porch>children()</Porch> }

// Goes around the screens that need an account.
pub view Shell(children: view()) in Layout {
  live name = await Server.account.my_name()
  live is_leader = await Server.account.is_leader()
  live section = router.segments().first() else "hikes"

  // Places change hands while a list is open.
  task live { await Server.follow_changes() }

  <div class="shell">
    <header>
      <Brand/>
      <nav>
        <a href="/" aria-current={if @section == "hikes" { "page" }}>
          <Icon name={icons.footprints}/>"Hikes"
        </a>
        <a href="/past" aria-current={if @section == "past" { "page" }}>
          <Icon name={icons.book_open}/>"Past hikes"
        </a>
        if @is_leader {
          <a href="/people" aria-current={if @section == "people" { "page" }}>
            <Icon name={icons.users}/>"People"
            <NewcomerCount/>
          </a>
        }
      </nav>
      <a class="row account-link" href="/account" aria-label="Your account">
        <Avatar name={@name}/>
        <span class="wide-only">{@name}</span>
      </a>
    </header>
    <main class="flow">children()</main>
  </div>
}

view NewcomerCount() {
  live waiting = Server.people.newcomer_count()

  if @waiting is some(count) and count > 0 { <span class="badge warning">"{count} new"</span> }
}

view Brand() {
  <a class="brand" href="/"><Icon name={icons.mountain_snow}/>"Club Hikes"</a>
}

// An input and its label. If what's typed is refused, Stet puts the reason after the label, inside
// the div.
pub view Field(label: Str, ...input) {<div><label>{label} <input .../></label></div>}
