// What the screens share.
import router
import widgets/dialog
import widgets/toasts
import widgets/tooltips
import ../../src/account
import ./sign_in { SignInAgain }

// Goes around every screen.
pub view Layout(children: view()) {
  <title>"Driveway Access"</title>
  if Server.session_ended { <SignInAgain/> }

  // An invisible screen keeps its typing and its scroll position.
  <div class.signed-out={Server.session_ended}>
    children()
    <dialog.ConfirmDialog/>
    <toasts.ToastList/>
    <tooltips.Tooltips/>
  </div>

  // The last title wins, and the screen's may be private.
  if Server.session_ended { <title>"Sign in again"</title> }
}

// Goes around the screens that need no account.
pub view Plain(children: view()) in Layout {
  <main class="flow narrow">children()</main>
}

// Goes around the screens that need one.
pub view Shell(children: view()) in Layout {
  live name = await Server.account.my_name()
  live is_crew = await Server.account.is_crew()
  live is_coordinator = await Server.account.is_coordinator()
  live section = router.segments().first() else ""

  task live { await Server.follow_changes() }

  <div class="frame" class.for-crew={@is_crew}>
    <header class="masthead">
      <a class="wordmark" href="/">"Driveway Access"</a>
      <nav aria-label="Main">
        if @is_crew {
          <a href="/streets" aria-current={if @section == "streets" { "page" }}>
            "Streets"
          </a>
        }
        if @is_coordinator {
          <a href="/people" aria-current={if @section == "people" { "page" }}>
            "People"
          </a>
        }
        <a href="/account" aria-current={if @section == "account" { "page" }}>
          {@name}
        </a>
        <button class="link" on.click={Server.sign_out("/")}>"Sign out"</button>
      </nav>
    </header>
    <main class="flow">children()</main>
  </div>
}

// An input and its label. If what's typed is refused, Stet puts the reason after the label, inside
// the div.
pub view Field(label: Str, ...input) {<div><label>{label} <input .../></label></div>}

// Each of these holds a form, so a stray click outside mustn't close it, as it would a Dialog.
pub view Modal(title: Str, on.close, children: view()) {
  <dialog.AlertDialog aria-label={title} on.close={on.close()}>
    <h2>{title}</h2>
    children()
  </dialog.AlertDialog>
}

// The end of a form that's in a Modal.
pub view FormButtons(submit: Str, on.close) {
  <footer>
    <button type="button" on.click={on.close()}>"Cancel"</button>
    <button class="primary">{submit}</button>
  </footer>
}
