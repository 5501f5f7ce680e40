// The frames that go around the screens.
import avatar { Avatar }
import icons { Icon }
import router
import widgets/dialog
import widgets/toasts
import widgets/tooltips
import ../../src/account
import ./sign_in { SignInAgain }

// Goes around every screen.
pub view Layout(children: view()) {
  <title>"Who Bears Each Storm"</title>
  if Server.session_ended { <SignInAgain/> }

  // An invisible screen keeps its typing and its scroll position.
  <div class.signed-out={Server.session_ended}>children()</div>
  <dialog.ConfirmDialog/>
  <toasts.ToastList/>
  <tooltips.Tooltips/>

  // The last title wins, and the screen's may be private.
  if Server.session_ended { <title>"Sign in again"</title> }
}

// Goes around the screens that need no account.
pub view Doorway(children: view()) in Layout { <main class="doorway stack">children()</main> }

// Goes around the screens that need an account.
pub view Shell(children: view()) in Layout {
  live me = await Server.account.me()
  live section = router.segments().first() else ""

  // Shows what other people have changed meanwhile.
  task live { await Server.follow_changes() }

  <div class="shell">
    <header>
      <a class="brand" href="/"><Icon name={icons.tornado}/>"Who Bears Each Storm"</a>
      <nav>
        if @me.may.has(:see_programs) {
          <a href="/" aria-current={if @section is "" | "programs" { "page" }}>
            <Icon name={icons.layers}/>"Programs"
          </a>
          <a href="/reinsurers" aria-current={if @section == "reinsurers" { "page" }}>
            <Icon name={icons.landmark}/>"Reinsurers"
          </a>
        } else {
          <a href="/" aria-current={if @section is "" | "programs" { "page" }}>
            <Icon name={icons.receipt_text}/>"Statements"
          </a>
        }
        if @me.may.has(:change_terms) {
          <a href="/people" aria-current={if @section == "people" { "page" }}>
            <Icon name={icons.users}/>"People"
          </a>
        }
      </nav>
      <div class="row">
        <a class="me" href="/account" aria-label="Your account">
          <Avatar name={@me.name}/><span class="wide-only">{@me.name}</span>
        </a>
        <button class="ghost" on.click={Server.sign_out("/")}>"Sign out"</button>
      </div>
    </header>
    <main class="flow">children()</main>
  </div>
}

// An input and its label. If what's typed is refused, Stet puts the reason after the label, inside
// the div.
pub view Field(label: Str, ...input) {<div><label>{label} <input .../></label></div>}

// Escape or a click outside may be a slip, so once something has been typed, this asks first.
pub view FormDialog(children: view(), on.close, ...dialog) {
  var is_begun = false

  action close() {
    skip if running

    question = "Discard what you've typed?"
    if not @is_begun
        or await dialog.confirm(
          question,
          accept: "Discard",
          decline: "Keep editing",
          is_destructive: true,
        ) {
      await on.close()
    }
  }

  <dialog.Dialog on.input={@is_begun = true} on.close={close()} ...>children()</dialog.Dialog>
}

pub view FormButtons(label: Str, on.cancel) {
  <footer>
    <button class="primary">{label}</button>
    <button type="button" on.click={on.cancel()}>"Cancel"</button>
  </footer>
}

pub view BackLink(children: view(), ...a) {
  <a class="back" ...><Icon name={icons.arrow_left}/>children()</a>
}
