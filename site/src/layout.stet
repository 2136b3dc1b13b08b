// What the screens share.
import avatar { Avatar }
import icons { Icon }
import router
import widgets/dialog
import widgets/toasts
import ../../src/account
import ./sign_in { SignInAgain }

// Goes around every screen.
pub view Layout(children: view()) {
  <title>"Herd Count"</title>
  if Server.session_ended { <SignInAgain/> }

  // An invisible screen keeps its typing and its scroll position.
  <div class.signed-out={Server.session_ended}>
    children()
    <dialog.ConfirmDialog/>
    <toasts.ToastList/>
  </div>

  // The last title wins, and the screen's may be private.
  if Server.session_ended { <title>"Sign in again"</title> }
}

// Goes around the screens that a visitor can use.
pub view Plain(children: view()) in Layout { <main class="flow narrow">children()</main> }

// Goes around the screens that need an account.
pub view Shell(children: view()) in Layout {
  live name = await Server.account.my_name()
  live is_ecologist = await Server.account.is_ecologist()
  live section = router.segments().first() else "flights"

  // So the results appear for everyone as soon as the second log is sealed.
  task live { await Server.follow_changes() }

  <div class="shell">
    <header>
      <a class="brand" href="/"><Icon name={icons.binoculars}/>"Herd Count"</a>
      <nav>
        <a href="/" aria-current={if @section is "flights" | "plan" { "page" }}>
          <Icon name={icons.plane}/>"Flights"
        </a>
        if @is_ecologist {
          <a href="/surveys" aria-current={if @section == "surveys" { "page" }}>
            <Icon name={icons.layers}/>"Surveys"
          </a>
          <a href="/people" aria-current={if @section == "people" { "page" }}>
            <Icon name={icons.users}/>"People"
          </a>
        }
        <a href="/account" aria-current={if @section == "account" { "page" }}>
          <Icon name={icons.user}/>"Account"
        </a>
      </nav>
      <div class="row">
        <Avatar name={@name}/>
        <span class="wide-only">{@name}</span>
        <button class="ghost" on.click={Server.sign_out("/")}>"Sign out"</button>
      </div>
    </header>
    <main class="flow">children()</main>
  </div>
}

// An input and its label. If what's typed is refused, Stet puts the reason after the label, inside
// the div.
pub view Field(label: Str, hint: Str = "", ...input) {
  <div>
    <label>{label} <input .../></label>
    if not hint.is_empty() { <small class="hint">{hint}</small> }
  </div>
}

// A dialog with a form in it. Escape and a click outside are often slips, so once something has
// been typed, they ask first.
pub view FormDialog(label: Str, children: view(), on.close) {
  var has_typing = false

  <dialog.Dialog
    aria-label={label}
    on.input={@has_typing = true}
    on.close={
      if not @has_typing
          or await dialog.confirm(
            "Discard what you typed?",
            accept: "Discard",
            decline: "Keep typing",
            is_destructive: true,
          ) {
        await on.close()
      }
    }
  >
    children()
  </dialog.Dialog>
}
