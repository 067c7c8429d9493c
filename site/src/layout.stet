// What the screens share.
import avatar { Avatar }
import icons { Icon }
import router
import widgets/dialog
import widgets/menus
import widgets/toasts
import widgets/tooltips
import ../../src/account
import ./sign_in { SignInAgain }

// Goes around every screen.
pub view Layout(children: view()) {
  <title>"One Trip to the Garage"</title>
  if Server.session_ended { <SignInAgain/> }

  // An invisible screen keeps its typing and its scroll position.
  <div class.signed-out={Server.session_ended}>children()</div>

  // The last title wins, and the screen's may be private.
  if Server.session_ended { <title>"Sign in again"</title> }
}

// Goes around the screens that need an account.
pub view Shell(children: view()) in Layout {
  live name = await Server.account.my_name()
  live is_manager = await Server.account.is_manager()
  live section = router.segments().first() else "vans"

  task live { await Server.follow_changes() }

  <div class="shell">
    <header>
      <a class="brand" href="/"><Icon name={icons.wrench}/>"One Trip"</a>
      if @is_manager {
        <nav>
          <a href="/" aria-current={if @section == "vans" { "page" }}>
            <Icon name={icons.truck}/>"Fleet"
          </a>
          <a href="/people" aria-current={if @section == "people" { "page" }}>
            <Icon name={icons.users}/>"People"
          </a>
          <a href="/settings" aria-current={if @section == "settings" { "page" }}>
            <Icon name={icons.settings}/>"Settings"
          </a>
        </nav>
      } else if not router.segments().is_empty() {
        <nav><a href="/"><Icon name={icons.truck}/>"Your vans"</a></nav>
      }
      <div class="row end"><AccountMenu name={@name}/></div>
    </header>
    <main class="flow">children()</main>
  </div>
  <dialog.ConfirmDialog/>
  <toasts.ToastList/>
  <tooltips.Tooltips/>
}

view AccountMenu(name: Str) {
  <menus.Menu class="ghost" aria-label="Account">
    view label() {
      <Avatar name={name}/><span class="wide-only">{name}</span>
    }
    <menus.MenuLink href="/account">"Your account"</menus.MenuLink>
    <menus.MenuItem on.click={Server.sign_out("/")}>"Sign out"</menus.MenuItem>
  </menus.Menu>
}

// Goes around what a visitor may see.
pub view VisitorLayout(children: view()) in Layout { <Forecourt>children()</Forecourt> }

// The error page draws this itself, since it stays in the layouts of the screen that it replaces.
pub view Forecourt(children: view()) {
  <main class="flow narrow forecourt">
    <div class="pitch">
      <Icon name={icons.wrench}/>
      <strong>"One Trip to the Garage"</strong>
      <p class="muted">"Know when each job falls due, and get them done together."</p>
    </div>
    children()
  </main>
}

// An input and its label. If what's typed is refused, Stet puts the reason after the label, inside
// the div.
pub view Field(label: Str, hint: Str = "", ...input) {
  <div class="field">
    <label>{label} <input .../></label>
    if not hint.is_empty() { <small class="muted">{hint}</small> }
  </div>
}
