// What the screens share.
import avatar { Avatar }
import icons { Icon }
import router
import widgets/dialog
import widgets/toasts
import ../../src/account
import ../../src/shop
import ./bouquet { Bouquet }
import ./sign_in { SignInAgain }

// Goes around every screen.
pub view Layout(children: view()) {
  <title>"Twelve Bouquets, Whenever"</title>
  if Server.session_ended { <SignInAgain/> }

  // An invisible screen keeps its typing and its scroll position.
  <div class.signed-out={Server.session_ended}>children()</div>

  // The last title wins, and the screen's may be private.
  if Server.session_ended { <title>"Sign in again"</title> }
}

// Goes around the screens that a visitor can see.
pub view VisitorLayout(children: view()) in Layout { <Doorstep>children()</Doorstep> }

// The sign-in form draws this itself, since it takes the place of screens in any layout.
pub view Doorstep(children: view()) {
  <main class="doorstep">
    <header>
      <Bouquet blooms={9} buds={3}/>
      <p class="wordmark">"Twelve Bouquets, " <em>"Whenever"</em></p>
      <p>"We count bouquets, not weeks. Skip a delivery, and it waits for you at the end."</p>
    </header>
    <div class="stack">children()</div>
  </main>
}

// Goes around the screens that need an account.
pub view Shell(children: view()) in Layout {
  live name = await Server.account.my_name()
  live is_florist = await Server.account.is_florist()
  live settings = await Server.shop.settings()

  task live { await Server.follow_changes() }

  <div class="shell">
    <header>
      <a class="brand" href="/"><Icon name={icons.flower_2}/>{@settings.name}</a>
      if @is_florist { <FloristNav/> }
      <div class="row end screen-only">
        <a class="account-link" href="/account" aria-label="Your account"><Avatar name={@name}/></a>
        <button class="ghost small" on.click={Server.sign_out("/")}>"Sign out"</button>
      </div>
    </header>
    <main class="flow">children()</main>
  </div>
  <dialog.ConfirmDialog/>
  <toasts.ToastList/>
}

view FloristNav() {
  live section = copy router.segments().first() else ""

  <nav>
    <a href="/week" aria-current={if @section == "week" { "page" }}>
      <Icon name={icons.scissors}/>"To make"
    </a>
    <a href="/subscriptions" aria-current={if @section == "subscriptions" { "page" }}>
      <Icon name={icons.book_user}/>"Subscriptions"
    </a>
    <a href="/running-out" aria-current={if @section == "running-out" { "page" }}>
      <Icon name={icons.hourglass}/>"Running out"
    </a>
    <a href="/closures" aria-current={if @section == "closures" { "page" }}>
      <Icon name={icons.calendar_off}/>"Closures"
    </a>
    <a href="/settings" aria-current={if @section is "settings" | "people" { "page" }}>
      <Icon name={icons.settings}/>"Settings"
    </a>
  </nav>
}

// An input and its label. If what's typed is refused, Stet puts the reason after the label, inside
// the div.
pub view Field(label: Str, ...input) {<div><label>{label} <input .../></label></div>}

pub view FormButtons(submit: Str, on.cancel) {
  <footer>
    <button type="button" on.click={on.cancel()}>"Cancel"</button>
    <button class="primary">{submit}</button>
  </footer>
}
