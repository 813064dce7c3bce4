// The frames that go around the screens.
import avatar { Avatar }
import icons { Icon }
import router
import widgets/dialog
import widgets/toasts
import ../../src/account
import ../../src/trades
import ./sign_in { SignInAgain }

// Goes around every screen, including those for visitors.
pub view Layout(children: view()) {
  <title>"High Jobs, Low Jobs"</title>
  if Server.session_ended { <SignInAgain/> }

  // An invisible screen keeps its typing and its scroll position.
  <div class.signed-out={Server.session_ended}>
    children()
    <dialog.ConfirmDialog/>
    <toasts.ToastList/>
  </div>

  // The last title wins, and the screen's may be private.
  if Server.session_ended { <title>"Sign in again"</title> }
}

// Goes around the screens that need no account.
pub view VisitorLayout(children: view()) in Layout { <main class="flow narrow">children()</main> }

// Goes around the screens that need an account.
pub view Shell(children: view()) in Layout {
  live me = await Server.account.me()

  // Shows what other people have done meanwhile.
  task live { await Server.follow_changes() }

  <div class="shell">
    <header>
      <a class="brand" href="/"><Icon name={icons.sprout}/>"High Jobs, Low Jobs"</a>
      if @me.role is not :waiting { <MainNav is_organizer={@me.role is :organizer}/> }
      <div class="row">
        <a href="/account" aria-label="Your account"><Avatar name={@me.name}/></a>
        <button class="ghost small" on.click={Server.sign_out("/")}>"Sign out"</button>
      </div>
    </header>
    <main class="flow">children()</main>
  </div>
}

view MainNav(is_organizer: Bool) {
  live offer_count = Server.trades.offers_to_answer()

  <nav aria-label="Main">
    <NavLink section="partners" href="/"><Icon name={icons.heart_handshake}/>"Partners"</NavLink>
    <NavLink section="trades" href="/trades">
      <Icon name={icons.arrow_left_right}/>
      <span>
        "Trades"
        if @offer_count is some(count) and count > 0 {
          <span class="count">"{count}"</span>
          <span class="sr-only">" waiting for your answer"</span>
        }
      </span>
    </NavLink>
    <NavLink section="jobs" href="/jobs"><Icon name={icons.shovel}/>"My jobs"</NavLink>
    <NavLink section="profile" href="/profile"><Icon name={icons.ruler}/>"Profile"</NavLink>
    if is_organizer {
      <NavLink section="club" href="/club"><Icon name={icons.users}/>"Club"</NavLink>
    }
  </nav>
}

pub view BackLink(children: view(), ...a) {
  <a class="back" ...><Icon name={icons.arrow_left}/>children()</a>
}

// `section` is the first segment of the addresses that belong under this link.
view NavLink(section: Str, children: view(), ...a) {
  <a aria-current={if (router.segments().first() else "partners") == section { "page" }} ...>
    children()
  </a>
}

// An input and its label. If what's typed is refused, Stet puts the reason after the label, inside
// the div.
pub view Field(label: Str, ...input) {<div><label>{label} <input .../></label></div>}

// A field for a number, with its unit.
pub view NumberField(label: Str, unit: Str, ...input) {
  <div>
    <label>
      {label}
      <span class="input">
        <input inputmode="numeric" aria-label={label} .../><span class="unit">{unit}</span>
      </span>
    </label>
  </div>
}
