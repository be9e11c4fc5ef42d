// The frames that go around the screens.
import avatar { Avatar }
import icons { Icon }
import router
import widgets/dialog
import widgets/toasts
import ../../src/account
import ../../src/desk
import ../../src/roles { Role }
import ./sign_in { SignInAgain }

// Goes around every screen.
pub view Layout(children: view()) {
  <title>"Rest Days Owed"</title>
  if Server.session_ended { <SignInAgain/> }

  // An invisible screen keeps its typing and its scroll position.
  <div class.signed-out={Server.session_ended}>
    children()
    <dialog.ConfirmDialog/>
    <toasts.ToastList/>
  </div>

  // The last title wins, and the screen's may be private.
  if Server.session_ended { <title>"Sign in again"</title> }
}

// Goes around the screens that need no account.
pub view Porch(children: view()) {
  <div class="porch">
    <aside>
      <p class="wordmark"><Icon name={icons.calendar_clock}/>"Rest Days Owed"</p>
      <p class="motto">"However often it moves, it's still your day."</p>
      <p>
        "Report a canceled rest day, and follow it through every rescheduling until you've taken it."
      </p>
    </aside>
    <main class="stack">children()</main>
  </div>
}

// Goes around the screens that need an account.
pub view Shell(children: view()) in Layout {
  live me = await Server.account.me()
  live to_do = await Server.desk.to_do()

  task live { await Server.follow_changes() }

  <div class="shell side">
    <header>
      <a class="brand" href="/"><Icon name={icons.calendar_clock}/>"Rest Days Owed"</a>
      <nav>
        <NavLink href="/" section=""><Icon name={icons.sun}/>"My days"</NavLink>
        if @me.is_planner {
          <NavLink href="/desk" section="desk">
            <Icon name={icons.inbox}/>
            "Desk"
            if @to_do > 0 { <span class="badge primary">"{@to_do}"</span> }
          </NavLink>
          <NavLink href="/waits" section="waits"><Icon name={icons.hourglass}/>"Waits"</NavLink>
          <NavLink href="/calendar" section="calendar">
            <Icon name={icons.calendar_days}/>"Calendar"
          </NavLink>
          <NavLink href="/hours" section="hours"><Icon name={icons.clock_plus}/>"Hours"</NavLink>
          <NavLink href="/people" section="people"><Icon name={icons.users}/>"People"</NavLink>
        }
        <NavLink href="/compensation" section="compensation">
          <Icon name={icons.scale}/>
          <span class="wide-only">"Compensation"</span>
          <span class="narrow-only">"Scale"</span>
        </NavLink>
      </nav>
      <a class="row me" href="/account" aria-label="Your account">
        <Avatar name={@me.name}/>
        <span class="wide-only">{@me.name}<small>{role_title(@me.role)}</small></span>
      </a>
    </header>
    <main class="flow">children()</main>
  </div>
}

// `section` is the first part of the addresses at which this link is the current one.
view NavLink(section: Str, children: view(), ...a) {
  live is_current = (router.segments().first() else "") == section

  <a aria-current={if @is_current { "page" }} ...>
    children()
  </a>
}

// An input and its label. If what's typed is refused, Stet puts the reason after the label, inside
// the div.
pub view Field(label: Str, hint: Str = "", ...input) {
  <div>
    <label>{label} <input .../></label>
    if not hint.is_empty() { <small class="hint">{hint}</small> }
  </div>
}

pub table role_title(role: Role) -> Str {
  :officer => "Officer"
  :planner => "Duty planner"
  :admin   => "Admin"
}
