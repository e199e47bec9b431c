// What the screens share.
import avatar { Avatar }
import icons { Icon }
import router
import widgets/dialog
import widgets/toasts
import widgets/tooltips
import ../../src/account
import ./sign_in { SignInAgain }
import ../../src/calendar
import ./dialogs { Dialogs }

// Goes around every screen.
pub view Layout(children: view()) {
  <title>"Quiet Buyers"</title>
  if Server.session_ended { <SignInAgain/> }

  // An invisible screen keeps its typing and its scroll position.
  <div class.signed-out={Server.session_ended}>
    children()
    <dialog.ConfirmDialog/>
    <toasts.ToastList/>
    <tooltips.Tooltips/>
  </div>

  // The last title wins, and the screen's may be private.
  if Server.session_ended { <title>"Sign in again"</title> }
}

// Goes around the screens that a visitor can reach.
pub view Doorway(children: view()) in Layout { <main class="flow narrow doorway">children()</main> }

// Goes around the screens that need an account.
pub view Shell(children: view()) in Layout {
  live me = await Server.account.me()
  live today = await Server.calendar.today()

  // Shows what colleagues have done meanwhile.
  task live { await Server.follow_changes() }

  <div class="shell side">
    <header>
      <a class="brand" href="/"><Brand/></a>
      <nav>
        <NavLink section="" href="/"><Icon name={icons.activity}/>"Quiet"</NavLink>
        <NavLink section="follow-ups" href="/follow-ups">
          <Icon name={icons.phone}/>
          "Follow-ups"
          if @me.open_count > 0 { <span class="badge primary count">{@me.open_count}</span> }
        </NavLink>
        <NavLink section="buyers" href="/buyers"><Icon name={icons.book_user}/>"Buyers"</NavLink>
        <NavLink section="calendar" href="/calendar">
          <Icon name={icons.calendar_days}/>"Calendar"
        </NavLink>
        if @me.is_owner {
          <NavLink section="results" href="/results">
            <Icon name={icons.chart_bar}/>"Results"
          </NavLink>
          <NavLink section="team" href="/team"><Icon name={icons.users}/>"Team"</NavLink>
        }
      </nav>
      <div class="row account">
        <a href="/account" aria-label="Your account">
          <Avatar name={@me.name}/>
          <span class="wide-only">{@me.name}</span>
        </a>
        <button class="ghost icon" aria-label="Sign out" on.click={Server.sign_out("/")}>
          <Icon name={icons.log_out}/>
        </button>
      </div>
    </header>
    <main class="flow">children()</main>
    <Dialogs today={@today}/>
  </div>
}

// `section` is the first part of the addresses at which this link is the current one.
view NavLink(section: Str, children: view(), ...a) {
  live is_current = (router.segments().first() else "") == section

  <a aria-current={if @is_current { "page" }} ...>
    children()
  </a>
}

pub view Brand() {
  <svg class="mushroom" viewBox="0 0 24 24" aria-hidden="true">
    <path class="stem" d="M9.5 13h5l.8 6.6a2 2 0 0 1-2 2.4h-2.6a2 2 0 0 1-2-2.4z"/>
    <path class="cap" d="M2 12a10 9.5 0 0 1 20 0 2 2 0 0 1-2 2H4a2 2 0 0 1-2-2z"/>
  </svg>
  "Quiet Buyers"
}

// An input and its label. If what's typed is refused, Stet puts the reason after the label, inside
// the div.
pub view Field(label: Str, ...input) {<div><label>{label} <input .../></label></div>}
