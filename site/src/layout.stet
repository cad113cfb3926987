// What the screens share.
import icons { Icon }
import router
import widgets/dialog
import widgets/toasts
import ../../share/calendar
import ../../src/account
import ./sign_in { SignInAgain }

// Goes around every screen.
pub view Layout(children: view()) {
  <title>"How Was Last Night"</title>
  if Server.session_ended { <SignInAgain/> }

  // An invisible screen keeps its typing and its scroll position.
  <div class.signed-out={Server.session_ended}>children()</div>
  <dialog.ConfirmDialog/>
  <toasts.ToastList/>

  // The last title wins, and the screen's may be private.
  if Server.session_ended { <title>"Sign in again"</title> }
}

// Goes around the screens that need an account.
pub view Shell(children: view()) in Layout {
  live me = await Server.account.me()

  task live { await Server.follow_changes() }

  // Nothing is saved when one night opens and another closes, so there's no change to follow.
  task turn_over {
    loop {
      now = Clock.now()
      await sleep(calendar.opens_at(calendar.last_night(now)) + 24h + 1m - now)
      Server.refresh()
    }
  }

  <div class="shell">
    <header>
      <a class="brand" href="/"><Icon name={icons.moon_star}/>"How Was Last Night"</a>
      <nav>
        <NavLink to="/" label="Last night" icon={icons.sunrise}/>
        <NavLink to="/findings" label="Findings" icon={icons.compass}/>
        <NavLink to="/nights" label="Nights" icon={icons.calendar_days}/>
        if @me.duties.has(:keep_log) {
          <NavLink to="/activities" label="Activities" icon={icons.pickaxe}/>
        }
        if @me.duties.has(:manage_people) {
          <NavLink to="/people" label="People" icon={icons.users}/>
        }
      </nav>
      <a class="button ghost" href="/account" aria-label="Your account">
        <Icon name={icons.circle_user}/>
        <span class="wide-only">{@me.name}</span>
      </a>
    </header>
    children()
  </div>
}

view NavLink(to: Href, label: Str, icon: icons.Drawing) {
  live is_current = "/{router.segments().first() else ""}" == "{to}"

  <a href={to} aria-current={if @is_current { "page" }}>
    <Icon name={icon}/>{label}
  </a>
}

// Goes around the short screens that a visitor can reach.
pub view Narrow(children: view()) in Layout { <main class="flow narrow">children()</main> }

// An input and its label. If what's typed is refused, Stet puts the reason after the label, inside
// the div.
pub view Field(label: Str, ...input) {<div><label>{label} <input .../></label></div>}
