// What the screens share.
import avatar { Avatar }
import icons { Icon }
import router
import widgets/dialog
import widgets/menus
import widgets/toasts
import widgets/tooltips
import ../../src/account { Me }
import ./sign_in { SignInAgain }

// Goes around every screen.
pub view Layout(children: view()) {
  <title>"Five, Three, Then One"</title>
  if Server.session_ended { <SignInAgain/> }

  // An invisible screen keeps its typing and its scroll position.
  <div class.signed-out={Server.session_ended}>children()</div>
  <dialog.ConfirmDialog/>
  <toasts.ToastList/>
  <tooltips.Tooltips/>

  // The last title wins, and the screen's may be private.
  if Server.session_ended { <title>"Sign in again"</title> }
}

// Goes around the screens that a visitor can use.
pub view Doorway(children: view()) in Layout { <main class="flow narrow">children()</main> }

// Goes around the members' screens.
pub view Shell(children: view()) in Layout {
  live me = await Server.account.me()

  // This is what lets everyone watch the narrowing as it happens.
  task live { await Server.follow_changes() }

  <div class="shell">
    <header>
      <a class="brand" href="/" aria-label="Five, Three, Then One">
        <Logo/><span class="brand-name">"Five, Three, Then One"</span>
      </a>
      <nav>
        <NavLink to="/" icon={icons.feather}>"Prompt"</NavLink>
        <NavLink to="/turns" icon={icons.calendar_range}>"Turns"</NavLink>
        <NavLink to="/archive" icon={icons.library}>"Archive"</NavLink>
        <NavLink to="/notebook" icon={icons.notebook_pen}>"Notebook"</NavLink>
        <NavLink to="/themes" icon={icons.ban}>"Won't write"</NavLink>
      </nav>
      <div class="row">
        if @me.is_host { <PeopleLink newcomers={@me.newcomers}/> }
        <AccountMenu me={@me}/>
      </div>
    </header>
    <main class="flow">children()</main>
  </div>
}

view NavLink(to: Href, icon: icons.Drawing, children: view()) {
  live section: Text = "/{router.segments().first() else ""}"

  <a href={to} aria-current={if @section == "{to}" { "page" }}>
    <Icon name={icon}/>children()
  </a>
}

view PeopleLink(newcomers: Int) {
  <a
    class="button ghost"
    href="/people"
    aria-label={if newcomers > 0 { "People, {newcomers} waiting" } else { "People" }}
  >
    <Icon name={icons.users}/>
    <span class="roomy">"People"</span>
    if newcomers > 0 { <span class="badge primary">"{newcomers}"</span> }
  </a>
}

view AccountMenu(me: Me) {
  <menus.Menu class="ghost" aria-label="Your account">
    view label() {
      <Avatar name={me.name}/>
      <span class="roomy own-name">{me.name}</span>
    }
    <menus.MenuLink href="/account">"Settings"</menus.MenuLink>
    <menus.MenuItem on.click={Server.sign_out("/")}>"Sign out"</menus.MenuItem>
  </menus.Menu>
}

// Five dots, then three, then one.
pub view Logo() {
  <svg class="logo" viewBox="0 0 30 20" aria-hidden="true">
    for row in 0..3 {
      for column in row..5 - row {
        <circle cx="{3 + 6 * column}" cy="{3 + 7 * row}" r="2.4" opacity="{40 + 30 * row}%"/>
      }
    }
  </svg>
}

// An input and its label. If what's typed is refused, Stet puts the reason after the label, inside
// the div.
pub view Field(label: Str, ...input) {<div><label>{label} <input .../></label></div>}
