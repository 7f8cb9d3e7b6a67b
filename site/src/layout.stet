// What the screens share.
import avatar { Avatar }
import widgets/dialog
import widgets/menus
import widgets/toasts
import ../../src/account
import ./how_to_play { HowToPlayButton }
import ./letter_keys
import ./sign_in { SignInAgain }
import ./xylophone { MuteButton }

// Goes around every screen.
pub view Layout(children: view()) {
  <title>"Forest Xylophone"</title>
  if Server.session_ended { <SignInAgain/> }

  // An invisible screen keeps its typing and its scroll position.
  <div class="shell" class.signed-out={Server.session_ended} on.keydown={letter_keys.press(event)}>
    children()
  </div>
  <dialog.ConfirmDialog/>
  <toasts.ToastList/>

  // The last title wins, and the screen's may be private.
  if Server.session_ended { <title>"Sign in again"</title> }
}

// Goes around the screens that need an account.
pub view PlayerLayout(children: view()) in Layout {
  live name = await Server.account.my_name()

  task live { await Server.follow_changes() }

  <Header>
    <menus.Menu class="ghost" aria-label="Account menu">
      view label() {
        <Avatar name={@name}/><span class="wide-only my-name">{@name}</span>
      }
      <menus.MenuLink href="/">"Your games"</menus.MenuLink>
      <menus.MenuLink href="/account">"Your account"</menus.MenuLink>
      <menus.MenuItem on.click={Server.sign_out("/")}>"Sign out"</menus.MenuItem>
    </menus.Menu>
  </Header>
  children()
}

// Goes around a screen that's a form or a short list.
pub view NarrowLayout(children: view()) in Layout {
  <Header/>
  <main class="flow narrow">children()</main>
}

pub view Header(children: view()) {
  <header>
    <a class="brand" href="/">
      <img src="/icon.svg" alt="" width="28" height="28"/>"Forest Xylophone"
    </a>
    <div class="row end tools"><HowToPlayButton/><MuteButton/>children()</div>
  </header>
}

// An input and its label. If what's typed is refused, Stet puts the reason after the label, inside
// the div.
pub view Field(label: Str, ...input) {<div><label>{label} <input .../></label></div>}
