// What the screens share.
import avatar { Avatar }
import icons { Icon }
import widgets/dialog
import widgets/toasts
import ../../src/account
import ./how_to_play { HowToPlayButton }
import ./sign_in { SignInAgain }
import ./sound { SoundButton }

// Goes around every screen. It's a cave, so the page is always dark.
pub view Layout(children: view()) {
  <div class="dark">
    <title>"Tugs on the Rope"</title>
    if Server.session_ended { <SignInAgain/> }

    // An invisible screen keeps its typing and its scroll position.
    <div class.signed-out={Server.session_ended}>children()</div>
    <dialog.ConfirmDialog/>
    <toasts.ToastList/>

    // The last title wins, and the screen's may be private.
    if Server.session_ended { <title>"Sign in again"</title> }
  </div>
}

// Goes around the screens that need an account.
pub view Shell(children: view()) in Layout {
  live name = await Server.account.my_name()

  task live { await Server.follow_changes() }

  <div class="shell">
    <header>
      <a class="brand" href="/"><Icon name={icons.mountain}/>"Tugs on the Rope"</a>
      <div class="row end">
        <HowToPlayButton/>
        <SoundButton/>
        <a class="account" href="/account" aria-label="Your account">
          <Avatar name={@name}/>
          <span class="wide-only">{@name}</span>
        </a>
        <button class="ghost small" on.click={Server.sign_out("/")}>"Sign out"</button>
      </div>
    </header>
    children()
  </div>
}

// Goes around a short form that a visitor may use.
pub view FormLayout(children: view()) in Layout { <main class="flow narrow">children()</main> }

// An input and its label. If what's typed is refused, Stet puts the reason after the label, inside
// the div.
pub view Field(label: Str, ...input) {<div><label>{label} <input .../></label></div>}
