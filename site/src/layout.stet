// What the screens share.
import icons { Icon }
import router
import widgets/dialog
import ../../src/account
import ./sign_in { SignInAgain }

// Goes around every screen, including the sign-in form.
pub view Layout(children: view()) {
  <title>"A Neighbor Upstairs Writes"</title>
  if Server.session_ended { <SignInAgain/> }

  // An invisible screen keeps its typing and its scroll position.
  <div class.signed-out={Server.session_ended}>children()</div>

  // The last title wins, and the screen's may be private.
  if Server.session_ended { <title>"Sign in again"</title> }
}

// Goes around the screens that need an account. It leaves out the person's name, so that no
// screen has that beside one of their aliases.
pub view Shell(children: view()) in Layout {
  live me = await Server.account.me()

  task live { await Server.follow_changes() }

  <div class="shell">
    <header class.many-links={@me.is_steward}>
      <a class="brand" href="/"><Icon name={icons.building}/>"A Neighbor Upstairs"</a>
      <nav>
        <a href="/" aria-current={if_at("") else if_at("complaints") else if_at("write")}>
          <Icon name={icons.messages_square}/>"Board"
        </a>
        <a href="/letters" aria-current={if_at("letters")}><Icon name={icons.mail}/>"Letters"</a>
        <a href="/tower" aria-current={if_at("tower")}><Icon name={icons.building_2}/>"Tower"</a>
        if @me.is_steward {
          <a href="/register" aria-current={if_at("register")}>
            <Icon name={icons.book_open}/>"Register"
          </a>
          <a href="/people" aria-current={if_at("people")}>
            <Icon name={icons.users}/>
            "People"
            if @me.at_the_door > 0 { <span class="badge primary">{@me.at_the_door}</span> }
          </a>
        }
        <a href="/account" aria-current={if_at("account")}>
          <Icon name={icons.circle_user}/>"Account"
        </a>
      </nav>
      <div class="row">
        <button class="ghost small" on.click={Server.sign_out("/")}>"Sign out"</button>
      </div>
    </header>
    <main class="flow">children()</main>
  </div>
  <dialog.ConfirmDialog/>
}

fn if_at(segment: Str) -> Literal? {
  if (router.segments().first() else "") == segment { "page" } else { none }
}

// Goes around the screens that a visitor can open.
pub view Lobby(children: view()) in Layout { <main class="flow narrow">children()</main> }

// An input and its label. If what's typed is refused, Stet puts the reason after the label, inside
// the div.
pub view Field(label: Str, ...input) {<div><label>{label} <input .../></label></div>}

// The end of a form that's in a dialog.
pub view DialogButtons(accept: Str, decline: Str = "Cancel", on.cancel) {
  <footer>
    <button type="button" on.click={on.cancel()}>{decline}</button>
    <button class="primary">{accept}</button>
  </footer>
}
