// The page. Each screen is a view with an address. To add one, write it in a file of its own and
// import that file here.
import calls { CallError }
import site
import ./account_screen
import ./board_screen
import ./layout { Layout }
import ./letter_form
import ./letters_screens
import ./people_screen
import ./register_screen
import ./reset_screens
import ./thread_screen
import ./tower_screen
import ./waiting_room { WaitingRoom }
import ./welcome { Welcome }
import ./write_screen

// The page's settings.
const config = site.Config {}

// This takes a screen's place if there's no such address, or if a query that the screen awaits is
// refused.
view ErrorPage(error: CallError) at else in Layout {
  // If a session has just ended, the layout is already offering a sign-in.
  if error.kind is :signed_out and not Server.session_ended {
    <Welcome/>
  } else if error.code == "not_let_in" {
    <WaitingRoom/>
  } else {
    <section class="notice stack">
      <h1>{error.message}</h1>
      <a href="/">"Go to the board"</a>
    </section>
  }
}
