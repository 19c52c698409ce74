// What stands beside the list of complaints: how bylines work, and what's needed before anyone can
// write.
import ../../src/tower { Home }
import ./tower_drawing { TowerDrawing }

pub view BoardGuide(homes: List<Home>, needed: Int, is_steward: Bool) {
  live joined = homes.filter(home => home.is_on_board)

  <aside class="guide stack">
    if homes.is_empty() {
      <h2>"First, the register"</h2>
      <p>"Bylines are counted from the register of households, which is still empty."</p>
      if is_steward {
        <a class="button primary" href="/register">"Fill in the register"</a>
      }
    } else {
      <TowerDrawing homes={homes} lit={@joined} label="The households on the board" is_small/>
      <h2>"{@joined.size} of {homes.size.with_noun("household", "households")} on the board"</h2>
      if @joined.size < needed {
        <p>
          "Writing opens once {(needed - @joined.size).with_noun("more has", "more have")} joined. Give your neighbors this page's address."
        </p>
      } else {
        <p>
          "Each byline is broadened, from a floor to a band to the whole building, until at least {needed} of them fit."
        </p>
      }
      <p class="muted">
        "Writers have a new alias in each thread. Not even the steward is shown whose it is."
      </p>
    }
  </aside>
}
