// What a visitor sees in place of any screen.
import ../../share/places { Place }
import ../../src/tower { Home }
import ./sign_in { SignInForm }
import ./tower_drawing { TowerDrawing }

// A made-up tower, since a visitor may not see the real one.
const pictured: List<Home> = List.filled_by(10 * 6, i => Home {
  id: "{i}",
  apartment: "{i}",
  place: Place { floor: i / 6 + 1, stairwell: if i % 6 < 3 { "A" } else { "B" } },
  is_on_board: i % 7 != 3,
})

const lit: List<Home> = pictured.filter(home => {
  home.is_on_board and 7 <= home.place.floor <= 9 and home.place.stairwell == "B"
})

pub view Welcome() {
  <main class="welcome">
    <div class="stack">
      <h1>"A Neighbor Upstairs Writes"</h1>
      <p class="lead">
        "Say what's wrong in the tower without being singled out. Your post says roughly where you live, and never so exactly that too few households would fit."
      </p>
      <figure class="stack">
        <TowerDrawing
          homes={pictured}
          lit={lit}
          label="A tower with {lit.size} windows lit"
          is_small
        />
        <figcaption>
          <em class="byline">"A neighbor on floors 7–9, stairwell B writes…"</em>
          <span class="muted">" That could be any of {lit.size} households."</span>
        </figcaption>
      </figure>
    </div>
    <SignInForm/>
  </main>
}
