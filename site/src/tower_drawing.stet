// The tower from the street, with a window for each household.
import ../../share/places
import ../../src/tower { Home }

pub view TowerDrawing(homes: List<Home>, lit: List<Home>, label: Str, is_small: Bool = false) {
  live floors = Set.of(homes.map(home => home.place.floor)).keys().sorted().reversed()
  live lit_ids = Set.of(lit.map(home => home.id))
  live stairwells = places.stairwells(homes.map(home => home.place))

  <div class="tower" role="img" class.small={is_small} aria-label={label}>
    <div class="facade" style.--stairwells="{@stairwells.size}">
      for floor in @floors {
        <span class="floor-number">{places.short_label(floor)}</span>
        for stairwell in @stairwells {
          <div class="landing">
            for home in homes if home.place.floor == floor and home.place.stairwell == stairwell {
              <span
                class="window"
                class.lit={@lit_ids.has(home.id)}
                class.joined={home.is_on_board}
              >
                <span class.sr-only={is_small}>{home.apartment}</span>
              </span>
            }
          </div>
        }
      }
      <span></span>
      for stairwell in @stairwells { <span class="door">{stairwell}</span> }
    </div>
  </div>
}
