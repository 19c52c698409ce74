// Where a writer chooses what to show, and sees who else the byline would fit.
import icons { Icon }
import ../../share/bylines { Facts, FloorDetail }
import ../../src/desk { Offer, Preview }
import ../../src/tower { Home }
import ./tower_drawing { TowerDrawing }

table choice_label(detail: FloorDetail) -> Str {
  :floor  => "My floor"
  :band   => "A band"
  :hidden => "No floor"
}

pub view BylinePicker(offer: Offer, homes: List<Home>, edit facts: Facts) {
  <aside class="picker" aria-label="Your byline">
    <div class="stack">
      <h2>"Show at most"</h2>
      <div class="segmented" role="group" aria-label="How much of your floor to show">
        for detail in FloorDetail.all {
          <button
            type="button"
            aria-pressed={@facts.floor == detail}
            on.click={@facts.floor = detail}
          >
            {choice_label(detail)}
          </button>
        }
      </div>
      <label>
        <input type="checkbox" role="switch" checked={edit @facts.shows_stairwell}/>
        "My stairwell"
      </label>
    </div>
    if offer.previews.first_where(preview => preview.facts == @facts) is some(preview) {
      <Verdict offer={offer} preview={preview}/>
      <Crowd offer={offer} homes={homes} preview={preview}/>
    }
  </aside>
}

view Crowd(offer: Offer, homes: List<Home>, preview: Preview) {
  live lit = homes.filter(home => {
    offer.counted.has(home.id) and preview.chosen.together.fits(home.place)
  })

  <TowerDrawing homes={homes} lit={@lit} label="The households that your byline fits" is_small/>
}

view Verdict(offer: Offer, preview: Preview) {
  live chosen = preview.chosen

  <div class="verdict stack" role="status">
    <p class="byline">"A neighbor {@chosen.byline.whereabouts()}"</p>
    <p class="crowd">
      if @chosen.together == @chosen.byline {
        "That fits "
      } else {
        "Your earlier bylines here put you {@chosen.together.whereabouts()}, which fits "
      }
      <strong>"{@chosen.households} households"</strong>
      ". The agreed number is {offer.terms.needed}."
    </p>
    if not preview.too_narrow.is_empty() {
      <ul class="passed-over" aria-label="Bylines that would be too narrow">
        for candidate in preview.too_narrow key candidate.together.whereabouts() {
          <li>
            <s>{candidate.together.whereabouts()}</s><span>"only {candidate.households}"</span>
          </li>
        }
      </ul>
    }
    if preview.warning is some(warning) {
      <p class="alert warning">
        <Icon name={icons.triangle_alert}/>
        <span>
          "Some of those households could have signed more exactly, so a sharp reader might rule them out."
          if warning is :safer_to_show_less { " Showing less is safer." }
        </span>
      </p>
    }
  </div>
}
