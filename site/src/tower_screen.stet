// The register, as every neighbor may see it, so that they can check what their cover rests on.
import locale
import extra/data_table/pagination { Pagination }
import ../../src/account
import ../../src/tower
import ./agreement_dialog { AgreementDialog }
import ./layout { Shell }
import ./tower_drawing { TowerDrawing }

view TowerScreen(edit page: Int = 1) at "/tower" in Shell {
  live me = await Server.account.me()
  live homes = await Server.tower.homes()
  live agreement = await Server.tower.agreement()
  live history = await Server.tower.history(@page)
  live joined = @homes.filter(home => home.is_on_board)
  var is_editing = false

  <title>"The tower"</title>
  <header>
    <hgroup>
      <h1>"The tower"</h1>
      <p>"Bylines are counted from this register, so check that it's right."</p>
    </hgroup>
    if @me.is_steward {
      <button on.click={@is_editing = true}>"Change what's agreed"</button>
    }
  </header>
  <dl class="stats">
    <div><dt>"Households"</dt><dd>{@homes.size}</dd></div>
    <div><dt>"On the board"</dt><dd>{@joined.size}</dd></div>
    <div><dt>"A byline fits at least"</dt><dd>{@agreement.households}</dd></div>
    <div><dt>"Floors in a band"</dt><dd>{@agreement.band_floors}</dd></div>
  </dl>
  <div class="columns">
    <div class="stack">
      if @homes.is_empty() {
        <p class="empty">"The register has no households yet."</p>
      } else {
        <TowerDrawing
          homes={@homes}
          lit={@joined}
          label="The tower, with a window for each household"
        />
        <p class="muted">
          "A lit window is a household with someone on the board. Only those count, since nobody else could have written."
        </p>
      }
    </div>
    <div class="stack">
      <h2>"Changes to the register"</h2>
      if @history.changes.is_empty() { <p class="empty">"There haven't been any yet."</p> }
      <ul class="list history">
        for change in @history.changes {
          <li>
            <div>{change.text}</div><small class="muted">{locale.moment_date(change.at)}</small>
          </li>
        }
      </ul>
      if @history.page_count > 1 {
        <Pagination
          page={@history.page}
          page_count={@history.page_count}
          on.change={@page = value}
        />
      }
    </div>
  </div>
  if @is_editing {
    <AgreementDialog agreement={@agreement} on.close={@is_editing = false}/>
  }
}
