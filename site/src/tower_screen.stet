// The register, as every neighbor may see it.
import ../../src/tower
import ./layout { Shell }
import ./tower_drawing { TowerDrawing }

view TowerScreen() at "/tower" in Shell {
  live homes = await Server.tower.homes()

  <title>"The tower"</title>
  <h1>"The tower"</h1>
  if @homes.is_empty() {
    <p class="empty">"The register has no households yet."</p>
  } else {
    <TowerDrawing homes={@homes}/>
  }
}

view FrontScreen() at "/" in Shell { <a href="/tower">"See the tower"</a> }
