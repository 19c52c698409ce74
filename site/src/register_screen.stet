// Where a steward keeps the register.
import calls
import icons { Icon }
import extra/data_table { DataTable }
import widgets/dialog
import widgets/menus { Menu, MenuItem }
import ../../src/register
import ../../src/tower { Home }
import ./layout { Shell }
import ./register_forms { AddFloorsDialog, AddHomeDialog, CorrectHomeDialog }

type Task = add_home | add_floors | correct(id: Text)

view RegisterScreen() at "/register" in Shell {
  live homes = await Server.register.homes()
  live columns = [
    data_table.column("apartment", "Apartment"),
    data_table.column("place.floor", "Floor"),
    data_table.column("place.stairwell", "Stairwell", filter: true),
    data_table.column("is_on_board", "On the board", filter: true),
    data_table.actions_column("Change"),
  ]
  live table = data_table.table(@homes, home => home.id, @columns)
  var doing: Task? = none

  <title>"Register"</title>
  <header>
    <hgroup>
      <h1>"Register"</h1>
      <p>"Every household in the tower, by floor and stairwell."</p>
    </hgroup>
    <button on.click={@doing = :add_home}>"Add a household"</button>
    <button class="primary" on.click={@doing = :add_floors}>"Add whole floors"</button>
  </header>
  <DataTable table={@table} label="Households" empty="Start by adding whole floors.">
    view cell(home, field) {
      match field {
        "is_on_board" => if home.is_on_board {
          <span class="status success">"Yes"</span>
        } else {
          <span class="muted">"Not yet"</span>
        }
        "actions" => <HomeMenu home={home} on.correct={@doing = :correct(home.id)}/>
        else => "{@table.cell_text(home, field)}"
      }
    }
  </DataTable>
  match @doing {
    some(:add_home) => <AddHomeDialog on.close={@doing = none}/>
    some(:add_floors) => <AddFloorsDialog on.close={@doing = none}/>
    some(:correct(id)) => if @homes.first_where(home => home.id == id) is some(home) {
      <CorrectHomeDialog key={id} home={home} on.close={@doing = none}/>
    }
    none => {}
  }
}

view HomeMenu(home: Home, on.correct) {
  live decision = calls.deciding_on(home)

  action remove() {
    skip if running

    question = "Remove apartment {home.apartment} from the register?"
    if await dialog.confirm(question, accept: "Remove", is_destructive: true) {
      await Server.register.remove(@decision.seen)
    }
  }

  <Menu class="ghost icon small" aria-label="Change {home.apartment}">
    view label() { <Icon name={icons.ellipsis}/> }
    <MenuItem on.click={on.correct()}>"Correct its floor or stairwell"</MenuItem>
    if not home.is_on_board {
      <MenuItem on.click={remove()}>"Remove from the register"</MenuItem>
    }
  </Menu>
}
