// The stewards' list of accounts. For anyone else the query is refused, and they get the error
// page.
import icons { Icon }
import extra/data_table { DataTable }
import widgets/dialog
import widgets/menus { Menu, MenuItem }
import ../../src/people { Person }
import ./layout { Shell }

view PeopleScreen() at "/people" in Shell {
  live everyone = await Server.people.list()
  live columns = [
    data_table.column("name", "Name"),
    data_table.column("email", "Email"),
    data_table.actions_column("Change"),
  ]
  live table = data_table.table(@everyone, person => person.id, @columns, default_sort: "name")

  <title>"People"</title>
  <h1>"People"</h1>
  <DataTable table={@table} label="Accounts">
    view cell(person, field) {
      match field {
        "name" => <PersonName person={person}/>
        "actions" => if not person.is_me { <PersonMenu person={person}/> }
        else => "{@table.cell_text(person, field)}"
      }
    }
  </DataTable>
}

view PersonName(person: Person) {
  <span class="row">
    {person.name}
    if person.role is :steward { <span class="badge primary">"Steward"</span> }
    if person.is_blocked { <span class="badge danger">"Blocked"</span> }
  </span>
}

view PersonMenu(person: Person) {
  action appoint() {
    skip if running

    detail = "A steward keeps the register, and can step down or block any other, including you."
    if await dialog.confirm("Make {person.name} a steward?", detail: detail, accept: "Appoint") {
      await Server.people.set_role(person.id, :steward)
    }
  }

  action block() {
    skip if running

    is_sure = await dialog.confirm(
      "Block {person.name}?",
      detail: "They'll be signed out, and won't be able to sign in.",
      accept: "Block",
      is_destructive: true,
    )
    if is_sure { await Server.people.set_blocked(person.id, true) }
  }

  <Menu class="ghost icon small" aria-label="Change {person.email}">
    view label() { <Icon name={icons.ellipsis}/> }
    if person.role is :steward {
      <MenuItem on.click={await Server.people.set_role(person.id, :tenant)}>
        "Step down as steward"
      </MenuItem>
    } else {
      <MenuItem on.click={appoint()}>"Make a steward"</MenuItem>
    }
    if person.is_blocked {
      <MenuItem on.click={await Server.people.set_blocked(person.id, false)}>"Unblock"</MenuItem>
    } else {
      <MenuItem on.click={block()}>"Block this account"</MenuItem>
    }
  </Menu>
}
