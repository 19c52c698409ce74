// The stewards' list of accounts. For anyone else the query is refused, and they get the error
// page.
import calls
import extra/data_table { DataTable }
import ../../src/people { Person }
import ../../src/register
import ../../src/residents
import ./layout { Shell }
import ./person_menu { PersonMenu }
import ./place_dialog { PlaceDialog }

view PeopleScreen() at "/people" in Shell {
  live everyone = await Server.people.list()
  live homes = await Server.register.homes()
  live waiting = @everyone.filter(person => person.lodging.asked_for is not none)
  live columns = [
    data_table.column("name", "Name"),
    data_table.column("email", "Email"),
    data_table.column("apartment", "Apartment"),
    data_table.actions_column("Change"),
  ]
  live table = data_table.table(@everyone, person => person.id, @columns, default_sort: "name")
  var placing_id: Text? = none

  <title>"People"</title>
  <hgroup>
    <h1>"People"</h1>
    <p>"Tenants create their own accounts, and you let them into their households."</p>
  </hgroup>
  if not @waiting.is_empty() {
    <section class="waiting card stack">
      <h2>"At the door"</h2>
      <ul class="list">
        for person in @waiting {
          <NewcomerRow person={person} on.place={@placing_id = person.id}/>
        }
      </ul>
    </section>
  }
  <DataTable table={@table} label="Accounts">
    view cell(person, field) {
      match field {
        "name" => <PersonName person={person}/>
        "actions" => <PersonMenu person={person} on.place={@placing_id = person.id}/>
        else => "{@table.cell_text(person, field)}"
      }
    }
  </DataTable>
  if @everyone.first_where(person => person.id == @placing_id) is some(person) {
    <PlaceDialog key={person.id} person={person} homes={@homes} on.close={@placing_id = none}/>
  }
}

view NewcomerRow(person: Person, on.place) {
  live decision = calls.deciding_on(person.lodging)

  <li>
    <div>
      "{person.name} says they live in {person.lodging.asked_for else ""}"
      <small>{person.email}</small>
    </div>
    <button
      class="ghost"
      aria-label="Turn {person.email} away"
      on.click={await Server.residents.remove(@decision.seen)}
    >
      "Turn away"
    </button>
    <button aria-label="Let {person.email} in" on.click={on.place()}>"Let in"</button>
  </li>
}

view PersonName(person: Person) {
  <span class="row">
    {person.name}
    if person.lodging.role is :steward { <span class="badge primary">"Steward"</span> }
    if person.is_blocked { <span class="badge danger">"Blocked"</span> }
  </span>
}
