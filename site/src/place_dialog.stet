// Where a steward chooses someone's household.
import calls
import text_search
import widgets/combobox { Option, SearchableSelect }
import widgets/dialog { Dialog }
import ../../src/people { Person }
import ../../src/residents
import ../../src/tower { Home }
import ./layout { DialogButtons }

pub view PlaceDialog(person: Person, homes: List<Home>, on.close) {
  live decision = calls.deciding_on(person.lodging)
  live asked_for = homes.first_where(home => {
    person.lodging.asked_for is some(apartment)
      and text_search.equals_no_case(home.apartment, apartment.trim())
  })

  var search = ""

  <Dialog aria-label="Choose a household" on.close={on.close()}>
    <form
      on.submit={
        await Server.residents.place(@decision.seen, form)
        await on.close()
      }
    >
      <h2>"Where does {person.name} live?"</h2>
      <p class="muted">
        "Make sure of it first. Everyone's cover depends on each household being real."
      </p>
      <label>
        "Apartment"
        <SearchableSelect
          name="household_id"
          options={homes.map(as_option).filter(it => text_search.contains(it.label, @search))}
          initial={@asked_for.map(as_option)}
          no_options="There's no such apartment in the register."
          on.search={@search = value}
          required
        />
      </label>
      <DialogButtons accept="Confirm" on.cancel={on.close()}/>
    </form>
  </Dialog>
}

fn as_option(home: Home) -> Option {
  Option { value: home.id, label: "{home.apartment} ({home.place.label()})" }
}
