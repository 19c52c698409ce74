// The dialogs in which a steward adds households and corrects them.
import editing { Draft }
import widgets/dialog { Dialog }
import ../../src/register
import ../../src/tower { Home }
import ./layout { DialogButtons, Field }

pub view AddHomeDialog(on.close) {
  <Dialog aria-label="Add a household" on.close={on.close()}>
    <form
      on.submit={
        await Server.register.add(form)
        await on.close()
      }
    >
      <h2>"Add a household"</h2>
      <Field label="Apartment" name="apartment" placeholder="7B" required/>
      <div class="pair">
        <Field
          label="Floor"
          name="floor"
          inputmode="numeric"
          placeholder="0 is the ground"
          required
        />
        <Field label="Stairwell" name="stairwell" required/>
      </div>
      <DialogButtons accept="Add" on.cancel={on.close()}/>
    </form>
  </Dialog>
}

pub view AddFloorsDialog(on.close) {
  <Dialog aria-label="Add whole floors" on.close={on.close()}>
    <form
      on.submit={
        await Server.register.add_floors(form)
        await on.close()
      }
    >
      <h2>"Add whole floors"</h2>
      <p class="muted">
        "Floor 7's apartments will be called 701, 702 and so on, a stairwell at a time."
      </p>
      <div class="pair">
        <Field label="Lowest floor" name="lowest" inputmode="numeric" value="1" required/>
        <Field label="Highest floor" name="highest" inputmode="numeric" required/>
        <Field label="Stairwells" name="stairwells" value="A, B" required/>
        <Field label="Homes on each landing" name="per_landing" inputmode="numeric" required/>
      </div>
      <DialogButtons accept="Add" on.cancel={on.close()}/>
    </form>
  </Dialog>
}

pub view CorrectHomeDialog(home: Home, on.close) {
  var draft = Draft.of(home.place)

  <Dialog aria-label="Correct a household" on.close={on.close()}>
    <form
      edits={edit @draft}
      key={home.id}
      on.submit={
        await Server.register.correct(home.id, form)
        await on.close()
      }
    >
      <h2>"Where is apartment {home.apartment}?"</h2>
      <div class="pair">
        <Field label="Floor" inputmode="numeric" value={edit @draft.floor} required/>
        <Field label="Stairwell" value={edit @draft.stairwell} required/>
      </div>
      <DialogButtons accept="Save" on.cancel={on.close()}/>
    </form>
  </Dialog>
}
