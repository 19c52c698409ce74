// Where a steward records what the tenants have agreed.
import editing { Draft }
import widgets/dialog { Dialog }
import ../../share/agreement { Agreement }
import ../../src/register
import ./layout { DialogButtons, Field }

pub view AgreementDialog(agreement: Agreement, on.close) {
  var draft = Draft.of(agreement)

  <Dialog aria-label="What's agreed" on.close={on.close()}>
    <form
      edits={edit @draft}
      key={1}
      on.submit={
        await Server.register.agree(form)
        await on.close()
      }
    >
      <h2>"What have the tenants agreed?"</h2>
      <p class="muted">
        "A higher number hides writers better, and makes bylines vaguer. It applies to new posts, and everyone will see that it changed."
      </p>
      <Field
        label="Households that a byline must fit"
        inputmode="numeric"
        value={edit @draft.households}
        required
      />
      <Field label="Floors in a band" inputmode="numeric" value={edit @draft.band_floors} required/>
      <DialogButtons accept="Save" on.cancel={on.close()}/>
    </form>
  </Dialog>
}
