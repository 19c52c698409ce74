// The steward's dialog for marking a complaint as the same as another.
import icons { Icon }
import widgets/dialog { Dialog }
import ../../src/duplicates
import ./layout { DialogButtons, Field }

pub view DuplicateButton(number: Int) {
  var is_open = false

  <button class="screen-only" on.click={@is_open = true}>
    <Icon name={icons.merge}/>"Mark as a duplicate"
  </button>
  if @is_open {
    <DuplicateDialog number={number} on.close={@is_open = false}/>
  }
}

data Main { number: Int, title: Text }

view DuplicateDialog(number: Int, on.close) {
  var found: Main? = none

  fn look_up(main: Int) {
    title = await Server.duplicates.preview(number, main)
    @found = Main { number: main, title }
  }

  <Dialog aria-label="Mark as a duplicate" on.close={on.close()}>
    if @found is some(main) {
      <form
        on.submit={
          await Server.duplicates.mark(number, main.number)
          await on.close()
        }
      >
        <h2 tabindex="-1" autofocus>"Is this the same as No. {main.number}?"</h2>
        <blockquote class="main-title">{main.title}</blockquote>
        <p class="muted">
          "No. {number} will be closed, and its support will count toward that complaint. This can't be undone."
        </p>
        <DialogButtons accept="Mark it as the same" decline="Back" on.cancel={@found = none}/>
      </form>
    } else {
      <form on.submit={await look_up(form)}>
        <h2>"Mark as a duplicate"</h2>
        <Field
          label="The main complaint's number"
          name="main"
          inputmode="numeric"
          required
          autofocus
        />
        <DialogButtons accept="Find it" on.cancel={on.close()}/>
      </form>
    }
  </Dialog>
}
