// How a complaint stands, and the steward's form for changing that.
import calls
import icons { Icon }
import locale
import widgets/dialog { Dialog }
import ../../share/complaints { Status }
import ../../src/deadlines { Due }
import ../../src/stewarding
import ./layout { DialogButtons }

table tone(status: Status) -> Literal {
  :open   => "warning"
  :raised => "hue-1"
  :fixed  => "success"
}

pub view StatusBadge(status: Status) { <span class="badge {tone(status)}">{status.label}</span> }

// A duplicate's badge names its main complaint. Any other that has been removed has no badge.
pub view ComplaintBadge(
  status: Status,
  same_as: Int?,
  is_removed: Bool,
  links_to_main: Bool = false,
) {
  if same_as is some(main) {
    label = Text("Same as No. {main}")
    if links_to_main {
      <a class="badge" href="/complaints/{main}">{label}</a>
    } else {
      <span class="badge">{label}</span>
    }
  } else if not is_removed {
    <StatusBadge status={status}/>
  }
}

pub view DeadlineFacts(due: Due?) {
  if due is some(deadline) {
    <span class="deadline">"Deadline {locale.date(deadline.day)}"</span>
    if deadline.days_overdue > 0 {
      <span class="deadline badge danger">
        "{deadline.days_overdue.with_noun("day", "days")} overdue"
      </span>
    }
  }
}

pub view UpdateButton(number: Int, status: Status) {
  var is_open = false

  <button class="screen-only" on.click={@is_open = true}>
    <Icon name={icons.key_round}/>"Post an update"
  </button>
  if @is_open {
    <UpdateDialog number={number} status={status} on.close={@is_open = false}/>
  }
}

view UpdateDialog(number: Int, status: Status, on.close) {
  live decision = calls.deciding_on(status)

  <Dialog aria-label="Post an update" on.close={on.close()}>
    <form
      on.submit={
        await Server.stewarding.update(number, @decision.seen, form)
        await on.close()
      }
    >
      <h2>"Post an update"</h2>
      <p class="muted">"This is signed “the steward”, and isn't anonymous."</p>
      <label>
        "How it stands"
        <select name="status" value={status.name}>
          for choice in Status.all { <option value={choice.name}>{choice.label}</option> }
        </select>
      </label>
      <label>"What has happened?" <textarea name="message" required/></label>
      <DialogButtons accept="Post the update" on.cancel={on.close()}/>
    </form>
  </Dialog>
}
