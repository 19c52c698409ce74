// The buttons that remove a post's words.
import widgets/dialog
import widgets/dialog { Dialog }
import ../../src/removal
import ./layout { DialogButtons, Field }

fn consequence(position: Int) -> Str {
  if position == 0 {
    "Its words and title will go for good, and the complaint will be closed. Its byline and the replies stay."
  } else {
    "Its words will go for good. Its byline stays."
  }
}

const exposure = "Too few households on the board still fit its byline, and only they can withdraw a post, so withdrawing it could point to you."

fn confirm_withdrawal(position: Int, is_warning: Bool) -> Bool {
  await dialog.confirm(
    "Withdraw this post?",
    detail: if is_warning { "{exposure} {consequence(position)}" } else { consequence(position) },
    accept: "Withdraw",
    is_destructive: true,
  )
}

pub view WithdrawButton(number: Int, position: Int) {
  action withdraw() {
    skip if running

    is_warning = await Server.removal.would_expose(number, position)
    if not await confirm_withdrawal(position, is_warning) { return }
    await Server.removal.withdraw(number, position, was_warned: is_warning) catch error {
      if error.code != "needs_warning" { fail error }

      // The register changed while they were deciding.
      if await confirm_withdrawal(position, is_warning: true) {
        await Server.removal.withdraw(number, position, was_warned: true)
      }
    }
  }

  <button class="small" aria-label="Withdraw post {position + 1}" on.click={withdraw()}>
    "Withdraw"
  </button>
}

pub view TakeDownButton(number: Int, position: Int) {
  var is_asking = false

  <button
    class="ghost small muted"
    aria-label="Take down post {position + 1}"
    on.click={@is_asking = true}
  >
    "Take down"
  </button>
  if @is_asking {
    <Dialog aria-label="Take down this post?" on.close={@is_asking = false}>
      <form
        on.submit={
          await Server.removal.take_down(number, position, form)
          @is_asking = false
        }
      >
        <h2>"Take down this post?"</h2>
        <p class="muted">"{consequence(position)} Everyone will see your reason."</p>
        <Field label="Reason" name="reason" placeholder="It named a neighbor." required/>
        <DialogButtons accept="Take it down" on.cancel={@is_asking = false}/>
      </form>
    </Dialog>
  }
}
