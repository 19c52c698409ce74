// What a newcomer sees in place of any screen, until a steward lets them in.
import icons { Icon }
import ../../src/account
import ../../src/residents
import ./layout { Field }

pub view WaitingRoom() {
  live me = Server.account.me()

  <section class="notice card stack">
    <Icon name={icons.door_closed}/>
    if @me?.asked_for is some(apartment) {
      <h1>"You're at the door"</h1>
      <p role="status">
        "A steward will check that you live in apartment {apartment}, and let you in."
      </p>
    } else {
      <h1>"Which apartment is yours?"</h1>
      <p>"Only tenants can read the board, so a steward checks each newcomer."</p>
    }
    <form
      on.submit={
        await Server.residents.ask(form)
        form.reset()
      }
    >
      if @me?.asked_for is none {
        <Field label="Your apartment" name="apartment" required autocomplete="off"/>
        <button class="primary">"Ask to be let in"</button>
      } else {
        <Field label="Is it another apartment?" name="apartment" required autocomplete="off"/>
        <button>"Correct it"</button>
      }
    </form>
    <p class="muted">"Stewards see who lives where. They're never shown who wrote what."</p>
  </section>
}
