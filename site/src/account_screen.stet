// A user's own account.
import ../../src/account
import ./layout { Field, Shell }

view AccountScreen() at "/account" in Shell {
  live profile = await Server.account.profile()

  <title>"Your account"</title>
  <h1>"Your account"</h1>
  <div class="columns">
    <section class="card stack">
      <h2>{@profile.name}</h2>
      if @profile.apartment is some(apartment) and @profile.place is some(place) {
        <p>"You live in apartment {apartment}: {place.label()}."</p>
        if @profile.housemates.is_empty() {
          <p>"Nobody else in your household has an account."</p>
        } else {
          <p>"Also in your household: {@profile.housemates.join(", ")}."</p>
        }
        <p class="muted">"If any of that is wrong, tell a steward before you write."</p>
      } else {
        <p>"You haven't been let into a household."</p>
      }
    </section>
    <PasswordForm/>
  </div>
}

view PasswordForm() {
  var is_changed = false

  <form
    class="card"
    on.submit={
      @is_changed = false
      await Server.account.change_password(form)
      form.reset()
      @is_changed = true
    }
  >
    <Field
      label="Current password"
      name="old_password"
      type="password"
      required
      autocomplete="current-password"
    />
    <Field
      label="New password"
      name="new_password"
      type="password"
      required
      autocomplete="new-password"
    />
    <button class="primary">"Change password"</button>
    <p role="status">
      if @is_changed { "Your password has been changed." }
    </p>
  </form>
}
