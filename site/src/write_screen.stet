// Where a neighbor begins a complaint.
import icons { Icon }
import router
import ../../src/desk
import ../../src/tower
import ./composer { ComplaintForm }
import ./layout { Shell }

view WriteScreen() at "/write" in Shell {
  live desk = await Server.desk.open(none)
  live homes = await Server.tower.homes()

  <title>"Write a complaint"</title>
  <a class="back" href="/"><Icon name={icons.arrow_left}/>"The board"</a>
  <hgroup>
    <h1>"Write a complaint"</h1>
    <p>"Your name is never shown. Your byline is broadened until enough households fit it."</p>
  </hgroup>
  match @desk {
    :closed(reason) => <p class="empty">{reason}</p>
    :open(offer) => <ComplaintForm
      offer={offer}
      homes={@homes}
      on.posted={router.replace("/complaints/{value}")}
    />
  }
}
