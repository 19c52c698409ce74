// One complaint, and the replies to it.
import icons { Icon }
import ../../src/account
import ../../src/desk
import ../../src/support
import ../../src/threads
import ../../src/tower
import ./composer { ReplyForm }
import ./layout { Shell }
import ./letter { LetterCard }
import ./status { StatusBadge, UpdateDialog }
import ./support_card { SupportCard }

view ThreadScreen(number: Int) at "/complaints/{number}" in Shell {
  live thread = await Server.threads.read(number)
  live outline = await Server.tower.outline()
  live is_supporting = await Server.support.is_mine(number)
  live me = await Server.account.me()
  var is_replying = false
  var is_updating = false

  <title>{@thread.title}</title>
  <a class="back" href="/"><Icon name={icons.arrow_left}/>"The board"</a>
  <hgroup>
    <h1>{@thread.title}</h1>
    <p class="facts">
      <StatusBadge status={@thread.status}/>
      <span>"No. {number}"</span>
      <span>{@thread.topic.label}</span>
    </p>
  </hgroup>
  <div class="with-aside">
    <div class="stack">
      for letter in @thread.letters { <LetterCard letter={letter} outline={@outline}/> }
      if @me.is_neighbor and not @is_replying {
        <div class="row">
          <button on.click={@is_replying = true}><Icon name={icons.reply}/>"Write a reply"</button>
        </div>
      }
    </div>
    <aside class="stack">
      <SupportCard
        number={number}
        households={@thread.supporters}
        is_supporting={@is_supporting}
        may_support={@me.is_neighbor}
      />
      if @me.is_steward {
        <button on.click={@is_updating = true}>
          <Icon name={icons.key_round}/>"Post an update"
        </button>
      }
    </aside>
  </div>
  if @is_replying {
    <ReplyDesk number={number} is_fixed={@thread.status is :fixed} on.close={@is_replying = false}/>
  }
  if @is_updating {
    <UpdateDialog number={number} status={@thread.status} on.close={@is_updating = false}/>
  }
}

// This is only drawn once it's asked for, since it shows the writer's alias and where they live.
view ReplyDesk(number: Int, is_fixed: Bool, on.close) {
  live desk = Server.desk.open(number)
  live homes = Server.tower.homes()

  match (@desk, @homes) {
    (some(:closed(reason)), _) => <p class="empty">{reason}</p>
    (some(:open(offer)), some(homes)) => <ReplyForm
      number={number}
      is_fixed={is_fixed}
      offer={offer}
      homes={homes}
      on.close={on.close()}
    />
    else => if @desk.failure is some(error) {
      <p class="empty">{error.message}</p>
    } else {
      <p class="skeleton" aria-busy="true"></p>
    }
  }
}
