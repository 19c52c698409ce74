// One complaint, and the replies to it.
import icons { Icon }
import extra/data_table/pagination { Pagination }
import ../../share/complaints { removed_title }
import ../../src/account { Me }
import ../../src/deadlines { Due }
import ../../src/desk
import ../../src/removal
import ../../src/support
import ../../src/threads { Discussion, ShownPost }
import ../../src/tower { Outline }
import ./composer { ReplyForm }
import ./duplicate_button { DuplicateButton }
import ./layout { Shell }
import ./post_card { PostCard }
import ./removal_buttons { TakeDownButton, WithdrawButton }
import ./status { ComplaintBadge, DeadlineFacts, UpdateButton }
import ./support_card { SupportCard }

view ThreadScreen(number: Int, edit page: Int = 1) at "/complaints/{number}" in Shell {
  live thread = await Server.threads.read(number, page: @page)
  live due = await Server.deadlines.read(number)
  live outline = await Server.tower.outline()
  live my_positions = await Server.removal.mine(number)
  live is_supporting = await Server.support.is_mine(number)
  live me = await Server.account.me()
  live takes_more = @thread.title is not none and @thread.same_as is none
  var is_replying = false

  // Until they ask, nothing tells someone who looks over a reader's shoulder which posts are
  // theirs.
  var shows_mine = false
  live shown_as_mine: List<Int> = if @shows_mine { @my_positions } else { [] }

  <title>{@thread.title else removed_title}</title>
  <a class="back" href="/"><Icon name={icons.arrow_left}/>"The board"</a>
  <Heading number={number} thread={@thread} due={@due}/>
  <div class="thread with-aside">
    <Posts
      number={number}
      posts={@thread.posts[..1]}
      outline={@outline}
      shown_as_mine={@shown_as_mine}
      me={@me}
    />
    <aside class="stack">
      <SupportCard
        number={number}
        total={@thread.support_total}
        same_as={@thread.same_as}
        is_supporting={@is_supporting}
        takes_more={@takes_more}
        is_steward={@me.is_steward}
      />
      if @me.is_steward and @takes_more {
        <UpdateButton number={number} status={@thread.status}/>
        <DuplicateButton number={number}/>
      }
    </aside>
    <div class="stack">
      <Posts
        number={number}
        posts={@thread.posts[1..]}
        outline={@outline}
        shown_as_mine={@shown_as_mine}
        me={@me}
      />
      if @thread.page_count > 1 {
        <Pagination page={@thread.page} page_count={@thread.page_count} on.change={@page = value}/>
      }
      if @me.is_neighbor {
        <div class="row screen-only">
          if @takes_more and not @is_replying {
            <button on.click={@is_replying = true}>
              <Icon name={icons.reply}/>"Write a reply"
            </button>
          }
          <MyPostsSwitch is_on={edit @shows_mine} count={@shown_as_mine.size}/>
        </div>
      }
    </div>
  </div>
  if @is_replying {
    <ReplyDesk
      number={number}
      is_fixed={@thread.status is :fixed}
      on.posted={(@is_replying, @page) = (false, @thread.page_count)}
      on.cancel={@is_replying = false}
    />
  }
}

view Heading(number: Int, thread: Discussion, due: Due?) {
  <hgroup>
    <h1>{thread.title else removed_title}</h1>
    <p class="facts">
      <ComplaintBadge
        status={thread.status}
        same_as={thread.same_as}
        is_removed={thread.title is none}
        links_to_main
      />
      <span>"No. {number}"</span>
      <span>{thread.topic.label}</span>
      <DeadlineFacts due={due}/>
    </p>
  </hgroup>
}

view Posts(number: Int, posts: [ShownPost], outline: Outline, shown_as_mine: [Int], me: Me) {
  for post in posts {
    has_words = post.words is :written(_)
    <PostCard post={post} outline={outline}>
      if shown_as_mine.has(post.position) {
        <span class="badge primary yours">"Yours"</span>
        if has_words {
          <WithdrawButton number={number} position={post.position}/>
        }
      }
      if me.is_steward and has_words {
        <TakeDownButton number={number} position={post.position}/>
      }
    </PostCard>
  }
}

view MyPostsSwitch(edit is_on: Bool, count: Int) {
  <small class="muted end" role="status">
    if @is_on { "You have {count.with_noun("post", "posts")} here." }
  </small>
  <label>
    <input type="checkbox" role="switch" checked={edit @is_on} data-never-store=""/>
    "Mark my posts"
  </label>
}

// This is only drawn once it's asked for, since it shows the writer's alias and where they live.
view ReplyDesk(number: Int, is_fixed: Bool, on.posted, on.cancel) {
  live desk = Server.desk.open(number)
  live homes = Server.tower.homes()

  match (@desk, @homes) {
    (some(:closed(reason)), _) => <p class="empty">{reason}</p>
    (some(:open(offer)), some(homes)) => <ReplyForm
      number={number}
      is_fixed={is_fixed}
      offer={offer}
      homes={homes}
      on.posted={on.posted()}
      on.cancel={on.cancel()}
    />
    else => if @desk.failure is some(error) {
      <p class="empty">{error.message}</p>
    } else {
      <p class="skeleton" aria-busy="true"></p>
    }
  }
}
