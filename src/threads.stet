// One complaint and its replies, which look the same to every reader.
import time
import server/backend { User }
import server/store
import ../share/bylines { Byline }
import ../share/complaints { Marking, Status, Topic, Words }
import ./access
import ./alias_names
import ./paging
import ./rows { Alias, Post, Signature }
import ./state { State }

// `together` is what the alias's bylines add up to, as far as this one, and `households` is how
// many fitted that. `is_opener` says that this alias began the thread.
pub data Writer { alias: Text, byline: Byline, together: Byline, households: Size, is_opener: Bool }

// A post as every reader is shown it. `writer` is none for a steward's update.
pub data ShownPost {
  key position: Int,
  day: time.Date,
  writer: Writer?,
  new_status: Status?,
  words: Words,
  landlord_letter: Int?,
  marking: Marking?,
}

pub data Discussion {
  title: Text?,  // none once the complaint has been removed
  topic: Topic,
  status: Status,
  same_as: Int?,
  support_total: Int,
  posts: List<ShownPost>,  // the first post, and then one page of the replies
  page: Size,
  page_count: Size,
}

const page_size = 100

type Posts = store.Table<(Int, Int), Post>
type Aliases = store.Table<Int, Alias>

export query read(user: User, db: State, number: Int, page: Int = 1) -> Discussion {
  // However much is written, a reader is only sent the first post and a hundred replies at once.
  claim if succeeds { result.posts.size <= 101 }

  thread = access.thread(db, access.reader(db, user), number)
  replies = paging.page(page, db.posts.count_under(number) - 1, page_size)
  Discussion {
    title: thread.title,
    topic: thread.topic,
    status: thread.status,
    same_as: thread.same_as,
    support_total: db.support_total(number),
    posts: shown_posts(db.posts, db.aliases, number, 0, 1)
      + shown_posts(db.posts, db.aliases, number, replies.start + 1, replies.end + 1),
    page: replies.number,
    page_count: replies.count,
  }
}

// A thread's posts from position `start` up to `end`.
fn shown_posts(
  posts: Posts,
  aliases: Aliases,
  number: Int,
  start: Size,
  end: Size,
) -> List<ShownPost> {
  require start <= end
  claim result.size == end - start
  claim every i, shown in result {
    shown.position == start + i and shows(shown, posts.row((number, start + i)), aliases)
  }

  opener = posts.get((number, 0))?.signature?.alias
  var listed = List<ShownPost>(), so_far = Map<Int, Byline>()
  for row in posts.all().under(number).limit(start) {
    if row.value().signature is some(signature) { _ = add_byline(edit so_far, signature) }
  }

  for position in start..end {
    invariant listed.size == position - start
    invariant every i, shown in listed {
      shown.position == start + i and shows(shown, posts.row((number, start + i)), aliases)
    }

    post = posts.get((number, position)) else panic("a thread's positions have no gaps")
    var writer: Writer? = none
    if post.signature is some(signature) {
      writer = Writer {
        alias: alias_names.name_of(aliases, signature.alias),
        byline: signature.byline,
        together: add_byline(edit so_far, signature),
        households: signature.households,
        is_opener: signature.alias == opener,
      }
    }

    listed.push(ShownPost {
      position,
      day: post.day,
      writer,
      new_status: post.new_status,
      words: post.words,
      landlord_letter: post.landlord_letter,
      marking: post.marking,
    })
  }

  listed
}

// Adds a post's byline to what each alias has shown so far, and returns that for its own.
fn add_byline(edit so_far: Map<Int, Byline>, signature: Signature) -> Byline {
  together = signature.byline.together_with(so_far.get(signature.alias) else Byline {})
    else panic("an alias's bylines are all true of one home")
  so_far[signature.alias] = together
  together
}

// Whether a post is shown with the words and the signature that it was saved with.
spec fn shows(shown: ShownPost, saved: Post?, aliases: Aliases) -> Bool {
  post = saved else return false
  shown.words == post.words and match (shown.writer, post.signature) {
    (some(writer), some(signature)) => writer.byline == signature.byline
      and writer.households == signature.households
      and writer.alias == alias_names.name_of(aliases, signature.alias)
    (none, none) => true
    else => false
  }
}
