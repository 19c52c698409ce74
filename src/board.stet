// The list of complaints, which looks the same to every reader.
import text_search
import time
import server/backend { Now, ServerZone, User }
import server/store
import ../share/bylines { Byline }
import ../share/complaints { Status, Topic }
import ./access
import ./deadlines
import ./deadlines { Due }
import ./paging
import ./rows { Post, Thread }
import ./state { State }

pub type Order = latest | support

// An overdue complaint is on the first shelf too.
pub type Shelf = unresolved | overdue | closed

pub data Filter {
  shelf: Shelf = :unresolved,
  search: Text = "",
  topic: Topic? = none,
  order: Order = :latest,
  page: Int = 1,
}

pub data Summary {
  key number: Int,
  title: Text?,  // none once the complaint has been removed
  topic: Topic,
  status: Status,
  same_as: Int?,
  byline: Byline,
  excerpt: Text,
  replies: Int,
  support_total: Int,
  active_on: time.Date,
  due: Due?,
}

// The counts are of the complaints on each shelf that match the rest of the filter.
pub data Listing {
  complaints: List<Summary>,
  unresolved_count: Size,
  overdue_count: Size,
  closed_count: Size,
  page: Size,
  page_count: Size,
}

const page_size = 15

type Posts = store.Table<(Int, Int), Post>

// A complaint that matches the search and the topic.
data Found { number: Int, thread: Thread, support_total: Int, due: Due? }

fn Found.days_overdue(self) -> Size { @due?.days_overdue else 0 }

fn Found.is_on(self, shelf: Shelf) -> Bool {
  match shelf {
    :unresolved => @thread.is_unresolved()
    :overdue => @days_overdue() > 0
    :closed => not @thread.is_unresolved()
  }
}

// The helpers aren't given `db`, so that secrecy.stet can prove that only the totals of support
// make a difference.
export query list(user: User, db: State, now: Now, zone: ServerZone, filter: Filter) -> Listing {
  _ = access.reader(db, user)
  today = zone.to_local(now).date
  found = matching(db.threads, db.posts, filter).map(((number, thread)) => {
    Found {
      number,
      thread,
      support_total: db.support_total(number),
      due: deadlines.due(thread, today),
    }
  })

  arrange(found, db.posts, filter)
}

fn matching(
  threads: store.Table<Int, Thread>,
  posts: Posts,
  filter: Filter,
) -> List<(Int, Thread)> {
  var found = threads.all().reversed().to_list()
  words = words_of(filter.search)
  found.retain(((_, thread)) => filter.topic is none or filter.topic == thread.topic)
  found.retain(((number, thread)) => has_words(posts, number, thread, words))
  found
}

fn arrange(take found: List<Found>, posts: Posts, filter: Filter) -> Listing {
  unresolved_count = found.count(it => it.is_on(:unresolved))
  overdue_count = found.count(it => it.is_on(:overdue))
  closed_count = found.count(it => it.is_on(:closed))
  found.retain(it => it.is_on(filter.shelf))
  if filter.shelf is :overdue {
    found.sort_by(it => (-it.days_overdue(), it.number))
  } else {
    // Of two complaints that are otherwise equal, the one that was last written on comes first.
    found.sort_with((a, b) => a.thread.active_on > b.thread.active_on)
    if filter.order is :support { found.sort_by(it => -it.support_total) }
  }

  page = paging.page(filter.page, found.size, page_size)
  complaints = found[page.start..page.end].map(it => summary(posts, it))
  Listing {
    complaints,
    unresolved_count,
    overdue_count,
    closed_count,
    page: page.number,
    page_count: page.count,
  }
}

// Every complaint is searched for every word, so only the start of a very long search is used.
fn words_of(search: Str) -> List<Text> {
  folded = text_search.fold(search.first_bytes(200))
  folded.split(' ').list().filter(word => not word.is_empty()).map(word => Text(word))
}

// A search looks in the title and the first post.
fn has_words(posts: Posts, number: Int, thread: Thread, words: [Text]) -> Bool {
  if words.is_empty() { return true }
  text = text_search.fold("{thread.title else ""} {opening_of(posts, number).words.text()}")
  words.all(word => text.contains(word))
}

fn summary(posts: Posts, found: Found) -> Summary {
  Found { number, thread, support_total, due } = found
  opening = opening_of(posts, number)
  Summary {
    number,
    title: thread.title,
    topic: thread.topic,
    status: thread.status,
    same_as: thread.same_as,
    byline: (opening.signature else panic("a neighbor begins each thread")).byline,
    excerpt: opening.words.text().first_bytes(400),
    replies: posts.count_under(number) - 1,
    support_total,
    active_on: thread.active_on,
    due,
  }
}

fn opening_of(posts: Posts, thread: Int) -> Post {
  posts.get((thread, 0)) else panic("a thread is saved with its first post")
}
