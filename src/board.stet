// The list of complaints, which looks the same to every reader.
import text_search
import time
import server/backend { User }
import ../share/bylines { Byline }
import ../share/complaints { Status, Topic }
import ./access
import ./paging
import ./rows { Thread }
import ./state { State }

pub type Order = latest | support
pub type Shelf = unresolved | closed

pub data Filter {
  shelf: Shelf = :unresolved,
  search: Text = "",
  topic: Topic? = none,
  order: Order = :latest,
  page: Int = 1,
}

pub data Summary {
  key number: Int,
  title: Text?,  // none once the complaint has been removed
  topic: Topic,
  status: Status,
  byline: Byline,
  excerpt: Text,
  replies: Int,
  supporters: Int,
  active_on: time.Date,
}

// The counts are of the complaints on each shelf that match the rest of the filter.
pub data Listing {
  complaints: List<Summary>,
  unresolved_count: Size,
  closed_count: Size,
  page: Size,
  page_count: Size,
}

const page_size = 15

// Of two complaints that are otherwise equal, the one that was last written on comes first.
export query list(user: User, db: State, filter: Filter) -> Listing {
  _ = access.reader(db, user)
  var found = db.threads.all().reversed().to_list()
  words = words_of(filter.search)
  found.retain(((_, thread)) => filter.topic is none or filter.topic == thread.topic)
  found.retain(((number, thread)) => has_words(db, number, thread, words))
  closed_count = found.count(((_, thread)) => shelf_of(thread) is :closed)
  unresolved_count = found.size - closed_count
  found.retain(((_, thread)) => shelf_of(thread) == filter.shelf)
  found.sort_with((a, b) => a.1.active_on > b.1.active_on)
  if filter.order is :support { found.sort_by(((number, _)) => -db.supporters(number)) }

  page = paging.page(filter.page, found.size, page_size)
  complaints = found[page.start..page.end].map(((number, thread)) => summary(db, number, thread))
  Listing { complaints, unresolved_count, closed_count, page: page.number, page_count: page.count }
}

fn shelf_of(thread: Thread) -> Shelf {
  if thread.status is :fixed or thread.title is none { :closed } else { :unresolved }
}

// Every complaint is searched for every word, so only the start of a very long search is used.
fn words_of(search: Str) -> List<Text> {
  folded = text_search.fold(search.first_bytes(200))
  folded.split(' ').list().filter(word => not word.is_empty()).map(word => Text(word))
}

// A search looks in the title and the first post.
fn has_words(db: State, number: Int, thread: Thread, words: [Text]) -> Bool {
  if words.is_empty() { return true }
  text = text_search.fold("{thread.title else ""} {db.opening(number).words.text()}")
  words.all(word => text.contains(word))
}

fn summary(db: State, number: Int, thread: Thread) -> Summary {
  opening = db.opening(number)
  Summary {
    number,
    title: thread.title,
    topic: thread.topic,
    status: thread.status,
    byline: (opening.signature else panic("a neighbor begins each thread")).byline,
    excerpt: opening.words.text().first_bytes(400),
    replies: db.posts.count_under(number) - 1,
    supporters: db.supporters(number),
    active_on: thread.active_on,
  }
}
