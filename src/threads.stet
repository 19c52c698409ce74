// One complaint and its replies, which look the same to every reader.
import time
import server/backend { User }
import server/store
import ../share/bylines { Byline }
import ../share/complaints { Status, Topic, Words }
import ./access
import ./alias_names
import ./rows { Alias, Post, Signature }
import ./state { State }

// `together` is what the alias's bylines add up to, as far as this one, and `households` is how
// many fitted that. `is_opener` says that this alias began the thread.
pub data Writer { alias: Text, byline: Byline, together: Byline, households: Size, is_opener: Bool }

// `writer` is none for a steward's update.
pub data Letter {
  key position: Int,
  day: time.Date,
  writer: Writer?,
  new_status: Status?,
  words: Words,
}

pub data Discussion {
  title: Text?,  // none once the complaint has been removed
  topic: Topic,
  status: Status,
  supporters: Int,
  letters: List<Letter>,
}

export query read(user: User, db: State, number: Int) -> Discussion {
  // However much is written, a reader is only sent the first post and a hundred replies at once.
  claim if succeeds { result.letters.size <= 101 }

  thread = access.thread(db, access.reader(db, user), number)
  Discussion {
    title: thread.title,
    topic: thread.topic,
    status: thread.status,
    supporters: db.supporters(number),
    letters: letters_of(db.posts.all().under(number).values(), db.aliases),
  }
}

fn letters_of(posts: [Post], aliases: store.Table<Int, Alias>) -> List<Letter> {
  claim result.size == posts.size
  claim every position, post in posts { shows(result[position], post, aliases) }

  var letters = List<Letter>(), shown = Map<Int, Byline>()
  for position, post in posts {
    invariant letters.size == position
    invariant every done in 0..position { shows(letters[done], posts[done], aliases) }

    var writer: Writer? = none
    if post.signature is some(Signature { alias, byline, households }) {
      together = byline.together_with(shown.get(alias) else Byline {})
        else panic("an alias's bylines are all true of one home")
      shown[alias] = together
      is_opener = posts[0].signature?.alias == alias
      name = alias_names.name_of(aliases, alias)
      writer = Writer { alias: name, byline, together, households, is_opener }
    }

    letters.push(Letter {
      position,
      day: post.day,
      writer,
      new_status: post.new_status,
      words: post.words,
    })
  }

  letters
}

// Whether a letter has the words and the signature that its post was saved with.
spec fn shows(letter: Letter, post: Post, aliases: store.Table<Int, Alias>) -> Bool {
  letter.words == post.words and match (letter.writer, post.signature) {
    (some(writer), some(signature)) => writer.byline == signature.byline
      and writer.households == signature.households
      and writer.alias == alias_names.name_of(aliases, signature.alias)
    (none, none) => true
    else => false
  }
}
