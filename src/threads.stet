// One complaint and its replies, which look the same to every reader.
import time
import server/backend { User }
import ../share/bylines { Byline }
import ../share/complaints { Topic }
import ./access
import ./alias_names
import ./state { State }

pub data Letter {
  key position: Int,
  day: time.Date,
  alias: Text,
  byline: Byline,
  households: Size,
  message: Text,
}

pub data Discussion {
  number: Int,
  title: Text,
  topic: Topic,
  supporters: Int,
  letters: List<Letter>,
}

export query read(user: User, db: State, number: Int) -> Discussion {
  thread = access.thread(db, access.reader(db, user), number)
  letters = db.posts.all().under(number).map(row => {
    post = row.value()
    Letter {
      position: row.key().1,
      day: post.day,
      alias: alias_names.name(post.signature.alias),
      byline: post.signature.byline,
      households: post.signature.households,
      message: post.message,
    }
  })

  Discussion {
    number,
    title: thread.title,
    topic: thread.topic,
    supporters: db.supporters(number),
    letters,
  }
}
