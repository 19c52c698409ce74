// Removing a post's words. Its byline stays, since readers have seen it and it still counts.
import calls
import server/backend { Staff, User }
import server/store
import ../share/complaints { Reason, Words }
import ./access
import ./broadening
import ./rows { Held, Post }
import ./state { State }

// The positions of the posts in one thread that are the user's own. Nothing lists them across
// threads, since that would connect the user's aliases.
export query mine(user: User, db: State, number: Int) -> List<Int> {
  held = db.held_by(access.reader(db, user), number)
  positions_of(db.posts, number, held)
}

// This reads one post at a time, since a thread may be too long to hold.
fn positions_of(posts: store.Table<(Int, Int), Post>, number: Int, held: Held?) -> List<Int> {
  var positions = List<Int>()
  for row in posts.all().under(number) {
    if state.is_signed_by(row.value(), held) { positions.push(row.key().1) }
  }

  positions
}

export query would_expose(user: User, db: State, number: Int, position: Int) -> Bool {
  is_exposing(db, access.own_post(db, access.reader(db, user), number, position))
}

// Only someone who is still on the board can withdraw a post, so doing that rules out everyone who
// has left. This says whether it would leave the writer among fewer than the agreed number.
fn is_exposing(db: State, post: Post) -> Bool {
  alias = post.signature?.alias else panic("it's signed by the user")
  shown =
    db.aliases.get(alias)?.shown else panic("an alias is saved with its first post, and stays")
  broadening.count_fitting(db.homes_behind(alias), shown) < db.agreed_households
}

// `was_warned` says that the writer confirmed with the warning in front of them.
export mutation withdraw(
  user: User,
  edit db: State,
  number: Int,
  position: Int,
  was_warned: Bool = false,
) {
  // Nobody is left among fewer than the agreed number without a warning.
  claim if succeeds and not was_warned {
    db.posts.row((number, position))?.signature is some(signature)
      and db.aliases.row(signature.alias) is some(alias)
      and (old db).homes_behind(signature.alias).count(home => alias.shown.fits(home))
        >= db.agreed_households
  }

  post = access.own_post(db, access.reader(db, user), number, position)
  if not was_warned and is_exposing(db, post) {
    fail calls.invalid("Withdrawing this could point to you, so it wasn't withdrawn.")
      .with_code("needs_warning")
  }

  replace_words(edit db, number, position, post, :withdrawn)
}

// For a post that names someone, or is abusive. Everyone sees the reason in its place.
export mutation take_down(
  steward: Staff,
  edit db: State,
  number: Int,
  position: Int,
  reason: Reason,
) {
  post = access.post(db, access.steward(steward), number, position)
  replace_words(edit db, number, position, post, :taken_down(reason))
}

fn replace_words(edit db: State, number: Int, position: Int, post: Post, words: Words) {
  if post.words is not :written(_) { fail calls.invalid("That post has already been removed.") }
  db.posts.put((number, position), Post { ..post, words })
  if position == 0 {
    _ = db.threads.update(number, thread => { thread.title = none })
  }
}
