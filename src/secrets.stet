// The only way to the tables that tie people to their aliases and their tallies, as
// support_counting.stet is to those of their support. The tables are private to this module, keys
// and all, and these `pub` functions only ever return what's under the caller's id.
part of state

// ## Aliases

pub fn State.held_by(self, reader: Reader, thread: Int) -> Held? {
  @holders.get((reader.id, thread))
}

// All that someone's present alias in a thread has shown. Only a claim can call this.
pub spec fn State.shown_by(self, person_id: Str, thread: Int) -> Byline? {
  @aliases.row(try @holders.row((person_id, thread))?.current)?.shown
}

// Gives the caller a new alias for a thread's next post, and retires any that they had there.
pub fn State.issue_alias(edit self, tx: saved_state.Tx, thread: Int, shown: Byline) {
  alias = @next_alias()
  @aliases.insert(alias, Alias { thread, shown, first_post: @posts.count_under(thread) })
  earlier = @holders.get((tx.user_id, thread))
  @holders.put((tx.user_id, thread), Held { current: alias, retired: all_of(earlier) })
}

pub fn is_signed_by(post: Post, held: Held?) -> Bool {
  post.signature is some(signature)
    and held is some(aliases)
    and (aliases.current == signature.alias or aliases.retired.has(signature.alias))
}

fn all_of(held: Held?) -> List<Size> {
  if held is some(aliases) { aliases.retired + [aliases.current] } else { [] }
}

// ## Tallies of posts

pub fn State.own_tally(self, tx: saved_state.Tx, day: time.Date) -> Tally {
  @tallies.get((tx.user_id, day)) else Tally {}
}

pub fn State.set_own_tally(edit self, tx: saved_state.Tx, day: time.Date, tally: Tally) {
  @tallies.put((tx.user_id, day), tally)
}

// ## For the proofs in secrecy.stet

// Any change at all to one person's aliases and support in one thread, and whole other tables of
// which households support what, and of how much everyone has posted.
pub data Swap {
  person_id: Text,
  thread: Int,
  held: Held?,
  support: Support?,
  supporter_counts: store.Table<(Int, Text), SupporterCount>,
  tallies: store.Table<(Text, time.Date), Tally>,
}

// The totals are public, so they're all that has to stay the same.
pub spec fn Swap.keeps_totals(self, db: State) -> Bool {
  every thread: Int {
    @supporter_counts.count_in(:under(thread)) == db.supporter_counts.count_in(:under(thread))
  }
}

// The rules would stop a mutation from using this.
pub fn State.swap_secrets(edit self, swap: Swap) {
  key = (copy swap.person_id, swap.thread)
  if swap.held is some(held) { @holders.put(key, held) } else { @holders.remove(key) }
  if swap.support is some(support) { @supports.put(key, support) } else { @supports.remove(key) }
  @supporter_counts = copy swap.supporter_counts
  @tallies = copy swap.tallies
}
