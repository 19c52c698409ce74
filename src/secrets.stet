// The only way to the table that ties people to their aliases. It's private to this module, keys
// and all, and these functions only ever look under the caller's own id.
part of state

pub fn State.held_by(self, reader: Reader, thread: Int) -> Held? {
  @holders.get((reader.id, thread))
}

// Gives the caller a new alias in a thread, and retires any that they had there.
pub fn State.issue_alias(edit self, tx: saved_state.Tx, thread: Int, shown: Byline) {
  alias = @next_alias()
  @aliases.insert(alias, Alias { thread, shown })
  earlier = @holders.get((tx.user_id, thread))
  @holders.put((tx.user_id, thread), Held { current: alias, retired: all_of(earlier) })
}

pub fn all_of(held: Held?) -> List<Size> {
  if held is some(aliases) { aliases.retired + [aliases.current] } else { [] }
}
