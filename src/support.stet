// Adding a household's weight to a complaint. Others are only ever shown the number of households.
import server/backend { Tx, User }
import ./access
import ./state { State }

// This says nothing of housemates, whose support is their own business.
export query is_mine(user: User, db: State, number: Int) -> Bool {
  db.is_supported_by(access.reader(db, user), state.main_of(db.threads, number))
}

// It takes the new value and doesn't toggle, since the screen may be out of date.
export mutation set(user: User, edit db: State, edit tx: Tx, number: Int, is_supporting: Bool) {
  // Anyone who can read a complaint can take back their support, whatever has happened since.
  spec can_read =
    (access.is_steward(user) or (old db).residents.has(user.id)) and (old db).threads.has(number)
  claim if can_read and not is_supporting {
    succeeds and not db.has_support_from(tx.user_id, state.main_of(db.threads, number))
  }

  if is_supporting {
    neighbor = access.supporter(db, user)
    _ = access.thread_taking_more(db, neighbor.reader, number)
    db.give_support(tx, number, neighbor.household_id)
  } else {
    _ = access.thread(db, access.reader(db, user), number)
    db.take_back_support(tx, state.main_of(db.threads, number))
  }
}
