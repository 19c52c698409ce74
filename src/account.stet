// Joining, signing in, and a user's own account.
import server/backend { Password, Session, User }
import ../share/places { Apartment, Place }
import ./access
import ./account_mail
import ./state { database, State }

pub type UserName = state.UserName

pub fn name_of(db: State, user_id: Str) -> Text { db.names.get(user_id) else "" }

// What the page needs in order to offer the right things. `asked_for` is the apartment that a
// newcomer has said is theirs, and `at_the_door` is how many a steward has waiting.
pub data Me { is_steward: Bool, is_neighbor: Bool, asked_for: Apartment?, at_the_door: Size }

export query me(user: User, db: State) -> Me {
  Me {
    is_steward: access.is_steward(user),
    is_neighbor: db.residents.has(user.id),
    asked_for: db.requests.get(user.id),
    at_the_door: if access.is_steward(user) { db.requests.size() } else { 0 },
  }
}

// `housemates` lets a household notice a stranger who has been put in it.
pub data Profile { name: Text, apartment: Text?, place: Place?, housemates: List<Text> }

export query profile(user: User, db: State) -> Profile {
  name = name_of(db, user.id)
  resident = db.residents.get(user.id)
    else return Profile { name, apartment: none, place: none, housemates: [] }
  household = db.household_of(resident)
  everyone = db.people_in(resident.household_id)
  housemates = everyone.filter(id => id != user.id).map(id => name_of(db, id)).sorted()
  Profile { name, apartment: household.apartment, place: household.place, housemates }
}

// The page calls this twice: the first call mails a code, and the second brings it. Without that, a
// stranger could take someone's address, and be let in by a steward who goes by it. The
// function that's passed last runs in the transaction that adds the user. It can refuse them or
// save rows.
export mutation join(
  edit session: Session,
  name: UserName,
  email: Text,
  password: Password,
  code: Text?,
) by anyone {
  safe to repeat

  account_mail.check_can_send()
  backend.sign_up_with_code(edit session, email, password, code, database, (draft, user) => {
    draft.state.names.insert(user.id, name)
  })
}

export mutation sign_in(edit session: Session, email: Text, password: Password) by anyone {
  safe to repeat

  backend.sign_in(edit session, email, password, database)
}

export mutation change_password(
  edit session: Session,
  user: User,
  old_password: Password,
  new_password: Password,
) {
  backend.change_password(edit session, user, old_password, new_password, database, (_, _) => {})
}
