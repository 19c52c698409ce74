// What the server saves, and the rules that it follows. Rows are held in memory, and each change is
// synced to a log on disk before the reply is sent.
import server/members
import server/saved_state
import server/store
import ../share/agreement { Agreement, BandSize, CrowdSize }
import ../share/places { Apartment, Place }
import ./roles { Role }

// A form shows the message that follows each `where`.
pub type UserName = Text
  where not it.is_blank() and it.char_count() <= 100, "Enter a name of up to 100 characters."

pub data Household { apartment: Apartment, place: Place }

// Someone whom a steward has let into a household.
pub data Resident { household_id: Text }

pub data ResidentIndexes { household: store.Index<Text> }

pub ResidentIndexes is store.Indexes<Text, Resident> {
  fn add_keys(edit self, _id: Text, resident: Resident) { @household.add(resident.household_id) }
}

// One line of the register's history, which every neighbor can read.
pub data RegisterChange { at: Moment, text: Text }

pub type State {
  // A writer's bylines have to fit this many households.
  pub agreed_households: CrowdSize = 5,
  pub band_floors: BandSize = 3,
  pub history: store.Table<Int, RegisterChange> = store.Table(),  // numbered from 0
  pub names: store.Table<Text, UserName> = store.Table(),         // by account id

  // A household's id is the `name_key` of its apartment, so no apartment can be entered twice.
  pub households: store.Table<Text, Household> = store.Table(),

  // These are by account id. A request has the apartment that a newcomer says is theirs.
  pub requests: store.Table<Text, Apartment> = store.Table(),
  pub residents: store.Table<Text, Resident, store.InMemory, ResidentIndexes> = store.Table(),
}

pub State is store.Tables

pub const database = saved_state.Database<State>.new()

// Users sign in with an email address that they've shown is theirs. Their session is in a cookie.
pub const store_options: saved_state.Options = saved_state.Options {
  members: members.Options {
    token_transport: :cookie,
    names: :confirmed_emails,
    top_role: Role.steward.rank(),  // so that one who leaves can be removed by another
  },
}

pub State is saved_state.Stored {
  keeps_members = true
  keeps_jobs = true
  staff_role = Role.steward.rank()  // The lowest rank for an export that takes `Staff`.

  // This runs after every change, whichever mutation, job or sign-up made it. If a rule is broken,
  // nothing is saved.
  fn rules(before: State, after: State, edit tx: saved_state.Tx) {
    // A new table won't compile until it's listed here.
    State { agreed_households, band_floors, history, names, households, requests, residents } =
      after
    is_steward = tx.role >= Role.steward.rank()

    only_own_name = names.all_changes(before.names, (member_id, _, _) => member_id == tx.user_id)
    tx.guard_rule("nobody sets someone else's name", only_own_name)

    only_own_request = requests.all_changes(before.requests, (member_id, _, request) => {
      member_id == tx.user_id or (is_steward and request is none)
    })

    tx.guard_rule("nobody asks to be let in for someone else", only_own_request)

    is_register_unchanged = (agreed_households, band_floors)
        == (before.agreed_households, before.band_floors)
      and households.all_changes(before.households, (_, _, _) => false)
      and residents.all_changes(before.residents, (_, _, _) => false)
    kept_register =
      tx.keeps_rule("only a steward changes the register", is_steward or is_register_unchanged)
    proved require kept_register

    is_recorded = is_register_unchanged or history.size() > before.history.size()
    kept_history = tx.keeps_rule(
      "every change to the register is added to its history, and stays there",
      is_recorded and history.all_old_rows(before.history, _ => false),
    )
    proved require kept_history
  }

  // This runs after every change too, and a release tests it on the rows that it starts with.
  fn invariants(before: State, after: State, edit checks: saved_state.Checks) {
    State { households, residents, .. } = after
    has_household = residents.all_new_values(
      before.residents,
      it => it.household_id,
      id => households.has(id),
    )
      and households.all_changes(before.households, (id, _, _) => {
        households.has(id) or not after.is_on_board(id)
      })

    checks.guard_rule("every neighbor's household is in the register", has_household)
  }
}

pub fn State.agreement(self) -> Agreement {
  Agreement { households: @agreed_households, band_floors: @band_floors }
}

// A household is on the board once someone in it has been let in.
pub fn State.is_on_board(self, household_id: Str) -> Bool {
  @residents.count_by(it => it.household, household_id) > 0
}

pub fn State.household_of(self, resident: Resident) -> Household {
  @households.get(resident.household_id) else panic("an invariant keeps it in the register")
}

pub fn State.record(edit self, tx: saved_state.Tx, text: Str) {
  @history.insert(@history.size(), RegisterChange { at: tx.now, text })
}
