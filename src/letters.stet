// The letters that have been sent to the landlord, which look the same to every reader.
import calls
import server/backend { User }
import ../share/landlord_letters { LandlordLetter }
import ./access
import ./paging
import ./state { State }

export query read(user: User, db: State, number: Int) -> LandlordLetter {
  _ = access.reader(db, user)
  db.letter(number) else fail calls.not_found("There's no letter with that number.")
}

pub data Archive { letters: List<LandlordLetter>, page: Size, page_count: Size }

// Gives the newest first.
export query list(user: User, db: State, page: Int = 1) -> Archive {
  _ = access.reader(db, user)
  total = db.letters.size()
  shown = paging.page(page, total, 10)
  rows = db.letters.all().after(total - shown.end).through(total - shown.start).reversed()
  letters = rows.map(row => row.value().numbered(row.key()))
  Archive { letters, page: shown.number, page_count: shown.count }
}
