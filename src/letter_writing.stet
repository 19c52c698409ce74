// How a steward writes to the landlord. The app mails nothing, and only keeps the record.
import server/backend { Now, ServerZone, Staff }
import ../share/landlord_letters { LandlordLetter }
import ./drafting
import ./drafting { Draft }
import ./state { State }

export query preview(
  _: Staff,
  db: State,
  now: Now,
  zone: ServerZone,
  draft: Draft,
) -> LandlordLetter {
  drafting.compose(db, draft, zone.to_local(now).date)
}
