// What a writer is promised about the signature on the post that's saved. `State.rules` can't see
// what they chose or were shown, so each mutation that posts has to claim these itself.
import ../share/bylines { Byline, Facts }
import ./alias_names
import ./broadening
import ./broadening { Bands }
import ./rows { Signature }
import ./signing { Terms }
import ./state { State }

// The signature on the post that a change has added to a thread.
pub spec fn of_new_post(before: State, after: State, thread: Int) -> Signature? {
  after.posts.row((thread, before.posts.count_in(:under(thread))))?.signature
}

// The byline shows only what the writer chose to, and no other safe choice fits fewer households.
pub spec fn is_as_chosen(
  signature: Signature,
  before: State,
  writer_id: Str,
  facts: Facts,
) -> Bool {
  resident = before.residents.row(writer_id) else return false
  home = before.households.row(resident.household_id)?.place else return false
  bands = Bands { tower: before.floors(), size: before.band_floors }
  broadening.is_permitted(signature.byline, bands, home, facts) and every other: Byline {
    rival = crowd(before, signature.alias, other)
    if broadening.is_permitted(other, bands, home, facts) and rival >= before.agreed_households {
      crowd(before, signature.alias, signature.byline) <= rival
    }
  }
}

// How many of the households behind an alias fit this byline, along with its earlier ones.
spec fn crowd(before: State, alias: Size, byline: Byline) -> Int {
  shown = before.aliases.row(alias)?.shown else Byline {}
  before.homes_behind(alias).count(home => shown.fits(home) and byline.fits(home))
}

// The byline is the one that the writer was shown for that choice. So is the alias, and it's a new
// one if that's what they were told.
pub spec fn is_as_shown(signature: Signature, before: State, terms: Terms, facts: Facts) -> Bool {
  terms.byline_for(facts) == signature.byline
    and if before.aliases.has(signature.alias) {
      terms.alias == alias_names.name_of(before.aliases, signature.alias)
    } else {
      terms.alias is none
    }
}
