// Decides which alias a neighbor writes under, and among which households they can hide.
import ../share/bylines
import ../share/bylines { Byline, Facts }
import ./access { Neighbor }
import ./alias_names
import ./broadening
import ./broadening { Bands, Cover }
import ./state { State }

// `is_new` says that the alias has yet to be issued.
pub data Pen { alias: Size, is_new: Bool, cover: Cover }

// An alias goes on for as long as it's both true and safe. After that, even "a neighbor in the
// building" would be read along with its earlier bylines, so the writer gets a new one.
pub fn pen_for(db: State, writer: Neighbor, thread: Int) -> Pen {
  claim result.cover.homes == db.homes_behind(result.alias)
  claim result.cover.bands == Bands { tower: db.floors(), size: db.band_floors }
  claim if result.is_new {
    result.alias == db.next_alias() and result.cover.shown == Byline {}
  } else {
    db.aliases.row(result.alias)?.shown == result.cover.shown
      and db.shown_by(writer.reader.id, thread) == result.cover.shown
      and broadening.count_fitting(result.cover.homes, result.cover.shown) >= result.cover.needed
  }

  claim result.cover.needed == db.agreed_households and result.cover.shown.fits(writer.home)

  if db.held_by(writer.reader, thread) is some(held)
      and db.aliases.get(held.current) is some(alias)
      and writer.since <= held.current
      and alias.shown.fits(writer.home) {
    cover = cover_of(db, held.current, alias.shown)
    if broadening.count_fitting(cover.homes, cover.shown) >= cover.needed {
      return Pen { alias: held.current, is_new: false, cover }
    }
  }

  Pen { alias: db.next_alias(), is_new: true, cover: cover_of(db, db.next_alias(), Byline {}) }
}

fn cover_of(db: State, alias: Size, shown: Byline) -> Cover {
  bands = Bands { tower: db.floors(), size: db.band_floors }
  Cover { homes: db.homes_behind(alias), shown, needed: db.agreed_households, bands }
}

// What a writer agrees to by posting. `alias` is none if they'll get a new one, and `bylines` has
// one for each of `bylines.every_choice`.
pub data Terms { alias: Text?, needed: Size, bylines: List<Byline?> }

pub fn Terms.byline_for(self, facts: Facts) -> Byline? {
  try @bylines.get(try bylines.every_choice.find(facts))
}

pub fn Pen.terms(self, db: State, writer: Neighbor) -> Terms {
  require @cover.shown.fits(writer.home)
  claim result.alias == if @is_new { none } else { some(alias_names.name_of(db.aliases, @alias)) }
  claim every facts: Facts {
    result.byline_for(facts) == @cover.choose(writer.home, facts)?.byline
  }

  Terms {
    alias: if @is_new { none } else { alias_names.name_of(db.aliases, @alias) },
    needed: @cover.needed,
    bylines: bylines.every_choice.map(facts => @cover.choose(writer.home, facts)?.byline),
  }
}

pub fn Pen.why_too_few(self) -> Text {
  joined = @cover.homes.size.with_noun("household has", "households have")
  "Only {joined} joined, and a byline has to fit {@cover.needed}. Nobody can write safely until more do."
}
