// Shows a writer how they'd be signed, before they post.
import server/backend { User }
import ../share/bylines
import ../share/bylines { Byline, Facts, Floors }
import ./access
import ./access { Neighbor }
import ./alias_names
import ./broadening { Candidate }
import ./signing
import ./signing { Pen, Terms }
import ./state { State }

// What would come of one choice of facts. `too_narrow` has the bylines that were passed over.
// `is_less_safer` says that showing less would get the writer out of a telling byline.
pub data Preview {
  facts: Facts,
  chosen: Candidate,
  too_narrow: List<Candidate>,
  is_telling: Bool,
  is_less_safer: Bool = false,
}

pub data Offer {
  terms: Terms,
  previews: List<Preview>,
  usual_facts: Facts,   // These add nothing to what the writer has shown in this thread.
  counted: List<Text>,  // the ids of the households that give cover
  retired_alias: Text?,
}

pub type Desk = open(Offer) | closed(reason: Text)

// Everyone in a band gets the same byline for these. If forms started on more, a broad byline would
// point to the few who couldn't be given a narrow one.
const first_facts = Facts { floor: :band, shows_stairwell: false }

// `thread` is none for a new complaint.
export query open(user: User, db: State, thread: Int?) -> Desk {
  // The page draws the previews and sends back the terms, so the two have to agree.
  claim if succeeds and result is :open(offer) {
    every it in offer.previews { offer.terms.byline_for(it.facts) == it.chosen.byline }
  }

  // Someone who goes on under an alias, and leaves the form as it starts, gives nothing more away.
  claim if succeeds and result is :open(offer) and offer.terms.alias is not none {
    db.shown_by(user.id, thread else db.next_thread()) is some(shown)
      and offer.terms.byline_for(offer.usual_facts) is some(byline)
      and shown.implies(byline)
  }

  if access.is_only_a_steward(db, user) {
    return :closed("Only someone who lives in the tower can write as a neighbor.")
  }

  writer = access.neighbor(db, user)
  number = thread else db.next_thread()
  pen = signing.pen_for(db, writer, number)
  previews = bylines.every_choice.filter_map(facts => preview(pen, writer, facts))
  if previews.is_empty() { return :closed(pen.why_too_few()) }

  latest = db.held_by(writer.reader, number)?.current
  shown = if latest is some(alias) { db.aliases.get(alias)?.shown } else { none }
  band = pen.cover.bands.around(writer.home.floor)
  :open(Offer {
    terms: pen.terms(db, writer),
    previews: compared(previews),
    usual_facts: shown.map(it => facts_in(it, band)) else first_facts,
    counted: db.households_behind(pen.alias),
    retired_alias: if pen.is_new {
      latest.map(it => alias_names.name_of(db.aliases, it))
    } else {
      none
    },
  })
}

fn preview(pen: Pen, writer: Neighbor, facts: Facts) -> Preview? {
  chosen = try pen.cover.choose(writer.home, facts)
  var too_narrow = List<Candidate>()
  for candidate in pen.cover.candidates(writer.home, facts) {
    is_listed = too_narrow.any(other => other.together == candidate.together)
    if candidate.households < pen.cover.needed and not is_listed { too_narrow.push(candidate) }
  }

  too_narrow.sort_by(candidate => candidate.households)
  Preview { facts, chosen, too_narrow, is_telling: pen.cover.is_telling(chosen, facts) }
}

// Readers only see the byline. So if an untouched form's is telling, it's just as telling when it
// comes from another choice, and a choice is only safer if it gives a different one.
fn compared(previews: [Preview]) -> List<Preview> {
  telling = previews.first_where(it => it.facts == first_facts and it.is_telling)?.chosen.byline
  warned = previews.map(it => {
    Preview { ..it, is_telling: it.is_telling or it.chosen.byline == telling }
  })

  warned.map(it => {
    has_way_out = warned.any(other => {
      other.facts.is_within(it.facts)
        and other.chosen.byline != it.chosen.byline
        and not other.is_telling
    })

    Preview { ..it, is_less_safer: it.is_telling and has_way_out }
  })
}

// The most that can be offered without adding to `shown`. The writer's band may have been redrawn
// since, and would then cut across the one that they showed.
fn facts_in(shown: Byline, band: Floors) -> Facts {
  Facts {
    floor: match shown.floors {
      some(floors) if floors.low == floors.high => :floor
      some(floors) if band.low <= floors.low and floors.high <= band.high => :band
      else => :hidden
    },
    shows_stairwell: shown.stairwell is not none,
  }
}
