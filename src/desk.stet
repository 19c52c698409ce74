// Shows a writer how they'd be signed, before they post.
import server/backend { User }
import ../share/bylines
import ../share/bylines { Byline, Facts, Floors }
import ../share/places { Place }
import ./access
import ./alias_names
import ./broadening { Candidate, Cover }
import ./signing
import ./signing { Terms }
import ./state { State }

// What would come of one choice of facts. `too_narrow` has the bylines that were passed over.
pub data Preview { facts: Facts, chosen: Candidate, too_narrow: List<Candidate>, warning: Warning? }

// Either kind says that a reader might rule out some of the households that the byline fits.
pub type Warning = safer_to_show_less | no_safer_choice

pub data Offer {
  terms: Terms,
  previews: List<Preview>,
  usual_facts: Facts,   // These add nothing to what the writer has shown in this thread.
  counted: List<Text>,  // the ids of the households that give cover
  retired_alias: Text?,
}

pub type Desk = open(Offer) | closed(reason: Text)

// Everyone in a band gets the same byline for these. If forms started on more, a broad byline would
// point to the few who couldn't be given a narrow one.
const first_facts = Facts { floor: :band, shows_stairwell: false }

// `thread` is none for a new complaint.
export query open(user: User, db: State, thread: Int?) -> Desk {
  // The page draws the previews and sends back the terms, so the two have to agree.
  claim if succeeds and result is :open(offer) {
    every it in offer.previews { offer.terms.byline_for(it.facts) == it.chosen.byline }
  }

  // Someone who goes on under an alias, and leaves the form as it starts, gives nothing more away.
  claim if succeeds and result is :open(offer) and offer.terms.alias is not none {
    db.shown_by(user.id, thread else db.next_thread()) is some(shown)
      and offer.terms.byline_for(offer.usual_facts) is some(byline)
      and shown.implies(byline)
  }

  if access.is_only_a_steward(db, user) {
    return :closed("Only someone who lives in the tower can write as a neighbor.")
  }

  writer = access.neighbor(db, user)
  number = thread else db.next_thread()
  pen = signing.pen_for(db, writer, number)
  choices = bylines.every_choice.filter_map(facts => try_choice(pen.cover, writer.home, facts))
  if choices.is_empty() { return :closed(pen.why_too_few()) }

  latest = db.held_by(writer.reader, number)?.current
  shown = if latest is some(alias) { db.aliases.get(alias)?.shown } else { none }
  band = pen.cover.bands.around(writer.home.floor)
  :open(Offer {
    terms: pen.terms(db, writer),
    previews: choices.map(it => preview(pen.cover, writer.home, it, choices)),
    usual_facts: shown.map(it => facts_in(it, band)) else first_facts,
    counted: db.households_behind(pen.alias),
    retired_alias: if pen.is_new {
      latest.map(it => alias_names.name_of(db.aliases, it))
    } else {
      none
    },
  })
}

// One choice of facts, taken by itself. `is_telling` is what `Cover.is_telling` says of it.
data Choice { facts: Facts, chosen: Candidate, is_telling: Bool }

fn try_choice(cover: Cover, home: Place, facts: Facts) -> Choice? {
  chosen = try cover.choose(home, facts)
  Choice { facts, chosen, is_telling: cover.is_telling(chosen, facts) }
}

fn preview(cover: Cover, home: Place, picked: Choice, choices: [Choice]) -> Preview {
  Preview {
    facts: picked.facts,
    chosen: picked.chosen,
    too_narrow: passed_over(cover, home, picked.facts),
    warning: warning_for(picked, choices),
  }
}

// The bylines that these facts could give but that fit too few households, the narrowest first.
fn passed_over(cover: Cover, home: Place, facts: Facts) -> List<Candidate> {
  var too_narrow = List<Candidate>()
  for candidate in cover.candidates(home, facts) {
    is_listed = too_narrow.any(other => other.together == candidate.together)
    if candidate.households < cover.needed and not is_listed { too_narrow.push(candidate) }
  }

  too_narrow.sort_by(candidate => candidate.households)
  too_narrow
}

// Readers only see the byline, so showing less is only safer if it gives a different one.
fn warning_for(picked: Choice, choices: [Choice]) -> Warning? {
  if not needs_warning(picked, choices) { return none }
  has_way_out = choices.any(other => {
    other.facts.is_within(picked.facts)
      and other.chosen.byline != picked.chosen.byline
      and not needs_warning(other, choices)
  })

  if has_way_out { :safer_to_show_less } else { :no_safer_choice }
}

// If an untouched form's byline is telling, it gives as much away when another choice leads to it.
fn needs_warning(picked: Choice, choices: [Choice]) -> Bool {
  picked.is_telling or choices.any(it => {
    it.facts == first_facts and it.is_telling and it.chosen.byline == picked.chosen.byline
  })
}

// The most that can be offered without adding to `shown`. The writer's band may have been redrawn
// since, and would then cut across the one that they showed.
fn facts_in(shown: Byline, band: Floors) -> Facts {
  Facts {
    floor: match shown.floors {
      some(floors) if floors.low == floors.high => :floor
      some(floors) if band.low <= floors.low and floors.high <= band.high => :band
      else => :hidden
    },
    shows_stairwell: shown.stairwell is not none,
  }
}
