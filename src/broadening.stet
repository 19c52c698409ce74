// Broadens what a writer offers to show, until enough households fit. It's all plain values, and
// nothing here knows who the writer is.
import ../share/agreement { BandSize }
import ../share/bylines { Byline, Facts, Floors }
import ../share/places { Floor, Place }

// The tower's floors, cut into bands. They're the same for everyone, since a band that was
// centered on its writer would give their floor away.
pub data Bands { tower: Floors, size: BandSize }

// Floors that are left over at the top join the band below, so no band is a single floor.
pub fn Bands.around(self, floor: Floor) -> Floors {
  claim result.low <= floor <= result.high
  claim result.high - result.low + 1 >= min(@size, @tower.high - @tower.low + 1)
  claim if @tower.low <= floor <= @tower.high {
    height = result.high - result.low + 1
    @tower.low <= result.low
      and result.high <= @tower.high
      and (result.low - @tower.low) % @size == 0
      and (height == @size or (result.high == @tower.high and height < 2 * @size))
  }

  (lowest, highest) = (min(@tower.low, floor), max(@tower.high, floor))
  last = max(0, (highest - lowest + 1) / @size - 1)
  index = min((floor - lowest) / @size, last)
  low = lowest + index * @size
  Floors { low, high: if index == last { highest } else { low + @size - 1 } }
}

// A band doesn't say which of its floors was asked about.
pub proof fn a_band_hides_its_floors(bands: Bands, floor: Floor, other: Floor) {
  require bands.tower.low <= floor <= bands.tower.high
  require bands.around(floor).low <= other <= bands.around(floor).high
  claim bands.around(other) == bands.around(floor)
}

// What a writer can hide among. `homes` has a place for each household that could be theirs, and
// `shown` is all that their alias has shown so far.
pub data Cover { homes: List<Place>, shown: Byline, needed: Size, bands: Bands }

// A byline that could be given, what it adds up to with the earlier ones, and how many fit that.
pub data Candidate { byline: Byline, together: Byline, households: Size }

pub fn count_fitting(homes: [Place], byline: Byline) -> Size {
  homes.count(home => byline.fits(home))
}

// Lists the bylines that are true of `home` and show no more than `facts`, the most detailed first.
fn on_offer(bands: Bands, home: Place, facts: Facts) -> List<Byline> {
  claim every byline: Byline {
    result.has(byline) == is_permitted(byline, bands, home, facts)
  }

  claim every byline in result { byline.fits(home) }

  floor = Floors { low: home.floor, high: home.floor }
  band = bands.around(home.floor)
  stairwell = if facts.shows_stairwell { some(home.stairwell) } else { none }
  var offers = List<Byline>()
  if facts.floor is :floor {
    offers.extend([Byline { floors: floor, stairwell }, Byline { floors: floor }])
  }

  if facts.floor is not :hidden {
    offers.extend([Byline { floors: band, stairwell }, Byline { floors: band }])
  }

  offers.extend([Byline { stairwell }, Byline {}])
  offers
}

// It's none if the byline contradicts what the alias has shown.
fn Cover.weigh(self, byline: Byline) -> Candidate? {
  claim if result is some(weighed) {
    weighed.byline == byline
      and weighed.together == @shown.together_with(byline)
      and weighed.households == count_fitting(@homes, weighed.together)
      and weighed.households == @crowd(byline)
  } else {
    every place: Place { not (@shown.fits(place) and byline.fits(place)) }
  }

  together = try @shown.together_with(byline)
  Candidate { byline, together, households: count_fitting(@homes, together) }
}

pub fn Cover.candidates(self, home: Place, facts: Facts) -> List<Candidate> {
  on_offer(@bands, home, facts).filter_map(byline => @weigh(byline))
}

// Gives the most specific byline that's safe, or none if not even the whole building is. Of two
// that fit equally many, it's the more detailed.
pub fn Cover.choose(self, home: Place, facts: Facts) -> Candidate? {
  require @shown.fits(home)
  claim (result is none) == (@crowd(Byline {}) < @needed)
  claim if result is some(chosen) {
    chosen.byline.fits(home)
      and is_permitted(chosen.byline, @bands, home, facts)
      and chosen.households == @crowd(chosen.byline)
      and chosen.households >= @needed
      and chosen.together == @shown.together_with(chosen.byline)
      and chosen.households == count_fitting(@homes, chosen.together)
  }

  claim if result is some(chosen) {
    every other: Byline {
      if is_permitted(other, @bands, home, facts) and @crowd(other) >= @needed {
        chosen.households <= @crowd(other)
      }
    }
  }

  var best: Candidate? = none
  offers = on_offer(@bands, home, facts)
  for tried, byline in offers {
    invariant every other in offers[..tried] {
      if @crowd(other) >= @needed { best is some(kept) and kept.households <= @crowd(other) }
    }

    candidate = @weigh(byline) else continue
    if candidate.households < @needed { continue }
    if best is some(earlier) and earlier.households <= candidate.households { continue }
    best = candidate
  }

  best
}

// How many households fit both this byline and the earlier ones.
spec fn Cover.crowd(self, byline: Byline) -> Int {
  @homes.count(home => @shown.fits(home) and byline.fits(home))
}

// Whether a byline shows only what the writer chose to.
pub spec fn is_permitted(byline: Byline, bands: Bands, home: Place, facts: Facts) -> Bool {
  (byline.stairwell is none or (facts.shows_stairwell and byline.stairwell == home.stairwell))
    and (byline.floors is none
      or (facts.floor != :hidden and byline.floors == bands.around(home.floor))
      or (facts.floor == :floor and byline.floors == Floors { low: home.floor, high: home.floor }))
}

// Whether too few households would be given this byline if they offered the same facts. The rest
// of those that it fits would get a narrower one, so a reader who guessed the offer could rule
// them out.
pub fn Cover.is_telling(self, chosen: Candidate, facts: Facts) -> Bool {
  var alike = 0
  for home in @homes {
    if not (@shown.fits(home) and chosen.byline.fits(home)) { continue }
    if @choose(home, facts)?.byline == chosen.byline { alike += 1 }
    if alike >= @needed { return false }
  }

  true
}
