// What a post says about where its writer lives.
import ./places
import ./places { Floor, Place, Stairwell }

// One floor, or a band of them. Both ends are included.
pub data Floors { low: Floor, high: Floor } where low <= high

// A part that's none isn't shown, so `Byline {}` is the whole building.
pub data Byline { floors: Floors? = none, stairwell: Stairwell? = none }

pub type FloorDetail = floor | band | hidden

// The most that a writer is willing to show.
pub data Facts { floor: FloorDetail, shows_stairwell: Bool }

// Whether this shows no more than `other` does.
pub fn Facts.is_within(self, other: Facts) -> Bool {
  (@floor == other.floor or @floor is :hidden or other.floor is :floor)
    and (other.shows_stairwell or not @shows_stairwell)
}

pub const every_choice: List<Facts> = FloorDetail.all.flat_map(floor => {
  [Facts { floor, shows_stairwell: true }, Facts { floor, shows_stairwell: false }]
})

// Whether someone who lives at `place` could truthfully sign with this.
pub fn Byline.fits(self, place: Place) -> Bool {
  // The rules and the code both count with this, so only these claims would notice a mistake in it.
  claim if result and @floors is some(shown) { shown.low <= place.floor <= shown.high }
  claim if result and @stairwell is some(shown) { shown == place.stairwell }

  if @floors is some(floors) and not floors.low <= place.floor <= floors.high { return false }
  @stairwell is none or @stairwell == place.stairwell
}

// Whether this says all that `other` does.
pub fn Byline.implies(self, other: Byline) -> Bool {
  claim if result {
    every place: Place {
      if @fits(place) { other.fits(place) }
    }
  }

  if other.stairwell is not none and other.stairwell != @stairwell { return false }
  outer = other.floors else return true
  @floors is some(inner) and outer.low <= inner.low and inner.high <= outer.high
}

// What a reader learns by putting two bylines together. It's none if no home could fit both.
pub fn Byline.together_with(self, other: Byline) -> Byline? {
  claim every place: Place {
    (result is some(both) and both.fits(place)) == (@fits(place) and other.fits(place))
  }

  claim if result is some(both) { both.implies(self) and both.implies(other) }

  if @stairwell is some(mine) and other.stairwell is some(theirs) and mine != theirs { return none }
  stairwell = if @stairwell is none { other.stairwell } else { @stairwell }
  mine = @floors else return Byline { floors: other.floors, stairwell }
  theirs = other.floors else return Byline { floors: mine, stairwell }
  (low, high) = (max(mine.low, theirs.low), min(mine.high, theirs.high))
  if low > high { none } else { Byline { floors: Floors { low, high }, stairwell } }
}

// Finishes a phrase such as "A neighbor …".
pub fn Byline.whereabouts(self) -> Text {
  match (@floors.map(floors => places.floors_label(floors.low, floors.high)), @stairwell) {
    (some(floors), some(stairwell)) => "on {floors}, stairwell {stairwell}"
    (some(floors), none) => "on {floors}"
    (none, some(stairwell)) => "in stairwell {stairwell}"
    (none, none) => "in the building"
  }
}
