// What the tenants have agreed about bylines.

// With only two, each would know what the other had written.
pub type CrowdSize = Int where 3 <= it <= 50, "Enter a number from 3 to 50."
pub type BandSize = Int where 2 <= it <= 10, "Enter a number from 2 to 10."

// A writer's bylines have to fit at least `households`. A band is `band_floors` high.
pub data Agreement { households: CrowdSize, band_floors: BandSize }
