// What a phone records during a trip.

// Positions are in hundred-thousandths of a degree, which are about 1.1 m.
pub const units_per_degree = 100_000

pub type Latitude = Int where -90 * units_per_degree <= it <= 90 * units_per_degree
pub type Longitude = Int where -180 * units_per_degree <= it <= 180 * units_per_degree

// Seconds from any starting point that the phone likes, such as the start of the trip.
pub type Second = Int where 0 <= it <= 0xffff_ffff

pub data Sample {
  second: Second,
  latitude: Latitude,
  longitude: Longitude,
  accuracy: u8,  // the phone's own estimate of its error in meters, or 0 if it has none
}
