// Places on the earth's surface, and a way to find the ones that are near each other.

// Meters from the earth's center. Over the length of a street, a straight line between two points
// is as long as the ground, so no map projection is needed and none can stretch a distance.
pub data Point { x: F64, y: F64, z: F64 }

// The WGS 84 ellipsoid. A sphere would make a ride northward in Jakarta 0.6% too long.
const equator_radius = 6_378_137.0
const eccentricity_squared = 0.00669437999014

// The arguments are in degrees.
pub fn point(latitude: F64, longitude: F64) -> Point {
  sine = latitude.to_radians().sin()
  radius = equator_radius / (1.0 - eccentricity_squared * sine * sine).sqrt()
  from_axis = radius * latitude.to_radians().cos()
  Point {
    x: from_axis * longitude.to_radians().cos(),
    y: from_axis * longitude.to_radians().sin(),
    z: radius * (1.0 - eccentricity_squared) * sine,
  }
}

pub fn Point.distance_to(self, other: Point) -> F64 {
  (dx, dy, dz) = (other.x - @x, other.y - @y, other.z - @z)
  (dx * dx + dy * dy + dz * dz).sqrt()
}

// Returns the point that's `share` of the way to `other`.
pub fn Point.toward(self, other: Point, share: F64) -> Point {
  Point {
    x: @x + (other.x - @x) * share,
    y: @y + (other.y - @y) * share,
    z: @z + (other.z - @z) * share,
  }
}

// A step of one meter.
pub type Direction { x: F64, y: F64, z: F64 }

// Returns none if the points are the same.
pub fn Point.direction_to(self, other: Point) -> Direction? {
  meters = @distance_to(other)
  if meters == 0.0 { return none }
  Direction { x: (other.x - @x) / meters, y: (other.y - @y) / meters, z: (other.z - @z) / meters }
}

// Returns the cosine of the angle between them, which is 1 for the same way and -1 for the
// opposite.
pub fn Direction.agreement(self, other: Direction) -> F64 {
  @x * other.x + @y * other.y + @z * other.z
}

// Returns how far `to` is beyond `from` in this direction, which is negative if it's behind.
pub fn Direction.meters_along(self, from: Point, to: Point) -> F64 {
  @x * (to.x - from.x) + @y * (to.y - from.y) + @z * (to.z - from.z)
}

// Returns how far `to` is to either side of a line that passes `from` in this direction.
pub fn Direction.meters_aside(self, from: Point, to: Point) -> F64 {
  max(from.distance_to(to).powi(2) - @meters_along(from, to).powi(2), 0.0).sqrt()
}

// Takes the middle value of each coordinate.
pub fn median(a: Point, b: Point, c: Point) -> Point {
  Point { x: middle(a.x, b.x, c.x), y: middle(a.y, b.y, c.y), z: middle(a.z, b.z, c.z) }
}

fn middle(a: F64, b: F64, c: F64) -> F64 { max(min(a, b), min(max(a, b), c)) }

// Returns how many meters longer it is to go by way of `via` than to go straight.
pub fn detour(from: Point, via: Point, to: Point) -> F64 {
  from.distance_to(via) + via.distance_to(to) - from.distance_to(to)
}

pub fn whole(meters: F64) -> Int { meters.round().to_int() else panic("the earth is finite") }

// Files numbers under the cube of space that their points are in.
pub type Grid { cells: Map<(Int, Int, Int), List<u32>> = Map() }

pub fn Grid.new() -> Grid { Grid {} }

const cell_meters = 100.0

fn cell_of(coordinate: F64) -> Int { whole(coordinate / cell_meters) }

pub fn Grid.add(edit self, at: Point, id: u32) {
  @cells.get_or_insert((cell_of(at.x), cell_of(at.y), cell_of(at.z)), []).push(id)
}

// Visits every number that was added within `radius` of `center`, and some that are farther away.
pub fn Grid.visit_around(self, center: Point, radius: F64, visit: fn(u32)) {
  for x in cell_of(center.x - radius)..=cell_of(center.x + radius) {
    for y in cell_of(center.y - radius)..=cell_of(center.y + radius) {
      for z in cell_of(center.z - radius)..=cell_of(center.z + radius) {
        for id in @cells.get((x, y, z)) else continue { visit(id) }
      }
    }
  }
}
