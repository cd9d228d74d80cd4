// Helpers for tests, which draw maps and trips in meters east and north of a spot in Jakarta.
import ./earth { Point }
import ./map_file
import ./roads { Roads }
import ./trip { Sample, units_per_degree }

pub type Spot = (Int, Int)

fn latitude(north: F64) -> F64 { -6.2 + north / 110_587.0 }
fn longitude(east: F64) -> F64 { 106.82 + east / 110_673.0 }

pub fn point(spot: Spot) -> Point { earth.point(latitude(F64(spot.1)), longitude(F64(spot.0))) }

pub fn sample(second: Int, east: F64, north: F64, accuracy: u8 = 5) -> Sample {
  Sample {
    second,
    latitude: earth.whole(latitude(north) * F64(units_per_degree)),
    longitude: earth.whole(longitude(east) * F64(units_per_degree)),
    accuracy,
  }
}

// Ways are joined where they list the same spot. Their ids count from 1.
pub type Town { nodes: Map<Spot, Int> = Map(), ways: List<Text> = [] }

pub fn Town.new() -> Town { Town {} }

pub fn Town.street(edit self, name: Str, spots: [Spot], tags: Str = "highway=residential") {
  var ids = List<Text>()
  for spot in spots {
    next = @nodes.size + 1
    ids.push("n{@nodes.get_or_insert(spot, next)}")
  }

  @ways.push("w{@ways.size + 1} T{tags},name={name} N{ids.join(",")}")
}

pub fn Town.opl(self) -> Text {
  nodes = @nodes.map((spot, id) => "n{id} x{longitude(F64(spot.0))} y{latitude(F64(spot.1))}")
  (nodes + @ways).join("\n")
}

pub fn Town.roads(self) -> Roads {
  map_file.parse(@opl()) catch e { panic("{e}") }
}

// A two-way street every 100 m, from -500 to 2,500 east and from -800 to 800 north.
pub fn grid_town() -> Town {
  var map = Town.new()
  for y in -8..=8 {
    map.street("Row{y}", List.filled_by(31, x => (100 * x - 500, 100 * y)))
  }

  for x in -5..=25 {
    map.street("Column{x}", List.filled_by(17, y => (100 * x, 100 * y - 800)))
  }

  map
}

pub fn grid() -> Roads { grid_town().roads() }

// Returns exact samples of a ride through these spots, from its start to its end. `speed` is in
// m/s.
pub fn ride(
  spots: [Spot],
  every_seconds: Int = 5,
  from_second: Int = 0,
  speed: Int = 10,
  accuracy: u8 = 5,
) -> List<Sample> {
  var track: List<(F64, F64)> = [(F64(spots[0].0), F64(spots[0].1))]
  for at in 1..spots.size {
    (east, north) = (F64(spots[at].0 - spots[at - 1].0), F64(spots[at].1 - spots[at - 1].1))
    seconds = earth.whole(east.hypot(north) / F64(speed))
    for second in 1..=seconds {
      share = F64(second) / F64(seconds)
      track.push((F64(spots[at - 1].0) + east * share, F64(spots[at - 1].1) + north * share))
    }
  }

  var samples = List<Sample>()
  for second, (east, north) in track {
    if second % every_seconds == 0 or second == track.size - 1 {
      samples.push(sample(from_second + second, east, north, accuracy))
    }
  }

  samples
}

// A ride of 2 km along one of the grid's streets.
pub const straight: List<Spot> = [(0, 0), (2000, 0)]

// Moves the samples from one second to another, both included, to the north.
pub fn moved(take samples: List<Sample>, from: Int, until: Int, north: Int) -> List<Sample> {
  for edit each in samples {
    if from <= each.second <= until { each.latitude += north * 100_000 / 110_587 }
  }

  samples
}

// Logs each position every second until the next comes, and the last for `last_seconds`.
pub fn repeated(samples: [Sample], last_seconds: Int) -> List<Sample> {
  var logged = List<Sample>()
  for at, each in samples {
    until = samples.get(at + 1)?.second else (each.second + last_seconds)
    for second in each.second..until { logged.push(Sample { ..each, second }) }
  }

  logged
}

// What a test draws for any sample at all: the seconds since the one before, the meters east and
// north, and the accuracy.
pub type Step = (u8, u8, u8, u8)

pub fn samples_of(steps: [Step]) -> List<Sample> {
  var samples = List<Sample>(), second = 0
  for (elapsed, east, north, accuracy) in steps {
    second += elapsed % 64
    samples.push(sample(second, F64(east), F64(north), accuracy % 110))
  }

  samples
}
