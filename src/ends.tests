// A wrong position at either end of a trip adds nothing, and the rider is told what's left out.
import ./checks { is_about, labels, measure }
import ./report { Report }
import ./town { Town, grid, ride, sample, straight }
import ./trip { Sample }

fn straight_ride(every_seconds: Int = 5) -> List<Sample> { ride(straight, every_seconds, speed: 8) }

// `weak` lists the weak stretches, as in "uncovered 0-5".
fn expect_report(measured: Report, meters: Int, weak: Str) {
  expect is_about(measured, meters, 30)
  expect labels(measured.stretches) == weak
}

test "a first sample from a few streets away is set aside" {
  (every_seconds, east, north, accuracy) =
    each((5, 0.0, 200.0, 20), (5, -200.0, 0.0, 20), (15, 0.0, 400.0, 5), (30, 0.0, 600.0, 5))

  var samples = straight_ride(every_seconds)
  samples[0] = sample(0, east, north, u8(accuracy))
  expect_report(measure(grid(), samples), 2000 - 8 * every_seconds, "uncovered 0-{every_seconds}")
}

test "so is a last sample" {
  var samples = straight_ride()
  samples[50] = sample(250, 2000.0, 200.0, 20)
  expect_report(measure(grid(), samples), 1960, "uncovered 245-250")
}

test "a ride that's fast all the way keeps its ends, and so does a trip of two samples" {
  expect_report(measure(grid(), ride(straight, each(5, 20), speed: 20)), 2000, "")
  expect_report(measure(grid(), [sample(0, 0.0, 0.0), sample(20, 400.0, 0.0)]), 400, "")
}

test "a start at an ordinary speed is kept, however slow the rest is" {
  samples = [sample(0, 0.0, 0.0)] + ride([(300, 0), (900, 0)], 30, from_second: 30, speed: 2)
  expect_report(measure(grid(), samples), 900, "")
}

// Exact samples along one street, as seconds and meters east.
type Track = List<(Int, Int)>

// A track's first two samples are `meters` and `seconds` apart. It then goes at `speed` for
// `early_samples` samples, and at `later_speed` for `later_samples` more.
type Hop {
  meters: Int where 0 <= it <= 700,
  seconds: Int where 0 <= it <= 30,
  every_seconds: Int where 1 <= it <= 30,
  speed: Int where 0 <= it <= 16,
  early_samples: Int where 1 <= it <= 70,
  later_speed: Int where 0 <= it <= 16,
  later_samples: Int where 0 <= it <= 70,
}

fn Hop.track(self) -> Track {
  var track: Track = [(0, 0), (@seconds, @meters)]
  for at in 1..=@early_samples + @later_samples {
    speed = if at <= @early_samples { @speed } else { @later_speed }
    track.push((track[at].0 + @every_seconds, track[at].1 + speed * @every_seconds))
  }

  track
}

fn played_backward(track: Track) -> Track {
  end = track[track.size - 1]
  track.reversed().map(((second, east)) => (end.0 - second, end.1 - east))
}

fn measure_on_street(track: Track) -> Report {
  var map = Town.new()
  map.street("Main", List.filled_by(track[track.size - 1].1 / 1000 + 3, i => (1000 * i - 500, 0)))
  samples = track.map(((second, east)) => sample(second, F64(east), 0.0))
  measure(map.roads(), samples)
}

// The rule for the first sample, from NOTES.md, if the second were `error` meters farther on.
fn breaks_limits(track: Track, error: F64) -> Bool {
  (seconds, meters) = (F64(track[1].0), F64(track[1].1) + error)
  until = min(track[1].0 + 60, track[track.size - 1].0)
  after = track.partition_point(((second, _)) => second < until)
  if after < 2 { return false }
  (a, b) = (track[after - 1], track[after])
  reached = F64(a.1) + F64((b.1 - a.1) * (until - a.0)) / F64(b.0 - a.0)
  meters > 75.0
    and meters / seconds > 50.0 / 3.6
    and meters / seconds > 2.0 * (reached - meters) / (F64(until) - seconds)
}

// Positions are rounded to about a meter, so this returns none if it's too close to call.
fn first_kept(track: Track) -> Size? {
  if breaks_limits(track, -3.0) { 1 } else if breaks_limits(track, 3.0) { none } else { 0 }
}

fn longitude_at(east: Int) -> Int { sample(0, F64(east), 0.0).longitude }

// A first position that's repeated, and then left by one fast step, counts just once. It's then
// judged as an end, unless the only other position is briefly repeated too, which leaves two
// samples.
fn Hop.has_frozen_start(self) -> Bool {
  later_seconds = @later_samples * @every_seconds
  longitude_at(@meters) == longitude_at(0)
    and @early_samples == 1
    and later_seconds > if @later_speed == 0 { 30 } else { 0 }
}

test "any end is left out just if it's far and fast, and the rider is told" (hop: Hop) {
  // The matcher may itself leave out a hop that's too fast to ride. In a short trip, that changes
  // the speed that the other end is compared with.
  can_be_ridden = hop.meters <= 25 * hop.seconds
  toward_hop = played_backward(hop.track())
  without_hop = copy toward_hop[..toward_hop.size - 1]
  if not can_be_ridden and first_kept(toward_hop) != first_kept(without_hop) { return }

  is_backward = each(false, true)
  logged = if is_backward { toward_hop } else { hop.track() }

  var track = copy logged
  if not is_backward and hop.has_frozen_start() { _ = track.remove(1) }
  first = first_kept(track) else return
  after_last = first_kept(played_backward(track)) else return
  var start = track[first], end = track[track.size - 1 - after_last]

  // A last sample that's left out takes along the repeats of the position before it.
  if after_last == 1 {
    end = track[first..].first_where(((_, east)) => longitude_at(east) == longitude_at(end.1))
      else end
  }

  last_second = track[track.size - 1].0

  measured = measure_on_street(logged)

  // Such a hop can also make a wait beside it look like scatter. That end is weak, so it may stay.
  hop_second = if is_backward { last_second } else { 0 }
  is_noisy = measured.stretches.any(
    stretch => stretch.weakness == :noisy and stretch.from <= hop_second <= stretch.until
  )

  if is_noisy and not can_be_ridden { return }

  // The path may stop a segment short of a hop that's kept though it's too fast to ride.
  is_cut_short = not can_be_ridden and first + after_last == 0
  error = measured.distance.total() - (end.1 - start.1)
  expect (if is_cut_short { -45 } else { -30 }) <= error <= 30
  uncovered = measured.stretches.filter(stretch => stretch.weakness == :uncovered)
  expect uncovered.size == first + after_last
  expect first == 0 or uncovered[0].from == 0
  expect after_last == 0 or uncovered[first].until == last_second
  expect uncovered.sum(stretch => stretch.until - stretch.from) == last_second - (end.0 - start.0)
}

test "a wrong end is set aside even if the matcher would rather lose the sample next to it" {
  track = [(0, 0), (each(0, 1, 2), 150)] + List.filled_by(9, i => (17 + 15 * i, 210 + 60 * i))
  expect_report(measure_on_street(track), 540, "uncovered 0-{track[1].0}")
  from = 137 - track[1].0
  expect_report(measure_on_street(played_backward(track)), 540, "uncovered {from}-137")
}

test "a wrong end that shares its second with the sample next to it is reported too" {
  meters = each(80, 95, 500)
  track = [(0, 0), (0, meters), (3, meters + 30), (13, meters + 100)]
  expect_report(measure_on_street(track), 100, "uncovered 0-0")
  expect_report(measure_on_street(played_backward(track)), 100, "uncovered 13-13")
}

test "only one sample is set aside at each end, and one from a cell tower doesn't count" {
  var samples = straight_ride(15)
  samples[0] = sample(0, 100.0, 700.0)
  samples[1] = sample(15, 100.0, 300.0)
  expect_report(measure(grid(), samples), 2200, "uncovered 0-15")
  samples[0].accuracy = 200
  expect_report(measure(grid(), samples), 1760, "uncovered 0-30")
}

test "a fast end across a gap stays, as inferred distance" {
  measured = measure_on_street([(0, 0), (40, 800), (70, 860), (100, 920)])
  expect_report(measured, 920, "gap 0-40")
}

test "setting one end aside doesn't bring back the other" {
  track = [(0, 0)] + List.filled_by(8, i => (6 * i, 90 + 6 * i)) + [(48, 222)]
  expect_report(measure_on_street(track), 42, "uncovered 0-0, uncovered 42-48")
}

test "a last sample that's far off doesn't take the wait before it along" {
  riding = List.filled_by(20, i => (3 * i, 42 * i))

  // A position that doesn't wander at all may have frozen, so its time is uncovered.
  (wander, weak) = each((2, "uncovered 99-100"), (0, "uncovered 60-100"))
  waiting = List.filled_by(14, i => (60 + 3 * i, 840 + wander * (i % 2)))
  expect_report(measure_on_street(riding + waiting + [(100, 1377)]), 840, weak)
}

test "a gap soon after a fast start doesn't make the start seem wrong, or hide a wrong one" {
  rest = [(10, 200), (20, 400), (1000, 600), (1010, 800), (1020, 1000)]
  expect_report(measure_on_street([(0, 0)] + rest), 1000, "gap 20-1000")
  expect_report(measure_on_street([(5, -20)] + rest), 800, "uncovered 5-10, gap 20-1000")
}

test "a wrong first sample doesn't displace a long wait that the path would miss" {
  waiting = List.filled_by(11, i => sample(10 + 10 * i, 0.0, 0.0))
  samples = [sample(0, 300.0, 100.0)] + waiting + ride(straight, 10, 120, speed: 8)
  expect_report(measure(grid(), samples), 2000, "uncovered 0-10")
}
