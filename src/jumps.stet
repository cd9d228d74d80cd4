// Finds one to three samples in a row that jumped away from the ride, as a reflection off a
// building makes them do. The matcher believes them, since it lets a detour go at any speed that's
// possible.
import ./courses { Course }
import ./ends
import ./fixes { Fix, radius }
import ./matcher { Match }
import ./pace { Mark, Place, backward, opening_speed }
import ./roads { NodeId, Roads, SegmentId, max_segment_meters }
import ./search { Goal, Search, Start }
import ./trail { Trail }

pub const max_samples = 3
const max_added = 75.0
const max_speed = 50.0 / 3.6  // in meters per second
const max_speed_ratio = 1.5

// The samples between two fixes, which made the path `added` meters longer.
data Jump { before: Size, after: Size, added: F64 }

// A jump qualifies along with a good sample beside it too, but that sample adds nothing more.
fn Jump.only_widens(self, inner: Jump) -> Bool {
  @before <= inner.before and inner.after <= @after and @added <= inner.added + max_segment_meters
}

// The matcher may have left out an end of the trip in order to follow a jump. A straight line then
// stands in for the path between that end and the `nearest` place.
fn left_out_end(roads: Roads, fixes: [Fix], end: Size, nearest: Place) -> List<Place> {
  if nearest.fix == end { return [] }
  fix = fixes[end]
  segment = roads.ending_near(fix.point, radius(fix))
      .min_by(id => roads.end_point(id).distance_to(fix.point))
    else return []
  line = roads.end_point(segment).distance_to(roads.points[nearest.node])
  meters = if end < nearest.fix { nearest.meters - line } else { nearest.meters + line }
  mark = Mark { second: fix.from, meters }
  [Place { fix: end, node: roads.segments[segment].to, meters, first: mark, last: mark }]
}

// A trip's places in both orders, and whether the rule for ends finds its first or last fix wrong.
data Ride { places: List<Place>, reversed: List<Place>, is_first_wrong: Bool, is_last_wrong: Bool }

fn Ride.new(roads: Roads, fixes: [Fix], found: Match) -> Ride {
  on_path = pace.places_of(roads, fixes, found)
  places = left_out_end(roads, fixes, 0, on_path[0])
    + on_path
    + left_out_end(roads, fixes, fixes.size - 1, on_path[on_path.size - 1])
  (is_first_wrong, is_last_wrong) = ends.are_wrong(roads, fixes, found)
  Ride { reversed: backward(places), places, is_first_wrong, is_last_wrong }
}

fn Ride.needs_over(self, speed: F64, from: Size, to: Size) -> Bool {
  (start, end) = (@places[from].last, @places[to].first)
  end.meters - start.meters > speed * F64(end.second - start.second)
}

// Whether the path between two places is too fast, both in itself and for the minutes around it.
fn Ride.is_too_fast(self, before: Size, after: Size) -> Bool {
  if not @needs_over(max_speed, before, after) { return false }
  last = @places.size - 1
  minutes = [opening_speed(@reversed[last - before..]), opening_speed(@places[after..])]
  var limit = max_speed
  for speed in minutes.filter_map(each => each) { limit = max(limit, max_speed_ratio * speed) }

  // A wrong end makes the good samples beside it look like a jump, but it leaps only once.
  if @is_first_wrong and before == 0 and not @needs_over(limit, after - 1, after) { return false }
  if @is_last_wrong and after == last and not @needs_over(limit, before, before + 1) {
    return false
  }

  @needs_over(limit, before, after)
}

fn arrivals_at(roads: Roads, node: NodeId) -> List<SegmentId> {
  roads.ending_near(roads.points[node], 0.0).filter(id => roads.segments[id].to == node)
}

// Returns how much longer the path between two places is than the cheapest route, if that's too
// much.
fn excess_between(roads: Roads, start: Place, end: Place) -> F64? {
  meters = end.meters - start.meters
  var trail = Trail.new(roads), starts = List<Start>()
  for id in arrivals_at(roads, start.node) {
    starts.push(Start { step: trail.begin(id), cost: 0.0 })
  }

  goal = Goal { center: roads.points[end.node], radius: 0.0, max_meters: meters - max_added }
  var search = Search.new(trail, starts, goal, arrivals_at(roads, end.node))
  arrival = try search.next(edit trail, F64.infinity())
  added = meters - trail.path_to(arrival.step).sum(segment => F64(segment.meters))
  if added > max_added { added } else { none }
}

fn jumps_of(roads: Roads, fixes: [Fix], found: Match) -> List<Jump> {
  ride = Ride.new(roads, fixes, found)
  var jumps = List<Jump>()
  for size in 1..=max_samples {
    for after in size + 1..ride.places.size {
      before = after - size - 1
      samples = ride.places[before + 1..after].sum(place => fixes[place.fix].samples)
      if samples > max_samples or not ride.is_too_fast(before, after) { continue }
      (start, end) = (ride.places[before], ride.places[after])
      added = excess_between(roads, start, end) else continue
      jump = Jump { before: start.fix, after: end.fix, added }
      if not jumps.any(inner => jump.only_widens(inner)) { jumps.push(jump) }
    }
  }

  jumps
}

// Returns the match's courses, with nothing allowed for the fixes that jumped, or none if none did.
pub fn courses_without(roads: Roads, fixes: [Fix], found: Match) -> List<Course>? {
  jumps = jumps_of(roads, fixes, found)
  if jumps.is_empty() { return none }

  var allowed = copy found.courses
  for jump in jumps {
    for fix in jump.before + 1..jump.after { allowed[fix] = :lost }
  }

  allowed
}
