// Finds one to three samples in a row that jumped away from the ride, as a reflection off a
// building makes them do. The matcher believes them, since it lets a detour go at any speed that's
// possible.
import ./courses { Course }
import ./ends { Fate }
import ./fixes { Fix, radius }
import ./leaps { Move, Suspect, is_too_far, max_jump_samples }
import ./matcher { Match }
import ./pace { Mark, Place, backward, opening_pace }
import ./roads { NodeId, Roads, SegmentId, max_segment_meters }
import ./search { Goal, Search, Start }
import ./trail { Trail }

// The samples between two fixes, which made the path `added` meters longer.
data Jump { before: Size, after: Size, added: F64 }

// A jump qualifies along with a good sample beside it too, but that sample adds nothing more.
fn Jump.only_widens(self, inner: Jump) -> Bool {
  @before <= inner.before and inner.after <= @after and @added <= inner.added + max_segment_meters
}

// A sample that may be the one before a jump, or the one after. `usual` is the pace of the minute
// beyond it. It's in doubt if the path skips it, or if it's a wrong end.
data Neighbor { place: Place, usual: Move, is_in_doubt: Bool }

// This stands in for a minute that the trip doesn't have, and so raises no limit.
const standstill: Move = Move { meters: 0.0, seconds: 1 }

fn could_ride(one: Fix, other: Fix, usual: Move) -> Bool {
  seconds = max(other.from - one.until, one.from - other.until)
  line = Move { meters: one.point.distance_to(other.point), seconds }
  not Suspect.jump.is_too_fast(line, [usual])
}

// Which way to look from a place, with the step from one fix to the next.
table Side | step: Int {
  before   | -1
  after    | 1
}

// The matcher may have skipped good samples in order to follow a jump. So this returns the next few
// fixes from a place, as far as the next on the path, with a straight line to any that are skipped.
fn neighbors_of(
  roads: Roads,
  fixes: [Fix],
  from: Place,
  side: Side,
  next: Neighbor?,
) -> List<Neighbor> {
  var neighbors = List<Neighbor>()
  for count in 1..=max_jump_samples {
    at = from.fix + side.step * count
    if next?.place.fix == at { break }
    fix = fixes.get(at) else break
    nearest = roads.ending_near(fix.point, radius(fix))
        .min_by(id => roads.end_point(id).distance_to(fix.point))
      else continue
    if next is some(beyond) and not could_ride(fixes[beyond.place.fix], fix, beyond.usual) {
      continue
    }

    line = roads.points[from.node].distance_to(roads.end_point(nearest))
    meters = from.meters + F64(side.step) * line
    (first, last) = (Mark { second: fix.from, meters }, Mark { second: fix.until, meters })
    place = Place { fix: at, node: roads.segments[nearest].to, meters, first, last }
    neighbors.push(Neighbor { place, usual: next?.usual else standstill, is_in_doubt: true })
  }

  if next is some(on_path) { neighbors.push(on_path) }
  neighbors
}

fn is_too_fast(before: Neighbor, run: [Place], after: Neighbor) -> Bool {
  usual = [before.usual, after.usual]
  (first, last) = (run[0], run[run.size - 1])

  // A wrong neighbor makes good samples look like a jump, but then the path leaps only once.
  Suspect.jump.is_too_fast(before.place.move_to(after.place), usual)
    and (not before.is_in_doubt or Suspect.jump.is_too_fast(last.move_to(after.place), usual))
    and (not after.is_in_doubt or Suspect.jump.is_too_fast(before.place.move_to(first), usual))
}

fn arrivals_at(roads: Roads, node: NodeId) -> List<SegmentId> {
  roads.ending_near(roads.points[node], 0.0).filter(id => roads.segments[id].to == node)
}

// Returns how much longer the path between two places is than the cheapest route, if that's too
// much.
fn excess_between(roads: Roads, start: Place, end: Place) -> F64? {
  meters = end.meters - start.meters
  var trail = Trail.new(roads), starts = List<Start>()
  for id in arrivals_at(roads, start.node) {
    starts.push(Start { step: trail.begin(id), cost: 0.0 })
  }

  goal = Goal { center: roads.points[end.node], radius: 0.0, max_meters: meters - leaps.max_meters }
  var search = Search.new(trail, starts, goal, arrivals_at(roads, end.node))
  arrival = try search.next(edit trail, F64.infinity())
  added = meters - trail.path_to(arrival.step).sum(segment => F64(segment.meters))
  if is_too_far(added) { added } else { none }
}

// Returns the neighbors on one side of each place. `end_fate` is that of the trip's end there.
fn all_neighbors(
  roads: Roads,
  fixes: [Fix],
  places: [Place],
  side: Side,
  end_fate: Fate,
) -> List<List<Neighbor>> {
  (outward, end) = match side {
    :before => (backward(places), 0)
    :after => (copy places, fixes.size - 1)
  }

  List.filled_by(places.size, at => {
    beyond = outward.last_items(if side is :before { at } else { places.size - 1 - at })
    next = places.get(at + side.step).map(place => Neighbor {
      place,
      usual: opening_pace(beyond) else standstill,
      is_in_doubt: end_fate is :wrong and place.fix == end,
    })

    neighbors_of(roads, fixes, places[at], side, next)
  })
}

// Returns each range of places that has few enough samples to be a jump, the shortest first.
fn short_runs(fixes: [Fix], places: [Place]) -> List<(Size, Size)> {
  var runs = List<(Size, Size)>()
  for size in 1..=max_jump_samples {
    for end in size..=places.size {
      samples = places[end - size..end].sum(place => fixes[place.fix].samples)
      if samples <= max_jump_samples { runs.push((end - size, end)) }
    }
  }

  runs
}

fn jump_between(roads: Roads, before: Neighbor, run: [Place], after: Neighbor) -> Jump? {
  if not is_too_fast(before, run, after) { return none }
  added = try excess_between(roads, before.place, after.place)
  Jump { before: before.place.fix, after: after.place.fix, added }
}

// Returns a jump for each pair of a run's neighbors that shows it to be one.
fn jumps_over(roads: Roads, befores: [Neighbor], run: [Place], afters: [Neighbor]) -> List<Jump> {
  befores.flat_map(before => afters.filter_map(after => jump_between(roads, before, run, after)))
}

fn jumps_of(roads: Roads, fixes: [Fix], found: Match) -> List<Jump> {
  places = pace.places_of(roads, fixes, found)
  trip_ends = ends.of(roads, fixes, found)
  befores = all_neighbors(roads, fixes, places, :before, trip_ends.first)
  afters = all_neighbors(roads, fixes, places, :after, trip_ends.last)

  // The shortest come first, so a jump is known before any that only widens it.
  var jumps = List<Jump>()
  for (start, end) in short_runs(fixes, places) {
    for jump in jumps_over(roads, befores[start], places[start..end], afters[end - 1]) {
      if not jumps.any(inner => jump.only_widens(inner)) { jumps.push(jump) }
    }
  }

  jumps
}

// Returns the match's courses, with nothing allowed for the fixes that jumped, or none if none did.
pub fn courses_without(roads: Roads, fixes: [Fix], found: Match) -> List<Course>? {
  jumps = jumps_of(roads, fixes, found)
  if jumps.is_empty() { return none }

  var allowed = copy found.courses
  for jump in jumps {
    for fix in jump.before + 1..jump.after { allowed[fix] = :lost }
  }

  allowed
}
