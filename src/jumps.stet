// Finds one to three samples in a row that jumped away from the ride, as a reflection off a
// building makes them do. The matcher believes them, since it lets a detour go at any speed that's
// possible.
import ./courses { Course }
import ./ends
import ./fixes { Fix, radius }
import ./leaps { Move, Suspect, is_too_far, max_jump_samples }
import ./matcher { Match }
import ./pace { Mark, Place, backward, opening_pace }
import ./roads { NodeId, Roads, SegmentId, max_segment_meters }
import ./search { Goal, Search, Start }
import ./trail { Trail }

// The samples between two fixes, which made the path `added` meters longer.
data Jump { before: Size, after: Size, added: F64 }

// A jump qualifies along with a good sample beside it too, but that sample adds nothing more.
fn Jump.only_widens(self, inner: Jump) -> Bool {
  @before <= inner.before and inner.after <= @after and @added <= inner.added + max_segment_meters
}

// A sample that may be the one before a jump, or the one after. `usual` is the pace of the minute
// beyond it. It's in doubt if the path skips it, or if it's a wrong end.
data Neighbor { place: Place, usual: Move, is_in_doubt: Bool }

// This stands in for a minute that the trip doesn't have, and so raises no limit.
const standstill: Move = Move { meters: 0.0, seconds: 1 }

fn could_ride(one: Fix, other: Fix, usual: Move) -> Bool {
  seconds = max(other.from - one.until, one.from - other.until)
  not Suspect.jump.is_too_fast(Move { meters: one.point.distance_to(other.point), seconds }, [
    usual,
  ])
}

// The matcher may have skipped good samples in order to follow a jump. So this returns the next few
// fixes from a place, as far as the next on the path, with a straight line to any that are skipped.
// `step` is -1 for those before it, and 1 for those after.
fn neighbors_of(
  roads: Roads,
  fixes: [Fix],
  from: Place,
  step: Int,
  next: Neighbor?,
) -> List<Neighbor> {
  var neighbors = List<Neighbor>()
  for count in 1..=max_jump_samples {
    at = from.fix + step * count
    if next?.place.fix == at { break }
    fix = fixes.get(at) else break
    nearest = roads.ending_near(fix.point, radius(fix))
        .min_by(id => roads.end_point(id).distance_to(fix.point))
      else continue
    if next is some(beyond) and not could_ride(fixes[beyond.place.fix], fix, beyond.usual) {
      continue
    }

    meters = from.meters + F64(step) * roads.points[from.node].distance_to(roads.end_point(nearest))
    (first, last) = (Mark { second: fix.from, meters }, Mark { second: fix.until, meters })
    place = Place { fix: at, node: roads.segments[nearest].to, meters, first, last }
    neighbors.push(Neighbor { place, usual: next?.usual else standstill, is_in_doubt: true })
  }

  if next is some(on_path) { neighbors.push(on_path) }
  neighbors
}

fn is_too_fast(before: Neighbor, between: [Place], after: Neighbor) -> Bool {
  usual = [before.usual, after.usual]
  (first, last) = (between[0], between[between.size - 1])

  // A wrong neighbor makes good samples look like a jump, but then the path leaps only once.
  Suspect.jump.is_too_fast(before.place.move_to(after.place), usual)
    and (not before.is_in_doubt or Suspect.jump.is_too_fast(last.move_to(after.place), usual))
    and (not after.is_in_doubt or Suspect.jump.is_too_fast(before.place.move_to(first), usual))
}

fn arrivals_at(roads: Roads, node: NodeId) -> List<SegmentId> {
  roads.ending_near(roads.points[node], 0.0).filter(id => roads.segments[id].to == node)
}

// Returns how much longer the path between two places is than the cheapest route, if that's too
// much.
fn excess_between(roads: Roads, start: Place, end: Place) -> F64? {
  meters = end.meters - start.meters
  var trail = Trail.new(roads), starts = List<Start>()
  for id in arrivals_at(roads, start.node) {
    starts.push(Start { step: trail.begin(id), cost: 0.0 })
  }

  goal = Goal { center: roads.points[end.node], radius: 0.0, max_meters: meters - leaps.max_meters }
  var search = Search.new(trail, starts, goal, arrivals_at(roads, end.node))
  arrival = try search.next(edit trail, F64.infinity())
  added = meters - trail.path_to(arrival.step).sum(segment => F64(segment.meters))
  if is_too_far(added) { added } else { none }
}

// Returns the neighbors that come before each place, and those that come after.
fn all_neighbors(
  roads: Roads,
  fixes: [Fix],
  found: Match,
  places: [Place],
) -> (List<List<Neighbor>>, List<List<Neighbor>>) {
  (reversed, last) = (backward(places), places.size - 1)
  trip_ends = ends.of(roads, fixes, found)
  befores = List.filled_by(places.size, at => {
    previous = places.get(at - 1).map(place => Neighbor {
      place,
      usual: opening_pace(reversed[last - at + 1..]) else standstill,
      is_in_doubt: trip_ends.first is :wrong and place.fix == 0,
    })

    neighbors_of(roads, fixes, places[at], -1, previous)
  })

  afters = List.filled_by(places.size, at => {
    next = places.get(at + 1).map(place => Neighbor {
      place,
      usual: opening_pace(places[at + 1..]) else standstill,
      is_in_doubt: trip_ends.last is :wrong and place.fix == fixes.size - 1,
    })

    neighbors_of(roads, fixes, places[at], 1, next)
  })

  (befores, afters)
}

fn jumps_of(roads: Roads, fixes: [Fix], found: Match) -> List<Jump> {
  places = pace.places_of(roads, fixes, found)
  (befores, afters) = all_neighbors(roads, fixes, found, places)
  var jumps = List<Jump>()
  for size in 1..=max_jump_samples {
    for end in size..=places.size {
      between = places[end - size..end]
      if between.sum(place => fixes[place.fix].samples) > max_jump_samples { continue }
      for before in befores[end - size] {
        for after in afters[end - 1] {
          if not is_too_fast(before, between, after) { continue }
          added = excess_between(roads, before.place, after.place) else continue
          jump = Jump { before: before.place.fix, after: after.place.fix, added }
          if not jumps.any(inner => jump.only_widens(inner)) { jumps.push(jump) }
        }
      }
    }
  }

  jumps
}

// Returns the match's courses, with nothing allowed for the fixes that jumped, or none if none did.
pub fn courses_without(roads: Roads, fixes: [Fix], found: Match) -> List<Course>? {
  jumps = jumps_of(roads, fixes, found)
  if jumps.is_empty() { return none }

  var allowed = copy found.courses
  for jump in jumps {
    for fix in jump.before + 1..jump.after { allowed[fix] = :lost }
  }

  allowed
}
