// Finds where a rider left the open ways, by riding against a one-way street or on a closed road.
//
// The fixes there are still near open ways, such as the one-way street itself and its side streets.
// A path can't follow them, but it could collect a few at a time by going around and around. So
// they may only be matched to a way that leads where the rider was going.
import ./earth { Direction, Point }
import ./fixes { Fix, radius, spread, steadied }
import ./roads { Roads, SegmentId }

const roughly_along = 0.64  // the cosine of 50 degrees
const gentle_turn = 0.5     // and of 60

// Where the rider was going at a fix. The two directions only differ at a sharp turn.
pub type Travel { arrival: Direction, departure: Direction }

fn Travel.follows(self, roads: Roads, segment: SegmentId) -> Bool {
  way = roads.direction(segment) else return false
  max(way.agreement(@arrival), way.agreement(@departure)) > roughly_along
}

fn Travel.opposes(self, roads: Roads, segment: SegmentId) -> Bool {
  way = roads.direction(segment) else return false
  min(way.agreement(@arrival), way.agreement(@departure)) < -roughly_along
}

// What a fix may be matched to.
pub type Course =
  | free           // any way near it
  | along(Travel)  // only a way that leads where the rider was going, such as the other carriageway
  | lost           // nothing

pub fn Course.allows(self, roads: Roads, segment: SegmentId) -> Bool {
  match self {
    :free => true
    :along(travel) => travel.follows(roads, segment)
    :lost => false
  }
}

// This is judged from fixes that are too far away for noise to explain, so it's unknown at the
// trip's ends.
fn travel_at(fix: Fix, earlier: [Point], later: [Point]) -> Travel? {
  reach = radius(fix)
  before = try earlier.last_where(point => point.distance_to(fix.point) > reach)
  after = try later.first_where(point => point.distance_to(fix.point) > reach)
  (arrival, departure) = (try before.direction_to(fix.point), try fix.point.direction_to(after))
  if arrival.agreement(departure) < gentle_turn { return Travel { arrival, departure } }
  overall = try before.direction_to(after)
  Travel { arrival: overall, departure: overall }
}

// A fix at which no way close by leads where the rider was going. A run of them counts if its
// weights add up to `enough_weight`.
data Misfit { travel: Travel, weight: Int }

const enough_weight = 3

table weight_of(is_straight: Bool, is_against_one_way: Bool, is_on_a_way: Bool) -> Int {
  true  | true  | _     => 3
  false | true  | _     => 2  // Between sparse samples, this could be a lap of a small block.
  true  | false | false => 2  // This could be a stray.
  true  | false | true  => 1  // This could be a jog through a side street.
  false | false | _     => 0  // Strays and waits are full of sharp turns.
}

fn misfit_at(roads: Roads, fix: Fix, earlier: [Point], later: [Point]) -> Misfit? {
  travel = try travel_at(fix, earlier, later)
  close = roads.ending_near(fix.point, 2.0 * spread(fix))
  if close.any(segment => travel.follows(roads, segment)) { return none }
  is_against_one_way = close.any(segment => travel.opposes(roads, segment))
  weight = weight_of(travel.arrival == travel.departure, is_against_one_way, not close.is_empty())
  if weight == 0 { none } else { Misfit { travel, weight } }
}

fn course_of(roads: Roads, fix: Fix, travel: Travel) -> Course {
  nearby = roads.ending_near(fix.point, radius(fix))
  if nearby.any(segment => travel.follows(roads, segment)) { :along(travel) } else { :lost }
}

// Samples that are more seconds apart than this are sparse.
const max_dense_seconds = 6

// Between sparse samples, the median that hides a stray would also hide a lap around a block.
fn track_point(fixes: [Fix], at: Size) -> Point {
  if at > 0 and fixes[at].from - fixes[at - 1].until > max_dense_seconds {
    fixes[at].point
  } else {
    steadied(fixes, at)
  }
}

// Returns a course for each fix.
pub fn of(roads: Roads, fixes: [Fix]) -> List<Course> {
  points = List.filled_by(fixes.size, at => track_point(fixes, at))
  misfits =
    List.filled_by(fixes.size, at => misfit_at(roads, fixes[at], points[..at], points[at + 1..]))
  var courses = List<Course>()
  for run in misfits.chunks_by(misfit => misfit is none) {
    counts = run.sum(misfit => misfit?.weight else 0) >= enough_weight
    for each in run {
      fix = fixes[courses.size]
      courses.push(
        if counts and each is some(misfit) { course_of(roads, fix, misfit.travel) } else { :free }
      )
    }
  }

  // A rider who is lost stays lost until the fixes follow the open ways for farther than they could
  // by chance, as they may at a crossing or during a wait.
  var lost_until: Size? = none, free_from = 0
  for at, fix in fixes {
    match courses[at] {
      :free => {
        followed = steadied(fixes, free_from).distance_to(steadied(fixes, at))
        if followed > 3.0 * radius(fix) { lost_until = none }
      }
      :along(_) => free_from = at + 1
      :lost => {
        for between in (lost_until else at)..at { courses[between] = :lost }
        lost_until = at
        free_from = at + 1
      }
    }
  }

  courses
}
