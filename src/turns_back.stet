// Finds the samples at which the rider plainly turned back, and says how such a tip is treated.
//
// The matcher distrusts a U-turn, since drift could otherwise buy one, and averaging blunts its
// tip. But drift seldom leads steadily to a place, and then back along the same line.
import ./earth { Point }
import ./fixes { Fix, max_silence }

// This near the tip, the rider may stop and the samples may wander, so they don't count.
const tip_radius = 10.0

// This is all that sets a tip apart from any other fix. The code that condenses and matches fixes
// reads a column, and never asks whether a fix is a tip.
// - `is_smoothed`: It may be dropped as a spike, join the run before it, be averaged with the
//   samples after it, or give way to the median of its neighbors. Each would blunt a tip.
// - `stop_radius`: Its run takes in just the samples this near, in place of the usual spacing. A
//   stop at a tip has to belong to it, since the U-turn is only free as the path leaves that fix.
// - `may_drift`: It may be matched for free to a way beside it, when dead ends are being avoided.
// - `needs_nearest_node`: It's only matched to the nearest node of each way. A path would rather
//   turn at an earlier one, since each meter to a tip costs it two.
// - `turns_freely`: The path pays nothing to turn or make a U-turn as it leaves.
pub table Role | is_smoothed: Bool | stop_radius: F64? | may_drift: Bool | needs_nearest_node: Bool
    | turns_freely: Bool {
  ordinary | true  | none       | true  | false | false
  tip      | false | tip_radius | false | true  | true
}

// On each side of a tip, so many `samples` have to lead away for `meters`, and the two sides have
// to keep together for the first `shared` of those. `min_speed` is in meters per second. A plain
// turn takes more samples than a jump has, and a faint one only helps to find a swing.
table Evidence | is_plain: Bool | samples: Int | meters: F64 | shared: F64 | worst_accuracy: F64
    | min_speed: F64 {
  brisk | true  | 4 | 45.0 | 30.0 | 10.0 | 1.8
  long  | true  | 4 | 80.0 | 45.0 | 25.0 | 0.0
  faint | false | 1 | 20.0 | 15.0 | 25.0 | 0.0
}

// Three tips in a row that are this near each other are the drift of a wait.
const max_swing = 100.0

// Returns the samples' places from the tip outward, if they lead steadily away from it. `step`
// is -1 for those before it, and 1 for those after.
fn side_of(readings: [Fix], tip: Size, step: Int, evidence: Evidence) -> List<Point>? {
  var side: List<Point> = [readings[tip].point], at = tip, last_near = tip, meters = 0.0
  while meters < evidence.meters or (at - last_near).abs() < evidence.samples {
    (here, next) = (readings[at], try readings.get(at + step))
    if (next.from - here.from).abs() > max_silence { return none }
    if next.accuracy > evidence.worst_accuracy { return none }

    farther = side[0].distance_to(next.point)
    seconds = F64((here.from - readings[last_near].from).abs())
    if meters > tip_radius and farther < meters { return none }
    if meters < evidence.meters and evidence.min_speed * seconds > evidence.meters - tip_radius {
      return none
    }

    side.push(next.point)
    (at, meters) = (at + step, farther)
    if meters <= tip_radius { last_near = at }
  }

  side
}

fn longest_step(side: [Point]) -> F64 {
  var longest = 0.0
  for at in 1..side.size { longest = max(longest, side[at - 1].distance_to(side[at])) }
  longest
}

// Returns where a side is `meters` from the tip, if it goes so far.
fn place_at(side: [Point], meters: F64) -> Point? {
  at = try side.find_where(point => side[0].distance_to(point) >= meters)
  (near, far) = (side[0].distance_to(side[at - 1]), side[0].distance_to(side[at]))
  side[at - 1].toward(side[at], (meters - near) / (far - near))
}

fn is_tip(readings: [Fix], tip: Size, evidence: Evidence) -> Bool {
  before = side_of(readings, tip, -1, evidence) else return false
  after = side_of(readings, tip, 1, evidence) else return false

  // A stray leads out and back along one line too, but for just a step.
  step = if evidence.is_plain { max(longest_step(before), longest_step(after)) } else { 0.0 }
  shared = max(evidence.shared, 1.5 * step)
  there = place_at(before, shared) else return false
  back = place_at(after, shared) else return false
  there.distance_to(back) <= shared / 2.0
}

// Cuts the readings into groups that stay near their first, and returns where each begins. Trying
// one reading of each keeps a long wait cheap.
fn group_starts(readings: [Fix]) -> List<Size> {
  var starts = List<Size>()
  for at, reading in readings {
    is_near = starts.last() is some(start)
      and readings[start].point.distance_to(reading.point) <= tip_radius
    if not is_near { starts.push(at) }
  }

  starts
}

fn tips_of(readings: [Fix]) -> List<Size> {
  starts = group_starts(readings)
  var tips = List<Size>()
  for at in 1..starts.size - 1 {
    (previous, start, next) = (starts[at - 1], starts[at], starts[at + 1])
    if tips.last() is some(last) and last >= previous { continue }
    origin = readings[previous].point
    heading = origin.direction_to(readings[start].point) else panic("groups begin apart")
    farthest = readings[start..=next].find_max_by(each => heading.meters_along(origin, each.point))
      else panic("a group has a reading")
    tip = start + farthest
    if tip < next and Evidence.all.any(evidence => is_tip(readings, tip, evidence)) {
      tips.push(tip)
    }
  }

  tips
}

fn without_swings(readings: [Fix], tips: [Size]) -> List<Size> {
  var swings = Set<Size>()
  for at in 2..tips.size {
    three = tips[at - 2..=at]
    points = three.map(tip => readings[tip].point)
    if points.all(a => points.all(b => a.distance_to(b) <= max_swing)) { swings.extend(three) }
  }

  tips.filter(tip => not swings.has(tip))
}

// At a steady speed, the rider turned beyond the farthest sample by half the difference of the
// steps to it and from it. The rider may have slowed down instead, so no more than `tip_radius` is
// added.
fn turning_point(readings: [Fix], at: Size) -> Point {
  (before, tip, after) = (readings[at - 1].point, readings[at].point, readings[at + 1].point)
  (arrival, departure) = (before.distance_to(tip), tip.distance_to(after))
  has_stopped = [at - 2, at + 2].any(other => tip.distance_to(readings[other].point) <= tip_radius)
  if has_stopped or arrival == departure { return tip }
  beyond = min((arrival - departure).abs() / 2.0, tip_radius)
  tip.toward(if arrival > departure { before } else { after }, -beyond / max(arrival, departure))
}

// Returns the readings, with each that's at a tip marked and moved to where the rider turned.
pub fn marked(readings: [Fix]) -> List<Fix> {
  claim result.size == readings.size
  claim every at, each in result {
    each.from == readings[at].from and each.until == readings[at].until
  }

  var all = copy readings
  for tip in without_swings(readings, tips_of(readings)) {
    if not Evidence.all.any(each => each.is_plain and is_tip(readings, tip, each)) { continue }
    all[tip] = Fix { ..readings[tip], point: turning_point(readings, tip), role: :tip }
  }

  all
}
