// Finds the cheapest ways to ride from any of several starts to the area around a fix, by A*.
import ./earth { Point }
import ./roads { Segment, SegmentId }
import ./trail { StepId, Trail }

// Costs are in meters. Without these, drifting samples would make the path weave between alleys,
// and a stray one would pull it into a side street and straight back out.
const turn_cost = 20.0
const u_turn_cost = 200.0

// A search gives up on routes that are this many meters longer than its first arrival's.
const max_detour = 5000.0

pub data Start { step: StepId, cost: F64 }
pub data Goal { center: Point, radius: F64, max_meters: F64 }

pub data Arrival {
  step: StepId,
  start: Size,  // the position of the start that it came from
  cost: F64,    // which includes that start's
}

// A segment that has been reached. It only joins the trail if that was the cheapest way there.
data Lead {
  estimate: F64,  // the least that it can cost to reach the goal this way
  cost: F64,
  meters: Int,
  start: Size,
  segment: SegmentId,
  after: StepId,
  exit: u32?,  // or none for a start, which is in the trail already
}

fn is_before(a: Lead, b: Lead) -> Bool { a.estimate < b.estimate }

pub type Search {
  goal: Goal,
  turns_freely: Bool,
  unreached: Set<SegmentId>,
  unreached_on_mainland: Int,
  leads: Heap<Lead> = Heap(),
  settled: Set<SegmentId> = Set(),
}

// The targets are segments that end inside the goal. With `turns_freely`, steering costs nothing
// at a start.
pub fn Search.new(
  trail: Trail,
  starts: [Start],
  goal: Goal,
  targets: [SegmentId],
  turns_freely: Bool = false,
) -> Search {
  unreached = Set.of(targets)
  unreached_on_mainland = unreached.count(target => trail.roads.is_on_mainland(target))
  var search = Search { goal, turns_freely, unreached, unreached_on_mainland }
  for start, Start { step, cost } in starts {
    segment = trail.segment(step)
    lead = Lead { estimate: cost, cost, meters: 0, start, segment, after: step, exit: none }
    search.offer(trail, lead)
  }

  search
}

fn Search.offer(edit self, trail: Trail, lead: Lead) {
  remaining = max(@goal_distance(trail, lead.segment) - @goal.radius, 0.0)
  if F64(lead.meters) + remaining > @goal.max_meters { return }
  @leads.push(Lead { ..lead, estimate: lead.cost + remaining }, is_before)
}

fn Search.goal_distance(self, trail: Trail, segment: SegmentId) -> F64 {
  trail.roads.end_point(segment).distance_to(@goal.center)
}

// Returns the next cheapest arrival at a target, if it costs no more than `max_cost`. Each target
// is returned once.
pub fn Search.next(edit self, edit trail: Trail, max_cost: F64) -> Arrival? {
  while not @unreached.is_empty()
      and @leads.pop(is_before) is some(lead)
      and lead.estimate <= max_cost {
    if not @settled.add(lead.segment) { continue }

    // There's no way off the mainland, and it would take a search of the whole city to learn that.
    is_on_mainland = trail.roads.is_on_mainland(lead.segment)
    if is_on_mainland and @unreached_on_mainland == 0 { continue }

    step = if lead.exit is some(exit) { trail.extend(lead.after, exit) } else { lead.after }
    @offer_exits(trail, step, lead)
    if @unreached.swap_remove(lead.segment) {
      if is_on_mainland { @unreached_on_mainland -= 1 }
      @goal.max_meters = min(@goal.max_meters, F64(lead.meters) + max_detour)
      return Arrival { step, start: lead.start, cost: lead.cost }
    }
  }

  none
}

fn Search.offer_exits(edit self, trail: Trail, step: StepId, lead: Lead) {
  for exit, segment in trail.exits(step) {
    if @settled.has(segment) { continue }
    next = trail.roads.segments[segment]
    var cost = lead.cost + F64(next.meters)
    if not (@turns_freely and lead.exit is none) {
      cost += steering_cost(trail.roads.points, trail.roads.segments[lead.segment], next)
    }

    meters = lead.meters + next.meters
    @offer(trail, Lead { ..lead, cost, meters, segment, after: step, exit: u32(exit) })
  }
}

fn steering_cost(points: [Point], previous: Segment, next: Segment) -> F64 {
  if next.to == previous.from { return u_turn_cost }

  // Cutting a corner of over 45 degrees or so would save this much.
  (from, via, to) = (points[previous.from], points[next.from], points[next.to])
  if earth.detour(from, via, to) > 0.085 * from.distance_to(to) { turn_cost } else { 0.0 }
}
