// Finds the cheapest ways to ride from any of several starts to the area around a fix, by A*.
import ./earth { Point }
import ./roads { Segment, SegmentId }
import ./trail { StepId, Trail }

// Costs are in meters. Without these, drifting samples would make the path weave between alleys,
// and a stray one would pull it into a side street and straight back out.
const turn_cost = 20.0
const u_turn_cost = 200.0

pub data Start { step: StepId, cost: F64 }
pub data Goal { center: Point, radius: F64, max_meters: F64, touches_mainland: Bool = true }

pub data Arrival {
  step: StepId,
  start: Size,  // the position of the start that it came from
  cost: F64,    // which includes that start's
}

// A segment that has been reached. It only joins the trail if that was the cheapest way there.
data Lead {
  estimate: F64,  // the least that it can cost to reach the goal this way
  cost: F64,
  meters: Int,
  start: Size,
  segment: SegmentId,
  after: StepId,
  exit: u32?,  // or none for a start, which is in the trail already
}

fn is_before(a: Lead, b: Lead) -> Bool { a.estimate < b.estimate }

pub type Search { goal: Goal, leads: Heap<Lead> = Heap(), settled: Set<SegmentId> = Set() }

pub fn Search.new(trail: Trail, starts: [Start], goal: Goal) -> Search {
  var search = Search { goal }
  for start, Start { step, cost } in starts {
    segment = trail.segment(step)

    // There's no way off the mainland, and it would take a search of the whole city to learn that.
    if not goal.touches_mainland and trail.roads.ends_on_mainland(segment) { continue }
    lead = Lead { estimate: cost, cost, meters: 0, start, segment, after: step, exit: none }
    search.offer(trail, lead)
  }

  search
}

fn Search.offer(edit self, trail: Trail, lead: Lead) {
  remaining = max(@goal_distance(trail, lead.segment) - @goal.radius, 0.0)
  if F64(lead.meters) + remaining > @goal.max_meters { return }
  @leads.push(Lead { ..lead, estimate: lead.cost + remaining }, is_before)
}

fn Search.goal_distance(self, trail: Trail, segment: SegmentId) -> F64 {
  trail.roads.end_point(segment).distance_to(@goal.center)
}

// Returns the next cheapest arrival at a segment that ends inside the goal, if it costs no more
// than `max_cost`. Each segment is returned once.
pub fn Search.next(edit self, edit trail: Trail, max_cost: F64) -> Arrival? {
  while @leads.pop(is_before) is some(lead) and lead.estimate <= max_cost {
    if not @settled.add(lead.segment) { continue }
    step = if lead.exit is some(exit) { trail.extend(lead.after, exit) } else { lead.after }
    @offer_exits(trail, step, lead)
    if @goal_distance(trail, lead.segment) <= @goal.radius {
      return Arrival { step, start: lead.start, cost: lead.cost }
    }
  }

  none
}

fn Search.offer_exits(edit self, trail: Trail, step: StepId, lead: Lead) {
  for exit, segment in trail.exits(step) {
    if @settled.has(segment) { continue }
    next = trail.roads.segments[segment]
    cost = lead.cost
      + F64(next.meters)
      + steering_cost(trail.roads.points, trail.roads.segments[lead.segment], next)
    meters = lead.meters + next.meters
    @offer(trail, Lead { ..lead, cost, meters, segment, after: step, exit: u32(exit) })
  }
}

fn steering_cost(points: [Point], previous: Segment, next: Segment) -> F64 {
  if next.to == previous.from { return u_turn_cost }

  // Cutting a corner of over 45 degrees or so would save this much.
  (from, via, to) = (points[previous.from], points[next.from], points[next.to])
  if earth.detour(from, via, to) > 0.085 * from.distance_to(to) { turn_cost } else { 0.0 }
}
