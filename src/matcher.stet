// Finds the most plausible path through a trip's fixes, by Viterbi's algorithm.
//
// A path pays for how far it passes from each fix, for every meter by which it's longer than the
// straight lines between them, and for each fix that it sets aside. Those costs are negative log
// likelihoods. Since a detour has to earn its length, noise seldom makes a path longer.
import ./courses { Course }
import ./fixes { Fix, max_silence, radius, skip_cost, spread, steadied }
import ./roads { NodeId, Roads, Segment, SegmentId, max_segment_meters }
import ./search { Goal, Search, Start }
import ./trail { StepId, Trail, is_connected }

const shun_cost = 0.5     // A rival within this of each fix is a real possibility.
const beam = 15.0         // A layer that scores this much worse than the latest is dropped.
const max_layers = 4      // how many earlier fixes a path may come from, besides a fallback
const top_speed = 33.0    // in meters per second, so about 120 km/h
const usual_speed = 17.0  // Going faster than this counts as a detour.

// A fix that's drifting may be 20 m to the side of its way, and a meter more by rounding. The
// allowance fades over the next few, so that a little noise on top of the drift costs little.
const max_drift = 21.0
const drift_fade = 7.0

// The path was at a fix when it reached `node`, after `depth` segments, and `miss` meters away.
pub data Anchor { fix: Size, node: NodeId, depth: Size, miss: F64 }

// A misplaced anchor would move meters between a gap and the observed leg beside it. The search
// isn't proved to place them, so every match is checked.
pub data Match { path: List<Segment>, anchors: List<Anchor>, courses: List<Course> }
  where are_along(path, anchors)

// The anchors are in order from one end of the path to the other, each at its own node.
fn are_along(path: [Segment], anchors: [Anchor]) -> Bool {
  anchors.size >= 2
    and anchors[0].depth == 0
    and anchors[anchors.size - 1].depth == path.size
    and (every at in 1..anchors.size {
      anchors[at - 1].fix < anchors[at].fix and anchors[at - 1].depth <= anchors[at].depth
    })
    and anchors.all(anchor => {
      (path.get(anchor.depth - 1)?.to else anchor.node) == anchor.node
        and (path.get(anchor.depth)?.from else anchor.node) == anchor.node
    })
}

pub fn Match.has_fix(self, fix: Size) -> Bool { @anchors.any(anchor => anchor.fix == fix) }

// One place where the rider may have been at a fix, and the cheapest way to have got there.
data Guess { fix: Size, step: StepId, cost: F64, previous: Size? }

// The guesses for one fix, as positions in `Lattice.guesses`. The first is the cheapest.
data Layer {
  fix: Size,
  first: Size,
  end: Size,
  score: F64,         // what its best path would cost if it set aside all the later fixes
  onward_score: F64,  // the same for its best path that has a way out to the rest of the map
}

type Lattice {
  trail: Trail,
  fixes: [Fix],
  courses: [Course],  // for each fix
  shunned: read Set<NodeId>,
  drifting: read Set<Size>,
  guesses: List<Guess> = [],
  layers: List<Layer> = [],  // those that a path may go on from, with the best score first
}

// Returns none unless at least two fixes lie on one path.
pub fn best_match(roads: Roads, fixes: [Fix]) -> Match? {
  claim if result is some(found) {
    is_connected(found.path) and every segment in found.path { roads.segments.has(segment) }
  }

  match_along(roads, fixes, courses.of(roads, fixes))
}

// It costs a little extra to match a fix to one of the `shunned` nodes, and nothing to match one of
// the `drifting` fixes to a way that's close beside it.
pub fn match_along(
  roads: Roads,
  fixes: [Fix],
  courses: [Course],
  shunned: Set<NodeId> = Set(),
  drifting: Set<Size> = Set(),
) -> Match? {
  claim if result is some(found) {
    is_connected(found.path) and every segment in found.path { roads.segments.has(segment) }
  }

  var lattice = Lattice { trail: Trail.new(roads), fixes, courses, shunned, drifting }
  for fix in 0..fixes.size { lattice.advance(fix) }
  best = try lattice.layers.first()
  anchors = lattice.anchors_to(best.first)
  if anchors.size < 2 { return none }
  Match { path: lattice.trail.path_to(lattice.guesses[best.first].step), anchors, courses }
}

// Returns the fixes that fit some other way nearly as well. It matches the trip again with a small
// handicap on the path that was found, so only a way that the rider could have reached is a rival.
pub fn contested_fixes(roads: Roads, fixes: [Fix], found: Match) -> Set<Size> {
  var nodes = Set.of(found.anchors.map(anchor => anchor.node))
  for segment in found.path { nodes.add(segment.to) }

  // A gap is slow to search across, and says little about the way after it, so each part between
  // gaps is matched by itself.
  var contested = Set<Size>(), start = 0
  for end in 1..=fixes.size {
    if end < fixes.size and fixes[end].from - fixes[end - 1].until <= max_silence { continue }
    if match_along(roads, fixes[start..end], found.courses[start..end], nodes) is some(rival) {
      for anchor in rival.anchors {
        if not nodes.has(anchor.node) { contested.add(start + anchor.fix) }
      }
    }

    start = end
  }

  contested
}

fn Lattice.miss(self, fix: Size, segment: SegmentId) -> F64 {
  @trail.roads.end_point(segment).distance_to(@fixes[fix].point)
}

fn Lattice.miss_cost(self, fix: Size, segment: SegmentId) -> F64 {
  handicap = if @shunned.has(@trail.roads.segments[segment].to) { shun_cost } else { 0.0 }
  may_drift = @drifting.has(fix) and @fixes[fix].role.may_drift
  miss = if may_drift { @miss_despite_drift(fix, segment) } else { @miss(fix, segment) }
  (miss / spread(@fixes[fix])).powi(2) / 2.0 + handicap
}

// This is exactly 0 all along a way that's close enough, wherever its nodes happen to be. Any less
// of an allowance would still add up, beside a lane that's long enough.
fn Lattice.miss_despite_drift(self, fix: Size, segment: SegmentId) -> F64 {
  roads = @trail.roads
  (node, point) = (roads.end_point(segment), @fixes[fix].point)

  // At a corner, the fix may be to the side of either arm.
  var least = @miss(fix, segment)
  for arm in [segment] + roads.exits[roads.segments[segment].to] {
    heading = roads.direction(arm) else continue
    (along, aside) = (heading.meters_along(node, point), heading.meters_aside(node, point))
    along_squared = max(along.powi(2) - (max_segment_meters / 2.0).powi(2), 0.0)
    aside_squared = aside.powi(2) * ((aside - max_drift) / drift_fade).clamp(0.0, 1.0)
    least = min(least, (along_squared + aside_squared).sqrt())
  }

  least
}

fn Lattice.is_nearest_on_its_way(self, fix: Size, segment: SegmentId) -> Bool {
  roads = @trail.roads
  roads.exits[roads.segments[segment].to].all(exit => @miss(fix, segment) <= @miss(fix, exit))
}

// The cheapest guess so far for each segment near a fix. None is dropped for being dearer than a
// guess at another segment, since that one's way may turn out to lead nowhere.
type Round { fix: Size, guesses: Map<SegmentId, Guess> = Map() }

fn Lattice.advance(edit self, fix: Size) {
  var nearby = @trail.roads.ending_near(@fixes[fix].point, radius(@fixes[fix]))
  nearby.retain(segment => @courses[fix].allows(@trail.roads, segment))
  if @fixes[fix].role.needs_nearest_node {
    nearby.retain(segment => @is_nearest_on_its_way(fix, segment))
  }

  if nearby.is_empty() { return }

  // A path may begin here, by setting aside all the fixes before this one.
  var round = Round { fix }
  for segment in nearby {
    cost = skip_cost * F64(fix) + @miss_cost(fix, segment)
    round.guesses[segment] = Guess { fix, step: @trail.begin(segment), cost, previous: none }
  }

  for layer in copy @layers { @continue_from(layer, edit round) }
  @add_layer(round)
}

// Extends a layer's paths to the round's fix, setting aside any fixes in between.
fn Lattice.continue_from(edit self, layer: Layer, edit round: Round) {
  (from, to) = (@fixes[layer.fix], @fixes[round.fix])
  seconds = F64(to.from - from.until)

  // The longer the rider was out of sight, the less a detour should surprise us.
  meters_per_cost = 35.0 + 2.0 * seconds
  progress = steadied(@fixes, layer.fix).distance_to(steadied(@fixes, round.fix))
  expected_meters = min(progress, usual_speed * seconds + radius(to))
  fixed_cost = skip_cost * F64(round.fix - layer.fix - 1) - expected_meters / meters_per_cost

  starts = @guesses[layer.first..layer.end].map(guess => Start {
    step: guess.step,
    cost: (guess.cost + fixed_cost) * meters_per_cost,
  })

  goal = Goal {
    center: to.point,
    radius: radius(to),
    max_meters: top_speed * seconds + radius(from) + radius(to),
  }

  // An arrival that costs more than this can't improve any guess.
  useful = round.guesses.map((segment, guess) => guess.cost - @miss_cost(round.fix, segment)).max()
    else panic("a round has a guess")
  var search = Search.new(@trail, starts, goal, round.guesses.keys(), from.role.turns_freely)
  while search.next(edit @trail, useful * meters_per_cost) is some(arrival) {
    segment = @trail.segment(arrival.step)
    cost = arrival.cost / meters_per_cost + @miss_cost(round.fix, segment)
    edit guess = round.guesses.get(segment) else panic("a search arrives only at its targets")
    if cost < guess.cost {
      previous = layer.first + arrival.start
      guess = Guess { fix: round.fix, step: arrival.step, cost, previous }
    }
  }
}

fn Lattice.add_layer(edit self, round: Round) {
  guesses = round.guesses.values().sorted_by(guess => guess.cost)
  onward = guesses.first_where(guess => @trail.roads.has_way_out(@trail.segment(guess.step)))
  rest_cost = skip_cost * F64(@fixes.size - 1 - round.fix)
  latest = Layer {
    fix: round.fix,
    first: @guesses.size,
    end: @guesses.size + guesses.size,
    score: guesses[0].cost + rest_cost,
    onward_score: (onward?.cost else F64.infinity()) + rest_cost,
  }

  @guesses.extend(guesses)

  // The best paths may all be on streets with no way out, so the best that has one always stays.
  fallback = @layers
    .filter(layer => layer.onward_score < latest.onward_score)
    .min_by(layer => layer.onward_score)

  // The new layer stays whatever its score, since it may have just paid for a real detour.
  @layers.retain(layer => layer.score <= latest.score + beam)
  @layers.truncate(max_layers - 1)
  @layers.push(latest)
  if fallback is some(layer) { @layers.push_unique(layer) }
  @layers.sort_by(layer => layer.score)
}

fn Lattice.anchors_to(self, last: Size) -> List<Anchor> {
  var anchors = List<Anchor>(), next: Size? = last
  while next is some(at) {
    Guess { fix, step, previous, .. } = @guesses[at]
    segment = @trail.segment(step)
    node = @trail.roads.segments[segment].to
    anchors.push(Anchor { fix, node, depth: @trail.depth(step), miss: @miss(fix, segment) })
    next = previous
  }

  anchors.reversed()
}
