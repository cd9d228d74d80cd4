// Finds where a way beside the path fits the samples better than the path does. The matcher's own
// search for rivals misses one that's a dead end, since the return from it costs too much.
import ./fixes { Fix }
import ./matcher { Anchor, Match }
import ./roads { Roads, Segment, max_segment_meters }

const nearly_parallel = 0.87  // the cosine of 30 degrees
const min_lead = 1.0          // Positions are rounded to about a meter.
const clear_lead = 10.0       // One fix is evidence enough if it's this much nearer to another way.
const own_segments = 5        // So many on either side of an anchor count as the path's own way.

// Returns how much nearer a fix is to another way that leads the same way, if the rider could have
// got onto it, than to the path.
fn lead_of_other_way(roads: Roads, fix: Fix, path: [Segment], anchor: Anchor) -> F64 {
  own = path[max(anchor.depth - own_segments, 0)..min(anchor.depth + own_segments, path.size)]
  near = roads.ending_near(fix.point, anchor.miss + max_segment_meters)
  on_path = near.filter(id => own.has(roads.segments[id]))
  nearest = on_path.min_by(id => roads.end_point(id).distance_to(fix.point)) else return 0.0
  heading = roads.direction(nearest) else return 0.0
  miss = heading.meters_aside(roads.end_point(nearest), fix.point)
  var lead = 0.0
  for id in near {
    if on_path.has(id) or (roads.is_on_mainland(nearest) and not roads.is_on_mainland(id)) {
      continue
    }

    other = roads.direction(id) else continue
    node = roads.end_point(id)
    is_abreast = other.meters_along(node, fix.point).abs() <= max_segment_meters / 2.0
    if is_abreast and other.agreement(heading) > nearly_parallel {
      lead = max(lead, miss - other.meters_aside(node, fix.point))
    }
  }

  lead
}

// Returns the fixes at both ends of each leg that another way fits better.
pub fn better_fitted(roads: Roads, fixes: [Fix], found: Match) -> Set<Size> {
  leads =
    found.anchors.map(anchor => lead_of_other_way(roads, fixes[anchor.fix], found.path, anchor))
  var beside = Set<Size>()
  for at in 1..leads.size {
    (before, after) = (leads[at - 1], leads[at])
    if min(before, after) > min_lead or max(before, after) > clear_lead {
      beside.extend([found.anchors[at - 1].fix, found.anchors[at].fix])
    }
  }

  beside
}
