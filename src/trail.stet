// All the paths that are being considered for a trip, as a tree in which each step leads back to
// the one before. A path can only grow by an exit at its own end, so any of them is one unbroken
// line.
import ./roads { Roads, Segment, SegmentId }

pub type StepId = u32

// A path begins at the end of its first step's segment, so that segment isn't part of it.
data Step { segment: SegmentId, previous: StepId?, depth: u32 }

pub type Trail { pub readonly roads: read Roads, steps: List<Step> = [] }
  claim every step in @steps {
    step.segment < @roads.segments.size
      and if step.previous is some(previous) {
        previous < @steps.size
          and @steps[previous].segment < @roads.segments.size
          and @roads.segments[@steps[previous].segment].to == @roads.segments[step.segment].from
      }
  }

pub spec fn is_connected(path: [Segment]) -> Bool {
  every at in 1..path.size { path[at - 1].to == path[at].from }
}

pub fn Trail.new(roads: Roads) -> Trail { Trail { roads } }

// Begins a path at the end of a segment.
pub fn Trail.begin(edit self, segment: SegmentId) -> StepId {
  require segment < @roads.segments.size

  @steps.push(Step { segment, previous: none, depth: 0 })
  u32(@steps.size - 1)
}

// Returns the segment that a path has arrived by.
pub fn Trail.segment(self, step: StepId) -> SegmentId { @steps[step].segment }

// Returns the segments that a path can go on by.
pub fn Trail.exits(self, step: StepId) -> [SegmentId] {
  @roads.exits[@roads.segments[@segment(step)].to]
}

// Makes a longer path, where `exit` is a position in `exits(step)`.
pub fn Trail.extend(edit self, step: StepId, exit: Int) -> StepId {
  @steps.push(Step { segment: @exits(step)[exit], previous: step, depth: @steps[step].depth + 1 })
  u32(@steps.size - 1)
}

// Returns the number of segments in a path.
pub fn Trail.depth(self, step: StepId) -> Size { @steps[step].depth }

pub fn Trail.path_to(self, last: StepId) -> List<Segment> {
  claim is_connected(result)
  claim every segment in result { @roads.segments.has(segment) }

  var backward = List<Segment>(), step = @steps[last]
  while step.previous is some(previous) {
    invariant @steps.has(step)
    invariant every at in 1..backward.size { backward[at].to == backward[at - 1].from }
    invariant if backward.last() is some(next) { @roads.segments[step.segment].to == next.from }

    backward.push(@roads.segments[step.segment])
    step = @steps[previous]
  }

  backward.reversed()
}
