// Decides whether a move is too far and too fast to have been ridden.
//
// Three rules ask that, with the same 75 m and 50 km/h. These are the differences that are meant:
// - A wrong end (ends.stet) is judged by the path to it, against the minute beside it.
// - A jump (jumps.stet) is judged by the path through it, against the minute on each side. Only
//   the meters that it adds count as too far, since the rider had to get past it anyway.
// - A frozen position (repeats.stet) is found before there's a path. So it's judged by the straight
//   line from it, against each of the next three moves.

const max_speed = 50.0 / 3.6  // in meters per second
pub const max_meters = 75.0

// Any more samples in a row than this aren't a jump.
pub const max_jump_samples = 3

// What a move may show to be wrong, and how many times the usual speed it takes to show that.
pub table Suspect | max_speed_ratio: F64 {
  end             | 2.0
  jump            | 1.5
  frozen          | 1.5
}

pub data Move { meters: F64, seconds: Int }

pub fn is_too_far(meters: F64) -> Bool { meters > max_meters }

// Whether a move needs over 50 km/h, and is out of keeping with each of the `usual` ones around it.
pub fn Suspect.is_too_fast(self, move: Move, usual: [Move]) -> Bool {
  require every each in usual { each.seconds > 0 }

  var limit = max_speed
  for each in usual {
    limit = max(limit, @max_speed_ratio * each.meters / F64(each.seconds))
  }

  move.meters > limit * F64(move.seconds)
}
