// What it means for a segment to lie along a way, for the claims on the road network. A way's shape
// is the points of its nodes, in the order that the map lists them.
import ./earth { Point }

// The line from a shape's node `at - 1` to its node `at` is cut into `count` equal pieces, and this
// is one of them, counting from 1.
pub data Piece { at: Int, number: Int, count: Int }

// The piece runs forward from `start` to `end`. Its length is the difference of their distances
// from the way's start, each to the nearest meter, so rounding can't add up along a way.
pub spec fn Piece.is_from(self, shape: [Point], start: Point, end: Point, meters: Int) -> Bool {
  1 <= @at < shape.size
    and 1 <= @number <= @count
    and identical(start, point_after(shape, @at, @number - 1, @count))
    and identical(end, point_after(shape, @at, @number, @count))
    and meters
      == meters_after(shape, @at, @number, @count) - meters_after(shape, @at, @number - 1, @count)
}

pub spec fn has_piece(shape: [Point], start: Point, end: Point, meters: Int) -> Bool {
  opaque
  any piece: Piece { piece.is_from(shape, start, end, meters) }
}

// Where a line's first `done` pieces end.
pub spec fn point_after(shape: [Point], at: Int, done: Int, count: Int) -> Point {
  require 1 <= at < shape.size

  if done == 0 { return shape[at - 1] }
  if done == count { return shape[at] }
  shape[at - 1].toward(shape[at], F64(done) / F64(count))
}

// How far that is from the way's start.
pub spec fn meters_after(shape: [Point], at: Int, done: Int, count: Int) -> Int {
  require 1 <= at < shape.size

  if done == 0 { return nearest(length_to(shape, at - 1)) }
  if done == count { return nearest(length_to(shape, at)) }
  length = shape[at - 1].distance_to(shape[at])
  nearest(length_to(shape, at - 1) + length * (F64(done) / F64(count)))
}

// The length of the way from its start to its node `at`.
pub spec fn length_to(shape: [Point], at: Int) -> F64 {
  if at < 1 or at >= shape.size { return 0.0 }
  length_to(shape, at - 1) + shape[at - 1].distance_to(shape[at])
}

pub spec fn nearest(meters: F64) -> Int { meters.round().to_int() else 0 }

pub proof fn no_length_between(point: Point, so_far: F64) {
  claim point.distance_to(point).is_nan()
    or nearest(so_far + point.distance_to(point)) == nearest(so_far)
}
