// Says whether a point lies on a member, and whether any point in a rectangle could.
part proofs/geometry

import vectors { vec2 }

type Coordinate = F64 where -1e30 <= it <= 1e30

// An offset, a size or a direction, or a place in a picture.
pub type Vector = vectors.Vec2<F64>

pub data Point { x: Coordinate, y: Coordinate }
pub data Segment { from: Point, to: Point }
pub data Bounds { low: Point, high: Point }

// A point lies on a segment if it's nearer to it than this part of its length.
const reach: F64 = 0.001

// A point's place from the segment's start, scaled so that the segment's longer side is 1. At that
// scale the squares below can't underflow, however short the segment is.
fn Segment.offset(self, point: Point) -> Vector {
  longer_side = max((@to.x - @from.x).abs(), (@to.y - @from.y).abs())
  vec2((point.x - @from.x) / longer_side, (point.y - @from.y) / longer_side)
}

// Whether a point is in reach of a segment that goes from the origin to `run`. `along` and `across`
// are the point's distances in those two directions, each multiplied by the segment's length.
fn is_in_reach(run: Vector, along: F64, across: F64) -> Bool {
  end = run.dot(run)
  beyond = max(max(-along, along - end), 0)
  beyond * beyond + across * across < (end * reach) * (end * reach)
}

pub fn Point.lies_on(self, segment: Segment) -> Bool {
  // A segment's own ends lie on it, whatever the rounding.
  claim if segment.from != segment.to and (self == segment.from or self == segment.to) { result }

  run = segment.offset(segment.to)
  offset = segment.offset(self)
  proof if segment.from != segment.to {
    run_is_scaled(segment)
    if self == segment.from { prove offset.x == 0 and offset.y == 0 }
    if self == segment.to { prove offset.x == run.x and offset.y == run.y }
    if self == segment.from or self == segment.to { ends_are_in_reach(run, offset) }
  }

  // A far point is ruled out first, since its offset may be infinite.
  offset.max_abs_component() <= 2
    and is_in_reach(run, offset.dot(run), offset.dot(run.perpendicular()))
}

pub spec fn Bounds.has(self, point: Point) -> Bool {
  @low.x <= point.x <= @high.x and @low.y <= point.y <= @high.y
}

// The least and the greatest that `offset.dot(direction)` can be, for an offset in a rectangle.
fn dot_range(low: Vector, high: Vector, direction: Vector) -> (F64, F64) {
  least =
    vec2(if direction.x < 0 { high.x } else { low.x }, if direction.y < 0 { high.y } else { low.y })
  most =
    vec2(if direction.x < 0 { low.x } else { high.x }, if direction.y < 0 { low.y } else { high.y })
  (least.dot(direction), most.dot(direction))
}

fn nearest_zero(range: (F64, F64)) -> F64 { max(range.0, min(range.1, 0)) }

// Returns false only if no point within these bounds lies on the segment. It takes the same steps
// as `lies_on`, from the corners, so it needs no margin: rounding never reverses an order.
pub fn Bounds.may_touch(self, segment: Segment) -> Bool {
  claim every point: Point {
    if @has(point) and point.lies_on(segment) { result }
  }

  run = segment.offset(segment.to)
  low = segment.offset(@low).max(vec2(-2.0, -2.0))
  high = segment.offset(@high).min(vec2(2.0, 2.0))
  prove every point: Point {
    if @has(point) and point.lies_on(segment) {
      is_between(low, segment.offset(point), high)
        and is_in_reach(
          run,
          nearest_zero(dot_range(low, high, run)),
          nearest_zero(dot_range(low, high, run.perpendicular())),
        )
    }
  } by {
    offset_is_between(self, point, segment)
    run_is_scaled(segment)
    range_has(low, segment.offset(point), high, run)
    range_has(low, segment.offset(point), high, run.perpendicular())
    nearer_is_in_reach(
      run,
      segment.offset(point).dot(run),
      segment.offset(point).dot(run.perpendicular()),
      dot_range(low, high, run),
      dot_range(low, high, run.perpendicular()),
    )
  }

  if low.x > high.x or low.y > high.y { return false }

  along = dot_range(low, high, run)
  across = dot_range(low, high, run.perpendicular())
  is_in_reach(run, nearest_zero(along), nearest_zero(across))
}

// How far apart the nearest points of two rectangles are.
pub fn Bounds.distance_to(self, other: Bounds) -> F64 {
  across = max(max(@low.x - other.high.x, other.low.x - @high.x), 0)
  up = max(max(@low.y - other.high.y, other.low.y - @high.y), 0)
  (across * across + up * up).sqrt()
}
