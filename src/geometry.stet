// Says whether a point lies on a member.
import vectors { vec2 }

type Coordinate = F64 where -1e30 <= it <= 1e30
type Vector = vectors.Vec2<F64>

pub data Point { x: Coordinate, y: Coordinate }
pub data Segment { from: Point, to: Point }

// A point lies on a segment if it's nearer to it than this part of its length.
const reach: F64 = 0.001

// A point's place from the segment's start, scaled so that the segment's longer side is 1. At that
// scale the squares below can't underflow, however short the segment is.
fn Segment.offset(self, point: Point) -> Vector {
  longer_side = max((@to.x - @from.x).abs(), (@to.y - @from.y).abs())
  vec2((point.x - @from.x) / longer_side, (point.y - @from.y) / longer_side)
}

// Whether a point is in reach of a segment that goes from the origin to `run`. `along` and `across`
// are the point's distances in those two directions, each multiplied by the segment's length.
fn is_in_reach(run: Vector, along: F64, across: F64) -> Bool {
  end = run.dot(run)
  beyond = max(max(-along, along - end), 0)
  beyond * beyond + across * across < (end * reach) * (end * reach)
}

pub fn Point.lies_on(self, segment: Segment) -> Bool {
  // A segment's own ends lie on it, whatever the rounding.
  claim if segment.from != segment.to and (self == segment.from or self == segment.to) { result }

  run = segment.offset(segment.to)
  offset = segment.offset(self)
  proof if segment.from != segment.to {
    run_is_scaled(segment)
    if self == segment.from { prove offset.x == 0 and offset.y == 0 }
    if self == segment.to { prove offset.x == run.x and offset.y == run.y }
    if self == segment.from or self == segment.to { ends_are_in_reach(run, offset) }
  }

  // A far point is ruled out first, since its offset may be infinite.
  offset.max_abs_component() <= 2
    and is_in_reach(run, offset.dot(run), offset.dot(run.perpendicular()))
}

spec fn is_scaled(run: Vector) -> Bool {
  -1 <= run.x <= 1 and -1 <= run.y <= 1 and (run.x.abs() == 1 or run.y.abs() == 1)
}

proof fn run_is_scaled(segment: Segment) {
  require segment.from != segment.to
  claim is_scaled(segment.offset(segment.to))
}

proof fn ends_are_in_reach(run: Vector, offset: Vector) {
  require is_scaled(run), (offset.x == 0 and offset.y == 0) or offset == run
  claim is_in_reach(run, offset.dot(run), offset.dot(run.perpendicular()))

  prove 0.9 <= run.dot(run) <= 2.1
  prove offset.dot(run) == 0 or offset.dot(run) == run.dot(run)
  prove offset.dot(run.perpendicular()).abs() <= 1e-9
}
