// Why rounding can't hide a point that lies on a segment. Nothing here runs.
part of geometry

spec fn is_scaled(run: Vector) -> Bool {
  -1 <= run.x <= 1 and -1 <= run.y <= 1 and (run.x.abs() == 1 or run.y.abs() == 1)
}

proof fn run_is_scaled(segment: Segment) {
  require segment.from != segment.to
  claim is_scaled(segment.offset(segment.to))
}

proof fn ends_are_in_reach(run: Vector, offset: Vector) {
  require is_scaled(run), (offset.x == 0 and offset.y == 0) or offset == run
  claim is_in_reach(run, offset.dot(run), offset.dot(run.perpendicular()))

  prove 0.9 <= run.dot(run) <= 2.1
  prove offset.dot(run) == 0 or offset.dot(run) == run.dot(run)
  prove offset.dot(run.perpendicular()).abs() <= 1e-9
}

spec fn is_between(low: Vector, offset: Vector, high: Vector) -> Bool {
  -2 <= low.x <= offset.x <= high.x <= 2 and -2 <= low.y <= offset.y <= high.y <= 2
}

proof fn offset_is_between(bounds: Bounds, point: Point, segment: Segment) {
  require bounds.has(point), point.lies_on(segment)
  claim segment.from != segment.to
  claim is_between(
    segment.offset(bounds.low).max(vec2(-2.0, -2.0)),
    segment.offset(point),
    segment.offset(bounds.high).min(vec2(2.0, 2.0)),
  )

  offset = segment.offset(point)
  prove -2 <= offset.x <= 2 and -2 <= offset.y <= 2
  prove segment.from != segment.to
  side = max((segment.to.x - segment.from.x).abs(), (segment.to.y - segment.from.y).abs())
  prove 0 < side <= 1e31
  scaling_keeps_order(bounds.low.x, point.x, segment.from.x, side)
  scaling_keeps_order(bounds.low.y, point.y, segment.from.y, side)
  scaling_keeps_order(point.x, bounds.high.x, segment.from.x, side)
  scaling_keeps_order(point.y, bounds.high.y, segment.from.y, side)
}

proof fn scaling_keeps_order(less: Coordinate, more: Coordinate, start: Coordinate, side: F64) {
  require less <= more, 0 < side <= 1e31
  claim (less - start) / side <= (more - start) / side
}

proof fn range_has(low: Vector, offset: Vector, high: Vector, direction: Vector) {
  require is_between(low, offset, high), is_scaled(direction)
  claim -5 <= dot_range(low, high, direction).0 <= offset.dot(direction)
  claim offset.dot(direction) <= dot_range(low, high, direction).1 <= 5
}

proof fn nearer_is_in_reach(
  run: Vector,
  along: F64,
  across: F64,
  alongs: (F64, F64),
  acrosses: (F64, F64),
) {
  require is_scaled(run), is_in_reach(run, along, across)
  require -5 <= alongs.0 <= along <= alongs.1 <= 5, -5 <= acrosses.0 <= across <= acrosses.1 <= 5
  claim is_in_reach(run, nearest_zero(alongs), nearest_zero(acrosses))

  end = run.dot(run)
  prove 0.9 <= end <= 2.1
  beyond = max(max(-along, along - end), 0)
  nearer = max(max(-nearest_zero(alongs), nearest_zero(alongs) - end), 0)
  prove 0 <= nearer <= beyond <= 8
  square_keeps_order(nearer, beyond)
  square_keeps_order(nearest_zero(acrosses), across)
  sum_keeps_order(
    nearer * nearer,
    beyond * beyond,
    nearest_zero(acrosses) * nearest_zero(acrosses),
    across * across,
  )
}

proof fn square_keeps_order(less: F64, more: F64) {
  require 0 <= less <= more <= 8 or -8 <= more <= less <= 0
  claim 0 <= less * less <= more * more <= 100
}

proof fn sum_keeps_order(a: F64, more_a: F64, b: F64, more_b: F64) {
  require 0 <= a <= more_a <= 100, 0 <= b <= more_b <= 100
  claim a + b <= more_a + more_b
}
