// Finds the points that lie on a segment or near a rectangle, without trying them all. It's a k-d
// tree, so it stays fast however the points are clustered, and whatever the segments' lengths and
// slopes.
import ./geometry { Bounds, Point, Segment }

// A leaf has positions in the list of points.
type Node = leaf(List<Size>) | split(Bounds, List<Node>)

const leaf_size = 4

spec fn Node.has(self, at: Int) -> Bool {
  match self {
    :leaf(positions) => any position in positions { position == at }
    :split(_, halves) => any half in halves { half.has(at) }
  }
}

// Whether every split's bounds take in all the points below it.
spec fn Node.fits(self, points: [Point]) -> Bool {
  match self {
    :leaf(positions) => every at in positions { at < points.size }
    :split(bounds, halves) => (every half in halves { half.fits(points) })
      and every at, point in points {
        if @has(at) { bounds.has(point) }
      }
  }
}

pub type PointTree { pub readonly points: List<Point>, root: Node }
  claim @root.fits(@points)
  claim every at in 0..@points.size { @root.has(at) }

pub fn PointTree.new(take points: List<Point>) -> PointTree {
  claim identical(result.points, points)

  root = node_of(points, List.filled_by(points.size, at => Size(at)))
  PointTree { points, root }
}

fn bounds_of(points: [Point], positions: [Size]) -> Bounds {
  proved require positions.size > 0, every at in positions { at < points.size }
  claim every at in positions { result.has(points[at]) }

  var bounds = Bounds { low: points[positions[0]], high: points[positions[0]] }
  for at in positions {
    bounds = Bounds {
      low: Point { x: min(bounds.low.x, points[at].x), y: min(bounds.low.y, points[at].y) },
      high: Point { x: max(bounds.high.x, points[at].x), y: max(bounds.high.y, points[at].y) },
    }
  }

  bounds
}

fn node_of(points: [Point], positions: [Size]) -> Node {
  proved require every at in positions { at < points.size }
  claim result.fits(points)
  claim every at in 0..points.size { result.has(at) == positions.has(at) }

  if positions.size <= leaf_size { return :leaf(copy positions) }

  bounds = bounds_of(points, positions)
  is_wide = bounds.high.x - bounds.low.x > bounds.high.y - bounds.low.y
  sorted = positions.sorted_by(at => F64(if is_wide { points[at].x } else { points[at].y }))
  middle = sorted.size / 2
  :split(bounds, [node_of(points, sorted[..middle]), node_of(points, sorted[middle..])])
}

// Returns the positions of the points that lie on the segment, in no particular order.
pub fn PointTree.points_on(self, segment: Segment) -> List<Size> {
  claim every at in result { at < @points.size }
  claim every at, point in @points { result.has(at) == point.lies_on(segment) }

  var found = List<Size>()
  @root.collect(@points, segment, edit found)
  found
}

fn Node.collect(self, points: [Point], segment: Segment, edit found: List<Size>) {
  proved require @fits(points), every at in found { at < points.size }
  claim every at in found { at < points.size }
  claim every at, point in points {
    found.has(at) == ((old found).has(at) or (@has(at) and point.lies_on(segment)))
  }

  match self {
    :leaf(positions) => found.extend(positions.filter(at => points[at].lies_on(segment)))
    :split(bounds, halves) => if bounds.may_touch(segment) {
      for done, half in halves {
        invariant every at, point in points {
          found.has(at)
            == ((old found).has(at)
              or (point.lies_on(segment) and any earlier in halves[..done] { earlier.has(at) }))
        }

        half.collect(points, segment, edit found)
      }
    }
  }
}

// Distances this close count as a tie, so that rounding can't decide which point is nearer.
const tie: F64 = 1e-6

// Whether the point at `own` is nearer to a rectangle than any other point is.
pub fn PointTree.is_nearest(self, own: Size, area: Bounds) -> Bool {
  reach = area.distance_to(Bounds { low: @points[own], high: @points[own] }) + tie
  not @root.has_other_within(@points, own, area, reach)
}

fn Node.has_other_within(self, points: [Point], own: Size, area: Bounds, reach: F64) -> Bool {
  match self {
    :leaf(positions) => positions.any(at => {
      at != own and area.distance_to(Bounds { low: points[at], high: points[at] }) <= reach
    })
    :split(bounds, halves) => area.distance_to(bounds) <= reach
      and halves.any(half => half.has_other_within(points, own, area, reach))
  }
}
