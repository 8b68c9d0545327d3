// Finds a place for each joint's name, where it can't be taken for another joint's.
import vectors { vec2 }
import ./geometry { Bounds, Point, Vector }
import ./plan { Plan }
import ./point_tree { PointTree }
import ./space { Rect, TakenSpace }
import ./text_width

// The space that a name gets, and the height of its capitals.
const name_height: F64 = 14
const letter_height: F64 = 8

// A name keeps this far from all else, so that rounding can't make them touch.
const clearance: F64 = 0.5

const corners = [vec2(1.0, -1.0), vec2(-1.0, -1.0), vec2(1.0, 1.0), vec2(-1.0, 1.0)]
const sides = [vec2(0.0, -1.0), vec2(1.0, 0.0), vec2(-1.0, 0.0), vec2(0.0, 1.0)]

// How far from its joint a name is tried, if none of the joint's corners will do.
const ring_gaps: [F64; 7] = [14, 20, 26, 32, 38, 44, 50]

// Returns the middle of each joint's name, or none if there's no room for it. Names keep within
// `page`, and out of the `occupied` spaces.
pub fn place(plan: Plan, joints: [Vector], occupied: [Rect], page: Vector) -> List<Vector?> {
  tree = PointTree(joints.map(joint => bounds_of(Rect { center: joint, size: Vector.zero() }).low))
  var taken = TakenSpace(), places = List<Vector?>()
  for rect in occupied { taken.add(rect.padded(clearance)) }
  for at, directions in directions_at(plan, joints) {
    name = plan.joints[at].name
    size = vec2(text_width.by_letter(name, 11), name_height)
    center = (corner_offsets(name, directions) + ring_offsets(size, directions))
      .map(offset => joints[at] + offset)
      .first_where(center => {
        rect = Rect { center, size }
        is_on_page(rect, page) and is_nearest(tree, at, rect) and not taken.overlaps(rect)
      })

    if center is some(found) { taken.add(Rect { center: found, size }.padded(clearance)) }
    places.push(center)
  }

  places
}

// For each joint, the ways that its members point, and its support's mark.
fn directions_at(plan: Plan, joints: [Vector]) -> List<List<Vector>> {
  var directions = List.filled(joints.size, List<Vector>())
  for member in plan.members {
    direction = (joints[member.to] - joints[member.from]).normalize_or_zero()
    directions[member.from].push(direction)
    directions[member.to].push(-direction)
  }

  for support in plan.supports { directions[support].push(vec2(0.0, 1.0)) }
  directions
}

// A name is first tried in its joint's corners, which are nearer than any ring. These are measured
// by the ordinary guess, as the page's margin is, so names of one length sit alike at every joint.
fn corner_offsets(name: Str, directions: [Vector]) -> List<Vector> {
  reach = vec2(text_width.ordinary(name, 11) / 2 + 9, 15.0)
  corners.sorted_by(corner => crowding(corner, directions)).map(corner => corner * reach)
}

// It's then tried in rings that grow wider, each of which leaves the same gap on every side between
// the joint and the name's own edge.
fn ring_offsets(size: Vector, directions: [Vector]) -> List<Vector> {
  ways = (corners[..] + sides[..]).sorted_by(way => crowding(way.normalize_or_zero(), directions))
  var found = List<Vector>()
  for gap in ring_gaps {
    for way in ways { found.push(way * size / 2 + way.normalize_or_zero() * gap) }
  }

  found
}

// How closely the nearest of these members points a certain way. The clearest is tried first.
fn crowding(way: Vector, directions: [Vector]) -> F64 {
  var most = 0.0
  for direction in directions { most = max(most, direction.dot(way)) }
  most
}

fn is_on_page(rect: Rect, page: Vector) -> Bool {
  room = (page - rect.size) / 2 - (rect.center - page / 2).abs()
  room.x >= 0 and room.y >= 0
}

// Whether a name is nearer its own joint than any other, from its edge and from its middle. Another
// font may draw it smaller, so each side is tried at its least and its most, which covers every
// size between. The top and the foot of its middle stand for the least of both.
fn is_nearest(joints: PointTree, own: Size, name: Rect) -> Bool {
  rise = vec2(0.0, letter_height / 2)
  parts = [
    name,
    Rect { ..name, size: vec2(name.size.x, letter_height) },
    Rect { ..name, size: vec2(0.0, name.size.y) },
    Rect { center: name.center - rise, size: Vector.zero() },
    Rect { center: name.center + rise, size: Vector.zero() },
  ]

  parts.all(part => joints.is_nearest(own, bounds_of(part)))
}

// The picture rounds each place to a tenth of a pixel, and that is the place that counts.
fn bounds_of(rect: Rect) -> Bounds {
  center = rect.center.map(length => length.round_to(1))
  (low, high) = (center - rect.size / 2, center + rect.size / 2)
  Bounds { low: Point { x: low.x, y: low.y }, high: Point { x: high.x, y: high.y } }
}
