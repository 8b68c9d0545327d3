// Where a frame's joints and labels go in a picture, in pixels from its top left. One layout serves
// all of a plan's steps, so that nothing moves between them.
import vectors { vec2 }
import ./geometry { Vector }
import ./joint_names
import ./plan { Plan }
import ./space { Block, Cell, Rect, TakenSpace }
import ./text_width

// The frame is scaled to give a typical member this length, within these bounds on its longer side.
const typical_member: F64 = 200
const smallest_frame: F64 = 520
const largest_frame: F64 = 40_000

const label_height: F64 = 32

// The space for a support's mark, which hangs below its joint.
const support_size = vec2(32.0, 22.0)

// A joint's circle reaches this far, with its outline.
const joint_radius: F64 = 7

// A line gets a bow tie if less than this much of it shows between its joints. It needs more if it
// meets such a line, whose bow tie and far joint may cover part of it.
const shortest_without_bow_tie: F64 = 26
const shortest_in_crowd: F64 = 46

// A label has to leave this much of a line showing.
const least_showing: F64 = 12

// Labels take up space in whole squares of this side, which leaves some room around them.
const snap: F64 = 8

// How far along its member a label is tried, in turn. At a crossing, it could belong to either.
const usual_spots: [F64; 3] = [0.5, 0.28, 0.72]
const spots_if_crossed: [F64; 3] = [0.68, 0.32, 0.5]

// A bow tie across the middle of a short line. Its waist is narrow, so that the joints still show.
pub data BowTie { center: Vector, along: Vector }

// A removed member's bow tie is larger, so that it shows from behind a standing one's.
pub fn BowTie.corners(self, is_removed: Bool) -> List<Vector> {
  (width, reach) = if is_removed { (9.0, 24.0) } else { (7.0, 16.0) }
  half: List<Vector> = [vec2(width, reach), vec2(2.5, 0.0), vec2(width, -reach)]
  (half + half.map(corner => -corner)).map(corner => @center + corner.rotate(@along))
}

fn BowTie.space(self) -> Rect {
  var reach = Vector.zero()
  for corner in @corners(true) { reach = reach.max(corner - @center) }
  Rect { center: @center, size: reach * 2 }
}

pub data Layout {
  size: Vector,
  joints: List<Vector>,
  // The middle of each joint's name, which is none if there's no room for it.
  joint_names: List<Vector?>,
  // Members between the same two joints share a line. This has each member's line.
  line_of: List<Size>,
  // For each line, the places where there's room for a label.
  label_places: List<List<Rect>>,
  // For each line, its bow tie if it's short.
  bow_ties: List<BowTie?>,
}

fn label_size(name: Str) -> Vector {
  vec2(max(text_width.ordinary(name, 11), 52) + 10, label_height)
}

pub fn Layout.new(plan: Plan) -> Layout {
  unit_joints = in_unit_square(plan)
  lengths = plan.members.map(member => (unit_joints[member.to] - unit_joints[member.from]).length())
  median = lengths.sorted_by(length => length)[lengths.size / 2]
  scale = (typical_member / median).clamp(smallest_frame, largest_frame)

  var margin = vec2(50.0, 36.0), extent = Vector.zero()
  for member in plan.members { margin = margin.max(label_size(member.name) / 2 + 20) }
  for joint in plan.joints {
    margin.x = max(margin.x, text_width.ordinary(joint.name, 11) + 20)
  }

  for joint in unit_joints { extent = extent.max(joint * scale) }

  joints = unit_joints.map(joint => joint * scale + margin)
  (line_of, lines) = find_lines(plan, joints)
  bow_ties = place_bow_ties(lines)
  label_places = place_labels(plan, joints, line_of, lines, bow_ties)
  occupied =
    label_places.flat_map(places => places) + bow_ties.filter_map(bow_tie => bow_tie?.space())
  size = extent + margin * 2
  Layout {
    size,
    joints,
    joint_names: joint_names.place(plan, joints, occupied, size),
    line_of,
    label_places,
    bow_ties,
  }
}

data Line {
  ends: [Size; 2],
  direction: Vector,
  middle: Vector,
  // How much of it shows past its joints, and past a support that hangs over it.
  bare_length: F64,
  members: List<Size> = [],
}

// Returns each member's line, and the lines.
fn find_lines(plan: Plan, joints: [Vector]) -> (List<Size>, List<Line>) {
  supports = Set.of(plan.supports)
  var found = Map<(Size, Size), Size>(), line_of = List<Size>(), lines = List<Line>()
  for at, member in plan.members {
    ends = (min(member.from, member.to), max(member.from, member.to))
    line = found.get_or_insert(ends, lines.size)
    if line == lines.size {
      (from, to) = (joints[member.from], joints[member.to])
      upper = if from.y < to.y { member.from } else { member.to }
      covered = if from.y != to.y and supports.has(upper) { support_size.y } else { joint_radius }
      lines.push(Line {
        ends: [member.from, member.to],
        // At the picture's scale, both ends may be at one point.
        direction: (to - from).normalize() else vec2(1.0, 0.0),
        middle: from.mix(to, 0.5),
        bare_length: (to - from).length() - covered - joint_radius,
      })
    }

    lines[line].members.push(at)
    line_of.push(line)
  }

  (line_of, lines)
}

// Whether enough of the line would show past a label of this size.
fn Line.shows_past(self, label: Vector) -> Bool {
  covered = 1 / @direction.over(label).max_abs_component()
  @bare_length - covered >= least_showing
}

fn place_bow_ties(lines: [Line]) -> List<BowTie?> {
  var crowded = Set<Size>()
  for line in lines {
    if line.bare_length < shortest_without_bow_tie { crowded.extend(line.ends) }
  }

  lines.map(line => {
    is_short = line.bare_length < shortest_in_crowd and line.ends.any(end => crowded.has(end))
    if is_short { some(BowTie { center: line.middle, along: line.direction }) } else { none }
  })
}

// Gives out each line's places to these members, in turn. Returns a label or none for every member.
pub fn Layout.labels(self, plan: Plan, ranked: [Size]) -> List<Rect?> {
  var free = copy @label_places, labels = List<Rect?>.filled(plan.members.size, none)
  for at in ranked {
    line = @line_of[at]
    size = label_size(plan.members[at].name)
    edit places = free[line]
    snuggest = places.find_min_by(place => (place.size.x < size.x, place.size.x)) else continue
    if places[snuggest].size.x >= size.x {
      labels[at] = Rect { center: places.remove(snuggest).center, size }
    } else if places.size == @label_places[line].size {
      // The line has this member's color, so another's label alone would mislead.
      places.clear()
    }
  }

  labels
}

// The joints with y turned downward, and scaled so that the frame's longer side is 1.
fn in_unit_square(plan: Plan) -> List<Vector> {
  points = plan.joints.map(joint => vec2(F64(joint.x), -F64(joint.y)))
  var low = points[0], high = points[0]
  for point in points {
    low = low.min(point)
    high = high.max(point)
  }

  // This isn't zero, since a plan has a member whose ends are apart.
  longer_side = (high - low).max_abs_component()
  points.map(point => (point - low) / longer_side)
}

// Each member in turn finds one place on its line, as near to the middle as it fits. A line's
// widest labels are tried first, since any of its members may come to have the first right to one.
fn place_labels(
  plan: Plan,
  joints: [Vector],
  line_of: [Size],
  lines: [Line],
  bow_ties: [BowTie?],
) -> List<List<Rect>> {
  var taken = reserved_space(plan, joints, lines, bow_ties)
  crossed = crossed_members(plan, joints)
  var untried = lines.map(
    line => line.members.map(at => label_size(plan.members[at].name)).sorted_by(size => size.x)
  )
  var places = List.filled(lines.size, List<Rect>())
  for at, member in plan.members {
    (from, to) = (joints[member.from], joints[member.to])
    spots = if crossed[at] { spots_if_crossed } else { usual_spots }
    while untried[line_of[at]].pop() is some(size) {
      if not lines[line_of[at]].shows_past(size) { continue }

      choices = spots.map(along => Rect { center: from.mix(to, along), size })
      place = choices.first_where(choice => not taken.overlaps(snapped(choice))) else continue
      taken.add(snapped(place))
      places[line_of[at]].push(place)
      break
    }
  }

  places
}

fn snapped(rect: Rect) -> Rect { Block.under(rect, snap).rect(snap) }

// No label may cover a joint, a support, a bow tie, or the middle of a line that even the smallest
// label would hide.
fn reserved_space(plan: Plan, joints: [Vector], lines: [Line], bow_ties: [BowTie?]) -> TakenSpace {
  var reserved = joints.map(joint => Rect { center: joint, size: vec2(12.0, 12.0) })
  for support in plan.supports {
    center = joints[support] + vec2(0.0, support_size.y / 2)
    reserved.push(Rect { center, size: support_size })
  }

  for at, line in lines {
    if bow_ties[at] is some(bow_tie) {
      reserved.push(bow_tie.space())
    } else if not line.shows_past(label_size("")) {
      reserved.push(Rect { center: line.middle, size: vec2(least_showing, least_showing) })
    }
  }

  // Thousands of these may crowd one spot, so each block is added only once.
  var taken = TakenSpace()
  for block in Set.of(reserved.map(rect => Block.under(rect, snap))) { taken.add(block.rect(snap)) }
  taken
}

// For each member, whether another has its middle at the same spot, as when two braces cross.
fn crossed_members(plan: Plan, joints: [Vector]) -> List<Bool> {
  middles = plan.members.map(member => {
    Cell.at(joints[member.from].mix(joints[member.to], 0.5), snap)
  })

  var counts = Map<Cell, Int>()
  for middle in middles { counts.increment(middle) }
  middles.map(middle => counts[middle] > 1)
}
