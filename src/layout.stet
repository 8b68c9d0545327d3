// Where a frame's joints and labels go in a picture, in pixels from its top left. One layout serves
// all of a plan's steps, so that nothing moves between them.
import vectors { vec2 }
import ./geometry { Vector }
import ./joint_names
import ./labels { label_size }
import ./lines { BowTie, find_lines, place_bow_ties }
import ./plan { Plan }
import ./space { Rect }
import ./text_width

// The frame is scaled to give a typical member this length, within these bounds on its longer side.
const typical_member: F64 = 200
const smallest_frame: F64 = 520
const largest_frame: F64 = 40_000

pub data Layout {
  size: Vector,
  joints: List<Vector>,
  // The middle of each joint's name, which is none if there's no room for it.
  joint_names: List<Vector?>,
  // Members between the same two joints share a line. This has each member's line.
  line_of: List<Size>,
  // For each line, the places where there's room for a label.
  label_places: List<List<Rect>>,
  // For each line, its bow tie if it's short.
  bow_ties: List<BowTie?>,
}

pub fn Layout.new(plan: Plan) -> Layout {
  unit_joints = in_unit_square(plan)
  lengths = plan.members.map(member => (unit_joints[member.to] - unit_joints[member.from]).length())
  median = lengths.sorted_by(length => length)[lengths.size / 2]
  scale = (typical_member / median).clamp(smallest_frame, largest_frame)

  var margin = vec2(50.0, 36.0), extent = Vector.zero()
  for member in plan.members { margin = margin.max(label_size(member.name) / 2 + 20) }
  for joint in plan.joints {
    margin.x = max(margin.x, text_width.ordinary(joint.name, 11) + 20)
  }

  for joint in unit_joints { extent = extent.max(joint * scale) }

  joints = unit_joints.map(joint => joint * scale + margin)
  (line_of, lines) = find_lines(plan, joints)
  bow_ties = place_bow_ties(lines)
  label_places = labels.place(plan, joints, line_of, lines, bow_ties)
  occupied =
    label_places.flat_map(places => places) + bow_ties.filter_map(bow_tie => bow_tie?.space())
  size = extent + margin * 2
  Layout {
    size,
    joints,
    joint_names: joint_names.place(plan, joints, occupied, size),
    line_of,
    label_places,
    bow_ties,
  }
}

// Gives out each line's places to these members, in turn. Returns a label or none for every member.
pub fn Layout.labels(self, plan: Plan, ranked: [Size]) -> List<Rect?> {
  labels.give_out(plan, @line_of, @label_places, ranked)
}

// The joints with y turned downward, and scaled so that the frame's longer side is 1.
fn in_unit_square(plan: Plan) -> List<Vector> {
  points = plan.joints.map(joint => vec2(F64(joint.x), -F64(joint.y)))
  var low = points[0], high = points[0]
  for point in points {
    low = low.min(point)
    high = high.max(point)
  }

  // This isn't zero, since a plan has a member whose ends are apart.
  longer_side = (high - low).max_abs_component()
  points.map(point => (point - low) / longer_side)
}
