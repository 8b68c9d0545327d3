// The lines that members are drawn on, and the bow ties that make the short ones visible.
import vectors { vec2 }
import ./geometry { Vector }
import ./plan { Plan }
import ./space { Rect }

// The space for a support's mark, which hangs below its joint.
pub const support_size = vec2(32.0, 22.0)

// A joint's circle reaches this far, with its outline.
const joint_radius: F64 = 7

// A line gets a bow tie if less than this much of it shows between its joints. It needs more if it
// meets such a line, whose bow tie and far joint may cover part of it.
const shortest_without_bow_tie: F64 = 26
const shortest_in_crowd: F64 = 46

// A label has to leave this much of a line showing.
pub const least_showing: F64 = 12

// Members between the same two joints share one of these.
pub data Line {
  ends: [Size; 2],
  direction: Vector,
  middle: Vector,
  // How much of it shows past its joints, and past a support that hangs over it.
  bare_length: F64,
  members: List<Size> = [],
}

// Returns each member's line, and the lines.
pub fn find_lines(plan: Plan, joints: [Vector]) -> (List<Size>, List<Line>) {
  supports = Set.of(plan.supports)
  var found = Map<(Size, Size), Size>(), line_of = List<Size>(), lines = List<Line>()
  for at, member in plan.members {
    ends = (min(member.from, member.to), max(member.from, member.to))
    line = found.get_or_insert(ends, lines.size)
    if line == lines.size {
      (from, to) = (joints[member.from], joints[member.to])
      upper = if from.y < to.y { member.from } else { member.to }
      covered = if from.y != to.y and supports.has(upper) { support_size.y } else { joint_radius }
      lines.push(Line {
        ends: [member.from, member.to],
        // At the picture's scale, both ends may be at one point.
        direction: (to - from).normalize() else vec2(1.0, 0.0),
        middle: from.mix(to, 0.5),
        bare_length: (to - from).length() - covered - joint_radius,
      })
    }

    lines[line].members.push(at)
    line_of.push(line)
  }

  (line_of, lines)
}

// Whether enough of the line would show past a label of this size.
pub fn Line.shows_past(self, label: Vector) -> Bool {
  covered = 1 / @direction.over(label).max_abs_component()
  @bare_length - covered >= least_showing
}

// A bow tie across the middle of a short line. Its waist is narrow, so that the joints still show.
pub data BowTie { center: Vector, along: Vector }

// A removed member's bow tie is larger, so that it shows from behind a standing one's.
pub fn BowTie.corners(self, is_removed: Bool) -> List<Vector> {
  (width, reach) = if is_removed { (9.0, 24.0) } else { (7.0, 16.0) }
  half: List<Vector> = [vec2(width, reach), vec2(2.5, 0.0), vec2(width, -reach)]
  (half + half.map(corner => -corner)).map(corner => @center + corner.rotate(@along))
}

pub fn BowTie.space(self) -> Rect {
  var reach = Vector.zero()
  for corner in @corners(true) { reach = reach.max(corner - @center) }
  Rect { center: @center, size: reach * 2 }
}

// Returns each line's bow tie, if it's short.
pub fn place_bow_ties(lines: [Line]) -> List<BowTie?> {
  var crowded = Set<Size>()
  for line in lines {
    if line.bare_length < shortest_without_bow_tie { crowded.extend(line.ends) }
  }

  lines.map(line => {
    is_short = line.bare_length < shortest_in_crowd and line.ends.any(end => crowded.has(end))
    if is_short { some(BowTie { center: line.middle, along: line.direction }) } else { none }
  })
}
