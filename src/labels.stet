// Finds places for the members' labels, and gives them out at each step.
import vectors { vec2 }
import ./geometry { Vector }
import ./lines { BowTie, Line, least_showing, support_size }
import ./plan { Plan }
import ./space { Block, Cell, Rect, TakenSpace }
import ./text_width

const label_height: F64 = 32

// Labels take up space in whole squares of this side, which leaves some room around them.
const snap: F64 = 8

// How far along its member a label is tried, in turn. At a crossing, it could belong to either.
const usual_spots: [F64; 3] = [0.5, 0.28, 0.72]
const spots_if_crossed: [F64; 3] = [0.68, 0.32, 0.5]

pub fn label_size(name: Str) -> Vector {
  vec2(max(text_width.ordinary(name, 11), 52) + 10, label_height)
}

// Each member in turn finds one place on its line, as near to the middle as it fits. A line's
// widest labels are tried first, since any of its members may come to have the first right to one.
pub fn place(
  plan: Plan,
  joints: [Vector],
  line_of: [Size],
  lines: [Line],
  bow_ties: [BowTie?],
) -> List<List<Rect>> {
  var taken = reserved_space(plan, joints, lines, bow_ties)
  crossed = crossed_members(plan, joints)
  var untried = lines.map(
    line => line.members.map(at => label_size(plan.members[at].name)).sorted_by(size => size.x)
  )
  var places = List.filled(lines.size, List<Rect>())
  for at, member in plan.members {
    (from, to) = (joints[member.from], joints[member.to])
    spots = if crossed[at] { spots_if_crossed } else { usual_spots }
    while untried[line_of[at]].pop() is some(size) {
      if not lines[line_of[at]].shows_past(size) { continue }

      choices = spots.map(along => Rect { center: from.mix(to, along), size })
      place = choices.first_where(choice => not taken.overlaps(snapped(choice))) else continue
      taken.add(snapped(place))
      places[line_of[at]].push(place)
      break
    }
  }

  places
}

fn snapped(rect: Rect) -> Rect { Block.under(rect, snap).rect(snap) }

// No label may cover a joint, a support, a bow tie, or the middle of a line that even the smallest
// label would hide.
fn reserved_space(plan: Plan, joints: [Vector], lines: [Line], bow_ties: [BowTie?]) -> TakenSpace {
  var reserved = joints.map(joint => Rect { center: joint, size: vec2(12.0, 12.0) })
  for support in plan.supports {
    center = joints[support] + vec2(0.0, support_size.y / 2)
    reserved.push(Rect { center, size: support_size })
  }

  for at, line in lines {
    if bow_ties[at] is some(bow_tie) {
      reserved.push(bow_tie.space())
    } else if not line.shows_past(label_size("")) {
      reserved.push(Rect { center: line.middle, size: vec2(least_showing, least_showing) })
    }
  }

  // Thousands of these may crowd one spot, so each block is added only once.
  var taken = TakenSpace()
  for block in Set.of(reserved.map(rect => Block.under(rect, snap))) { taken.add(block.rect(snap)) }
  taken
}

// For each member, whether another has its middle at the same spot, as when two braces cross.
fn crossed_members(plan: Plan, joints: [Vector]) -> List<Bool> {
  middles = plan.members.map(member => {
    Cell.at(joints[member.from].mix(joints[member.to], 0.5), snap)
  })

  var counts = Map<Cell, Int>()
  for middle in middles { counts.increment(middle) }
  middles.map(middle => counts[middle] > 1)
}

// Gives out each line's places to the `ranked` members, in turn.
pub fn give_out(
  plan: Plan,
  line_of: [Size],
  all_places: [List<Rect>],
  ranked: [Size],
) -> List<Rect?> {
  var free = copy all_places, labels = List<Rect?>.filled(plan.members.size, none)
  for at in ranked {
    line = line_of[at]
    size = label_size(plan.members[at].name)
    edit places = free[line]
    snuggest = places.find_min_by(place => (place.size.x < size.x, place.size.x)) else continue
    if places[snuggest].size.x >= size.x {
      labels[at] = Rect { center: places.remove(snuggest).center, size }
    } else if places.size == all_places[line].size {
      // The line has this member's color, so another's label alone would mislead.
      places.clear()
    }
  }

  labels
}
