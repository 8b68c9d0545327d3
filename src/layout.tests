import ./plan { Signed, parse }
import ./samples { two_bays_json }

// Lays out members that each go from one point to another, and have joints of their own.
fn layout_of(bars: [(Point, Point)]) -> Layout {
  var joints = List<Text>(), members = List<Text>()
  for at, (from, to) in bars {
    joints.push("\{\"name\": \"a{at}\", \"x\": {from.x}, \"y\": {from.y}}")
    joints.push("\{\"name\": \"b{at}\", \"x\": {to.x}, \"y\": {to.y}}")
    strength = `"stiffness": 1, "capacity": {"axial": 1, "shear": 1, "moment": 1}`
    members.push("\{\"name\": \"m{at}\", \"from\": \"a{at}\", \"to\": \"b{at}\", {strength}}")
  }

  frame = "\"joints\": [{joints.join(",")}], \"members\": [{members.join(",")}]"
  Layout(parse("\{{frame}, \"loads\": [], \"order\": []}"))
}

fn expect_tidy(layout: Layout) {
  for joint in layout.joints {
    expect 0 < joint.x < layout.size.x and 0 < joint.y < layout.size.y
  }

  labels = layout.labels.filter_map(label => label)
  for at, label in labels {
    expect label.size.x / 2 < label.center.x < layout.size.x - label.size.x / 2
    for other in labels[..at] {
      gap = (label.center - other.center).abs() - (label.size + other.size) / 2
      expect gap.x >= 0 or gap.y >= 0
    }
  }
}

test "a frame keeps its proportions, and up is up" {
  layout = Layout(parse(two_bays_json([])))
  expect (layout.joints[2] - layout.joints[0] - vec2(8.0, 0.0) * 200 / 3).length() < 1e-9
  expect (layout.joints[3] - layout.joints[0] - vec2(0.0, -200.0)).length() < 1e-9
  expect layout.labels.all(label => label is not none)
  expect_tidy(layout)
}

test "braces that cross are labeled away from the crossing" {
  layout = layout_of([(vec2(0.0, 0.0), vec2(4.0, 3.0)), (vec2(4.0, 0.0), vec2(0.0, 3.0))])
  [some(first), some(second)] = layout.labels else panic("there's room for both")
  expect first.center.x > layout.size.x / 2 + 50 and second.center.x < layout.size.x / 2 - 50
}

test "a joint's name keeps clear of a brace" {
  layout = layout_of([(vec2(0.0, 0.0), vec2(4.0, 3.0))])
  expect layout.joint_names[0].x < layout.joints[0].x
  expect layout.joint_names[1].x > layout.joints[1].x
}

test "the smallest and the largest frames fit" {
  tiny = (vec2(0.0, 0.0), vec2(0.0, 5e-324))
  huge = (vec2(-1e30, -1e30), vec2(1e30, 1e30))
  expect_tidy(layout_of([tiny]))
  expect_tidy(layout_of([huge]))
  expect_tidy(layout_of([tiny, tiny, huge]))
}

test "any frame fits, and no labels overlap" (ends: List<[Signed; 4]>) {
  bars = ends
    .map(end => (vec2(F64(end[0]), F64(end[1])), vec2(F64(end[2]), F64(end[3]))))
    .filter(((from, to)) => from != to)  // A plan refuses a member with no length.
  if not bars.is_empty() { expect_tidy(layout_of(bars)) }
}
