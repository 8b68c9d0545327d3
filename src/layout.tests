import ./builder { Sample }
import ./plan { Signed, parse }
import ./samples { two_bays }

// Lays out members that each go from one point to another, and are joined where their ends meet.
fn layout_of(bars: [(Vector, Vector)]) -> Layout {
  var points = List<Vector>()
  for (from, to) in bars {
    points.push_unique(from)
    points.push_unique(to)
  }

  var sample = Sample {}
  for at, point in points { sample = sample.with_joint("j{at}", point.x, point.y) }
  for at, (from, to) in bars {
    ends = [from, to].map(end => points.find(end) else panic("it was added"))
    sample = sample.with_member("m{at}", "j{ends[0]}", "j{ends[1]}")
  }

  Layout(parse(sample.json()))
}

fn expect_tidy(layout: Layout) {
  for joint in layout.joints {
    expect 0 < joint.x < layout.size.x and 0 < joint.y < layout.size.y
  }

  labels = layout.label_places.flat_map(places => places)
  for at, label in labels {
    expect label.size.x / 2 < label.center.x < layout.size.x - label.size.x / 2
    for other in labels[..at] {
      gap = (label.center - other.center).abs() - (label.size + other.size) / 2
      expect gap.x >= 0 or gap.y >= 0
    }
  }
}

test "a frame keeps its proportions, and up is up" {
  layout = Layout(parse(two_bays().json()))
  expect (layout.joints[2] - layout.joints[0] - vec2(8.0, 0.0) * 200 / 3).length() < 1e-9
  expect (layout.joints[3] - layout.joints[0] - vec2(0.0, -200.0)).length() < 1e-9
  expect layout.label_places.all(places => places.size == 1)
  expect_tidy(layout)
}

test "braces that cross are labeled away from the crossing" {
  layout = layout_of([(vec2(0.0, 0.0), vec2(4.0, 3.0)), (vec2(4.0, 0.0), vec2(0.0, 3.0))])
  [[first], [second]] = layout.label_places else panic("there's room for both")
  expect first.center.x > layout.size.x / 2 + 50 and second.center.x < layout.size.x / 2 - 50
}

test "a joint's name keeps clear of a brace" {
  layout = layout_of([(vec2(0.0, 0.0), vec2(4.0, 3.0))])
  [some(first), some(second)] = layout.joint_names else panic("there's room for both")
  expect first.x < layout.joints[0].x and second.x > layout.joints[1].x
}

test "a label keeps clear of a support's mark" {
  sample = Sample {}.with_joints([("A", 0, 0), ("B", 0, 20), ("C", -2, -1.4), ("D", 2, -1.4)])
    .with_member("post", "A", "B")
    .with_member("pipe", "C", "D")
  expect Layout(parse(sample.json())).label_places[1].size == 1
  expect Layout(parse(sample.with_supports(["A"]).json())).label_places[1].is_empty()
}

test "the smallest and the largest frames fit" {
  tiny = (vec2(0.0, 0.0), vec2(0.0, 5e-324))
  huge = (vec2(-1e30, -1e30), vec2(1e30, 1e30))
  expect_tidy(layout_of([tiny]))
  expect_tidy(layout_of([huge]))
  huge_and_apart = (vec2(-1e30, -1e30), vec2(9e29, 1e30))
  expect_tidy(layout_of([tiny, tiny, huge_and_apart]))
}

test "any frame fits, and no labels overlap" (ends: List<[Signed; 4]>) {
  bars = ends
    .map(end => (vec2(F64(end[0]), F64(end[1])), vec2(F64(end[2]), F64(end[3]))))
    .filter(((from, to)) => from != to)  // A plan refuses a member with no length.
  var frame = List<(Vector, Vector)>()
  for bar in bars {
    // It also refuses a loose joint, so the frame grows by the members that don't make one.
    layout = layout_of(frame + [bar]) catch :loose_joint(_, _) { continue }
    expect_tidy(layout)
    frame.push(bar)
  }
}
