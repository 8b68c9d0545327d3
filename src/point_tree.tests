import random

test "the tree finds the same points as trying each one" (points: List<Point>, segment: Segment) {
  expect_as_plain(PointTree(points + [segment.from, segment.to]), segment)
}

test "it does so among thousands of points, in clusters of very different sizes" {
  var rng = random.new(1), found = 0
  points = List.filled_by(3000, _ => {
    size = F64(10).powi(rng.between(-3, 3))
    Point { x: size * F64(rng.between(-40, 40)), y: size * F64(rng.between(-40, 40)) }
  })

  tree = PointTree(points)
  for at in 1..300 {
    segment = Segment { from: points[at - 1], to: points[at] }
    expect_as_plain(tree, segment)
    found += tree.points_on(segment).size
  }

  expect found > 3000
}

fn expect_as_plain(tree: PointTree, segment: Segment) {
  all = List.filled_by(tree.points.size, at => Size(at))
  expect tree.points_on(segment).sorted() == all.filter(at => tree.points[at].lies_on(segment))
}
