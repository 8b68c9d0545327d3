import random

test "the tree finds the same points as trying each one" (points: List<Point>, segment: Segment) {
  expect_as_plain(PointTree(points + [segment.from, segment.to]), segment)
}

test "it does so among thousands of points, in clusters of very different sizes" {
  var rng = random.new(1), found = 0
  points = List.filled_by(3000, _ => {
    size = F64(10).powi(rng.between(-3, 3))
    Point { x: size * F64(rng.between(-40, 40)), y: size * F64(rng.between(-40, 40)) }
  })

  tree = PointTree(points)
  for at in 1..300 {
    segment = Segment { from: points[at - 1], to: points[at] }
    expect_as_plain(tree, segment)
    found += tree.points_on(segment).size
  }

  expect found > 3000
}

test "the tree says which point is nearest a rectangle, as trying each one does" {
  var rng = random.new(1), nearest_count = 0
  points = List.filled_by(300, _ => Point { x: F64(rng.below(60)), y: F64(rng.below(60)) })
  tree = PointTree(points)
  for _ in 0..200 {
    low = Point { x: F64(rng.between(-9, 60)), y: F64(rng.between(-9, 60)) }
    high = Point { x: low.x + F64(rng.below(4)), y: low.y + F64(rng.below(4)) }
    squares = points.map(point => {
      (point.x - point.x.clamp(low.x, high.x)).powi(2)
        + (point.y - point.y.clamp(low.y, high.y)).powi(2)
    })

    for at, square in squares {
      is_nearest = squares.count(other => other <= square) == 1
      expect tree.is_nearest(at, Bounds { low, high }) == is_nearest
      if is_nearest { nearest_count += 1 }
    }
  }

  expect 100 < nearest_count < 200  // The rest are ties.
}

fn expect_as_plain(tree: PointTree, segment: Segment) {
  all = List.filled_by(tree.points.size, at => Size(at))
  expect tree.points_on(segment).sorted() == all.filter(at => tree.points[at].lies_on(segment))
}
