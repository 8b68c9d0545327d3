fn point(x: F64, y: F64) -> Point { Point { x, y } }

test "a thousandth of the length counts beside a member and past its ends, at any scale" {
  unit = each(5e-324, 1e-170, 1e-6, 1.0, 1e25)
  origin = each(0.0, -3000.0)
  (cos, sin) = each((1.0, 0.0), (0.0, -1.0), (0.6, 0.8), (-0.8, 0.6))

  // The member is 10,000 long, so its reach is 10. Each place is a whole number of units.
  lies_on = each(true, false)
  (along, across) = if lies_on {
    each((0, 0), (10_000, 0), (5000, 5), (5000, -5), (-5, 5), (10_005, -5))
  } else {
    each((5000, 15), (5000, -15), (-15, 0), (10_015, 0), (-10, 5), (10_005, 10), (30_000, 0))
  }

  places = [(0, 0), (10_000, 0), (along, across)].map(
    ((a, b)) => point(
      (origin + F64(a) * cos - F64(b) * sin).round() * unit,
      (origin + F64(a) * sin + F64(b) * cos).round() * unit,
    )
  )
  expect places[2].lies_on(Segment { from: places[0], to: places[1] }) == lies_on
}

test "a member's ends are round" {
  beam = Segment { from: point(0, 0), to: point(1000, 0) }
  expect point(1000.7, 0.7).lies_on(beam) and point(-0.7, -0.7).lies_on(beam)
  expect not point(1000.71, 0.71).lies_on(beam) and not point(-0.71, -0.71).lies_on(beam)
}

test "the farthest point isn't on the shortest member" {
  speck = Segment { from: point(0, 0), to: point(each(0.0, 5e-324), 5e-324) }
  expect not point(each(0.0, 1e30, -1e30), each(1e30, -1e30)).lies_on(speck)
}
