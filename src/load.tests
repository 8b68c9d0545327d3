const capacity = Load { axial: 100, shear: 50, moment: 20 }

test "a load at capacity is within it, and the next number up is not" {
  expect capacity.is_within(capacity)

  over = each(
    Load { ..capacity, axial: capacity.axial.nextafter(1000) },
    Load { ..capacity, shear: capacity.shear.nextafter(1000) },
    Load { ..capacity, moment: capacity.moment.nextafter(1000) },
  )

  expect not over.is_within(capacity)
  expect not (-over).is_within(capacity)
  expect over.utilization(capacity).ratio > 1
}

test "a force that isn't a number is never within capacity" {
  expect not Load { ..no_load, shear: F64.nan() }.is_within(capacity)
}

test "utilization is that of the force closest to its capacity" {
  expect Load { axial: 50, shear: 5, moment: 15 }.utilization(capacity)
    == Utilization { force: :moment, ratio: 0.75 }
  expect Load { axial: 10, shear: -25, moment: 1 }.utilization(capacity)
    == Utilization { force: :shear, ratio: 0.5 }
  expect capacity.utilization(capacity) == Utilization { force: :axial, ratio: 1 }
  expect no_load.utilization(capacity).ratio == 0
}
