import ./load { no_load }
import ./plan { Positive, Signed }

// Shares a load among members with these stiffnesses.
fn share_among(carried: Load, stiffnesses: [Positive]) -> List<Share> {
  members = stiffnesses.map(stiffness => Member {
    name: "m",
    from: 0,
    to: 1,
    stiffness,
    capacity: Load { axial: 1, shear: 1, moment: 1 },
    initial_load: no_load,
  })

  share_out(carried, members, List.filled_by(members.size, at => Size(at)))
}

test "a neighbor that is three times as stiff takes three times as much of each force" {
  expect share_among(Load { axial: 100, shear: 8, moment: 40 }, [6, 2]) == [
    Share { member: 0, fraction: 0.75, load: Load { axial: 75, shear: 6, moment: 30 } },
    Share { member: 1, fraction: 0.25, load: Load { axial: 25, shear: 2, moment: 10 } },
  ]
}

test "no load needs no neighbors" { expect share_among(no_load, []) == [] }

test "shares add up for any load and stiffnesses" (
  force: Signed,
  first: Positive,
  others: List<Positive>,
) {
  shares = share_among(Load { ..no_load, shear: force.abs() }, [first] + others)
  var sum = 0.0
  for share in shares {
    expect 0 <= share.load.shear <= force.abs()
    sum += share.load.shear
  }

  expect (sum - force.abs()).abs() <= force.abs() * 1e-12 + 1e-300
}

test "shares add up at the ends of the ranges, and among many neighbors" {
  carried = Load { axial: 1e30, shear: 5e-324, moment: 0.1 }
  expect adds_up(share_among(carried, [1e-30, 1e30, 1e30, 3]), carried)
  expect adds_up(share_among(carried, List.filled(20_000, Positive(0.1))), carried)
}

test "the check notices a force that is lost or made up" {
  carried = Load { axial: 1, shear: 1, moment: 1 }
  wrong = each(1 - 2e-9, 1 + 2e-9, F64.nan())
  load = each(
    Load { ..carried, axial: wrong },
    Load { ..carried, shear: wrong },
    Load { ..carried, moment: wrong },
  )

  expect not adds_up([Share { member: 0, fraction: 1, load }], carried)
  expect not adds_up([], carried)
}

test "the check also covers forces that are too small for the proof" {
  carried = Load { ..no_load, axial: each(1e-11, 1e-100, 1e-280) }
  expect not adds_up([Share { member: 0, fraction: 1, load: carried * (1 - 2e-9) }], carried)
  expect adds_up(share_among(carried, [1e-30, 0.1, 3, 1e30]), carried)
}
