// Runs with joints that only look joined, or that no member uses.
import server/scenarios { read_file, run_command, write_file }
import ../builder { Sample }
import ../main {
  expect_same_pictures, expect_steps, loose_joint_refusal, refusal, run_plan, saved_steps,
  with_command,
}
import ../plan { Signed }
import ../samples { portal_corners, portal_losing_beam, two_bays }

// A joint that no member uses, and the sample's joint that it comes before in the file.
data Spare { x: Signed, y: Signed, name_size: u8, before: u8 }

fn bays_with(spares: [Spare]) -> Sample {
  var sample = two_bays()
  for at, spare in spares {
    name = "spare{at}" + "w".repeat(spare.name_size)
    sample = sample.with_joint_before("{Char('A' + spare.before % 6)}", name, spare.x, spare.y)
  }

  sample
}

// The portal, whose east column ends at C2, a second joint at the very point of C.
fn portal_with_corner_twice() -> Sample {
  portal_losing_beam().with_joint("C2", 5, 3).with_ends("east", "C2", "D")
}

// A portal whose beam is met at "midspan" by a post, which is to be removed, and by a brace. Each
// length of the beam has a name and two ends.
fn portal_with_post(beam: [(Str, Str, Str)]) -> Sample {
  var sample = portal_corners()
    .with_joints([("midspan", 2.5, 3), ("N", 2.5, 0)])
    .with_member("west", "A", "B", capacity: 400)
  for (name, from, to) in beam {
    sample = sample.with_member(name, from, to).with_load(name, axial: 80)
  }

  sample
    .with_member("east", "C", "D", capacity: 400)
    .with_member("post", "N", "midspan", capacity: 400)
    .with_member("brace", "A", "midspan", capacity: 400)
    .with_load("post", axial: 120)
    .removing(["post"])
}

test "a corner that is named twice is refused, and halts once it's joined" with scenarios {
  with_command(() => {
    expect run_plan(portal_with_corner_twice()) == loose_joint_refusal("beam", "C2")
    expect_steps(portal_losing_beam(), 1, """
      == Step 0 of 1: intact frame

      member    axial  shear  moment  utilization  set by
      west     50.000  0.000   0.000        12.5%  axial
      beam    100.000  0.000   0.000        66.7%  axial
      east     65.000  0.000   0.000        65.0%  axial

      == HALTED before step 1 of 1: remove beam

      east would be at 115.0% of its axial capacity: 115.000 > 100.000

      """)
  })
}

test "a joint partway along a beam is refused, and halts once the beam is split" with scenarios {
  with_command(() => {
    expect run_plan(portal_with_post([("beam", "B", "C")]))
      == loose_joint_refusal("beam", "midspan")
    split = portal_with_post([("beam-1", "B", "midspan"), ("beam-2", "midspan", "C")])
    expect_steps(split, 1, """
      == Step 0 of 1: intact frame

      member    axial  shear  moment  utilization  set by
      west      0.000  0.000   0.000         0.0%
      beam-1   80.000  0.000   0.000        80.0%  axial
      beam-2   80.000  0.000   0.000        80.0%  axial
      east      0.000  0.000   0.000         0.0%
      post    120.000  0.000   0.000        30.0%  axial
      brace     0.000  0.000   0.000         0.0%

      == HALTED before step 1 of 1: remove post

      beam-1 would be at 120.0% of its axial capacity: 120.000 > 100.000
      beam-2 would be at 120.0% of its axial capacity: 120.000 > 100.000

      """)
  })
}

test "a joint that misses a member by under a thousandth of its length is refused" with scenarios {
  rafter = Sample {}.with_joints([
    ("A", 0, 0),
    ("ridge", 10, 4),
    ("foot", 3.333, 0),
    ("third", 3.333, 1.333),
  ])
    .with_member("rafter", "A", "ridge")
    .with_member("strut", "foot", "third")
  parted = portal_losing_beam()
    .with_joints([("C2", 5.004, 3), ("D2", 5.004, 0)])
    .with_ends("east", "C2", "D2")
  with_command(() => {
    expect run_plan(rafter) == loose_joint_refusal("rafter", "third")
    expect run_plan(parted) == loose_joint_refusal("beam", "C2")
  })
}

test "a wider gap, crossed braces and twin members are accepted" with scenarios {
  sample = portal_losing_beam()
    .with_joints([("C2", 5.006, 3), ("D2", 5.006, -1)])
    .with_ends("east", "C2", "D2")
    .with_member("x1", "A", "C")
    .with_member("x2", "B", "D")
    .with_member("tie", "C", "B")
  with_command(() => {
    expect_steps(sample, 0, """
      == Step 0 of 1: intact frame

      member    axial  shear  moment  utilization  set by
      west     50.000  0.000   0.000        12.5%  axial
      beam    100.000  0.000   0.000        66.7%  axial
      east     65.000  0.000   0.000        65.0%  axial
      x1        0.000  0.000   0.000         0.0%
      x2        0.000  0.000   0.000         0.0%
      tie       0.000  0.000   0.000         0.0%

      == Step 1 of 1: remove beam

      handed to        share    axial  shear  moment
      west             25.0%   25.000  0.000   0.000
      x1               25.0%   25.000  0.000   0.000
      x2               25.0%   25.000  0.000   0.000
      tie              25.0%   25.000  0.000   0.000
      (sum of shares)         100.000  0.000   0.000
      (removed load)          100.000  0.000   0.000

      member   axial  shear  moment  utilization  set by
      west    75.000  0.000   0.000        18.8%  axial
      beam     0.000  0.000   0.000      removed
      east    65.000  0.000   0.000        65.0%  axial
      x1      25.000  0.000   0.000        25.0%  axial
      x2      25.000  0.000   0.000        25.0%  axial
      tie     25.000  0.000   0.000        25.0%  axial

      Done. No member is above capacity at any step.

      """)
  })
}

test "an unused joint may lie on a member" with scenarios {
  sample = portal_losing_beam(east_capacity: 200)
    .with_joints([("origin", -5000, -2000), ("mark", 2.5, 3), ("spare", 5, 3)])
  with_command(() => {
    expect_steps(sample, 0, """
      == Step 0 of 1: intact frame

      member    axial  shear  moment  utilization  set by
      west     50.000  0.000   0.000        12.5%  axial
      beam    100.000  0.000   0.000        66.7%  axial
      east     65.000  0.000   0.000        32.5%  axial

      == Step 1 of 1: remove beam

      handed to        share    axial  shear  moment
      west             50.0%   50.000  0.000   0.000
      east             50.0%   50.000  0.000   0.000
      (sum of shares)         100.000  0.000   0.000
      (removed load)          100.000  0.000   0.000

      member    axial  shear  moment  utilization  set by
      west    100.000  0.000   0.000        25.0%  axial
      beam      0.000  0.000   0.000      removed
      east    115.000  0.000   0.000        57.5%  axial

      Done. No member is above capacity at any step.

      """)
  })
}

test "a loose joint leaves the folder as it was, and any other refusal comes first" with scenarios {
  loose = portal_with_corner_twice()
  refused = loose_joint_refusal("beam", "C2")
  with_command(() => {
    write_file("out/step-000.svg", loose.json())
    write_file("notes.txt", "mine")
    expect run_plan(loose) == refused
    expect run_command("plan notes.txt") == refused  // That folder can't be used.
    expect run_command("out/step-000.svg out") == refusal("the plan would be replaced by a picture")

    expect run_plan(loose.removing(["roof"])) == refusal(`order: there is no member named "roof"`)

    expect saved_steps() == [0] and read_file("out/step-000.svg") == loose.json()
  })
}

test "joints that no member uses change nothing that is printed or drawn" (spares: List<Spare>)
    with scenarios {
  order = each(`"left"`, `"left", "middle", "east"`)  // The second one halts.
  with_command(() => {
    write_file("plain", two_bays().with_order(order).json())
    expect run_plan(bays_with(spares).with_order(order)) == run_command("plain new")
    expect_same_pictures()
  })
}
