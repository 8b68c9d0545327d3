// Runs of frames that stand on supports.
import server/scenarios { run_command }
import ../main { expect_steps, run_plan, saved_steps, with_command }
import ../samples { loaded_portal, portal, portal_losing_beam }

test "a member that is in the air from the start halts the run, though it has no load"
    with scenarios {
  sample = portal_losing_beam(east_capacity: 200)
    .with_joints([("E", 7, 3), ("F", 9, 3)])
    .with_member("canopy", "E", "F")
  with_command(() => {
    expect_steps(sample.with_supports(["A"]), 1, """
      == HALTED before step 0 of 1: intact frame

      canopy would have no path to the ground.

      """)
    expect saved_steps() == []
    expect run_command("plan out").stderr
      == "stress-frames: halted before step 0: "
        + "the intact frame would leave canopy with no path to the ground\n"
    expect run_plan(sample.with_supports(["A", "D", "F"])).stdout.ends_with("""
      Done. No member is above capacity at any step.
      Every standing member has a path to the ground at every step.

      """)
  })
}

test "a frame on supports can be cleared, down to the ground" with scenarios {
  sample = loaded_portal().removing(["beam", "west", "east"])
  with_command(() => expect_steps(sample, 0, """
    == Step 0 of 3: intact frame

    member    axial   shear  moment  utilization  set by
    west    120.000   0.000   0.000        30.0%  axial
    beam      0.000  20.000  40.000        50.0%  moment
    east    100.000   0.000   0.000        20.0%  axial

    == Step 1 of 3: remove beam

    handed to        share  axial   shear  moment
    west             75.0%  0.000  15.000  30.000
    east             25.0%  0.000   5.000  10.000
    (sum of shares)         0.000  20.000  40.000
    (removed load)          0.000  20.000  40.000

    member    axial   shear  moment  utilization  set by
    west    120.000  15.000  30.000        37.5%  moment
    beam      0.000   0.000   0.000      removed
    east    100.000   5.000  10.000        20.0%  axial

    == Step 2 of 3: remove west

    handed to         share    axial   shear  moment
    (ground)         100.0%  120.000  15.000  30.000
    (sum of shares)          120.000  15.000  30.000
    (removed load)           120.000  15.000  30.000

    member    axial  shear  moment  utilization  set by
    west      0.000  0.000   0.000      removed
    beam      0.000  0.000   0.000      removed
    east    100.000  5.000  10.000        20.0%  axial

    == Step 3 of 3: remove east

    handed to         share    axial  shear  moment
    (ground)         100.0%  100.000  5.000  10.000
    (sum of shares)          100.000  5.000  10.000
    (removed load)           100.000  5.000  10.000

    member  axial  shear  moment  utilization  set by
    west    0.000  0.000   0.000      removed
    beam    0.000  0.000   0.000      removed
    east    0.000  0.000   0.000      removed

    Done. No member is above capacity at any step.
    Every standing member has a path to the ground at every step.

    """))
}

test "a member between two supports is allowed, and takes its share" with scenarios {
  sample = portal(stiffness: [3, 2, 3])
    .with_member("sill", "A", "D", stiffness: 6)
    .with_supports(["A", "D"])
    .with_load("west", axial: -40)
    .with_load("sill", shear: 10)
    .removing(["west"])
  with_command(() => expect_steps(sample, 0, """
    == Step 0 of 1: intact frame

    member   axial   shear  moment  utilization  set by
    west    40.000   0.000   0.000        40.0%  axial
    beam     0.000   0.000   0.000         0.0%
    east     0.000   0.000   0.000         0.0%
    sill     0.000  10.000   0.000        10.0%  shear

    == Step 1 of 1: remove west

    handed to        share   axial  shear  moment
    beam             25.0%  10.000  0.000   0.000
    sill             75.0%  30.000  0.000   0.000
    (sum of shares)         40.000  0.000   0.000
    (removed load)          40.000  0.000   0.000

    member   axial   shear  moment  utilization  set by
    west     0.000   0.000   0.000      removed
    beam    10.000   0.000   0.000        10.0%  axial
    east     0.000   0.000   0.000         0.0%
    sill    30.000  10.000   0.000        30.0%  axial

    Done. No member is above capacity at any step.
    Every standing member has a path to the ground at every step.

    """))
}
