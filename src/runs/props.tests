// Runs that install and remove props.
import server/scenarios { run_command }
import ../main { expect_steps, flat_prop_refusal, refusal, run_plan, saved_steps, with_command }
import ../samples { loaded_portal, post, propped_annex }

test "a prop that isn't installed takes no share, holds nothing and isn't listed" with scenarios {
  sample = loaded_portal(beam_capacity: 128)
    .with_joint_before("A", "E", 0, 5)
    .with_member("sign", "E", "B")
    .with_member_first("sign")
    .with_supports(["A", "D", "F"])
    .with_prop("P1", "F", "C", stiffness: 4, capacity: 500)
    .removing(["west", "east"])
  with_command(() => expect_steps(sample, 1, """
    == Step 0 of 2: intact frame

    member    axial   shear  moment  utilization  set by
    sign      0.000   0.000   0.000         0.0%
    west    120.000   0.000   0.000        30.0%  axial
    beam      0.000  20.000  40.000        50.0%  moment
    east    100.000   0.000   0.000        20.0%  axial

    == Step 1 of 2: remove west

    handed to        share    axial  shear  moment
    sign             50.0%   60.000  0.000   0.000
    beam             50.0%   60.000  0.000   0.000
    (sum of shares)         120.000  0.000   0.000
    (removed load)          120.000  0.000   0.000

    member    axial   shear  moment  utilization  set by
    sign     60.000   0.000   0.000        60.0%  axial
    west      0.000   0.000   0.000      removed
    beam     60.000  20.000  40.000        50.0%  moment
    east    100.000   0.000   0.000        20.0%  axial

    == HALTED before step 2 of 2: remove east

    beam would be at 125.0% of its axial capacity: 160.000 > 128.000
    sign would have no path to the ground.
    beam would have no path to the ground.

    """))
}

test "props share the load once they're in, and are listed in the file's order" with scenarios {
  sample = loaded_portal(beam_capacity: 70)
    .with_supports(["A", "D", "F", "G"])
    .with_prop("P1", "F", "C", stiffness: 3, capacity: 300)
    .with_prop("P2", "G", "B", stiffness: 4, capacity: 200)
    .with_prop("spare", "A", "C", stiffness: 9)
    .with_order(`{"install": "P2"}, "west", {"install": "P1"}, "east"`)
  with_command(() => expect_steps(sample, 0, """
    == Step 0 of 4: intact frame

    member    axial   shear  moment  utilization  set by
    west    120.000   0.000   0.000        30.0%  axial
    beam      0.000  20.000  40.000        50.0%  moment
    east    100.000   0.000   0.000        20.0%  axial

    == Step 1 of 4: install P2

    member    axial   shear  moment  utilization  set by
    west    120.000   0.000   0.000        30.0%  axial
    beam      0.000  20.000  40.000        50.0%  moment
    east    100.000   0.000   0.000        20.0%  axial
    P2        0.000   0.000   0.000         0.0%

    == Step 2 of 4: remove west

    handed to        share    axial  shear  moment
    beam             20.0%   24.000  0.000   0.000
    P2               80.0%   96.000  0.000   0.000
    (sum of shares)         120.000  0.000   0.000
    (removed load)          120.000  0.000   0.000

    member    axial   shear  moment  utilization  set by
    west      0.000   0.000   0.000      removed
    beam     24.000  20.000  40.000        50.0%  moment
    east    100.000   0.000   0.000        20.0%  axial
    P2       96.000   0.000   0.000        48.0%  axial

    == Step 3 of 4: install P1

    member    axial   shear  moment  utilization  set by
    west      0.000   0.000   0.000      removed
    beam     24.000  20.000  40.000        50.0%  moment
    east    100.000   0.000   0.000        20.0%  axial
    P1        0.000   0.000   0.000         0.0%
    P2       96.000   0.000   0.000        48.0%  axial

    == Step 4 of 4: remove east

    handed to        share    axial  shear  moment
    beam             25.0%   25.000  0.000   0.000
    P1               75.0%   75.000  0.000   0.000
    (sum of shares)         100.000  0.000   0.000
    (removed load)          100.000  0.000   0.000

    member   axial   shear  moment  utilization  set by
    west     0.000   0.000   0.000      removed
    beam    49.000  20.000  40.000        70.0%  axial
    east     0.000   0.000   0.000      removed
    P1      75.000   0.000   0.000        25.0%  axial
    P2      96.000   0.000   0.000        48.0%  axial

    Done. No member is above capacity at any step.
    Every standing member has a path to the ground at every step.
    Props left standing: P1, P2.

    """))
}

test "taking a prop out can overload a member" with scenarios {
  sample = loaded_portal(beam_capacity: 80)
    .with_supports(["A", "D", "G"])
    .with_prop("P2", "G", "B", stiffness: 4, capacity: 200)
    .with_order(`{"install": "P2"}, "west", "P2"`)
  with_command(() => {
    expect_steps(sample, 1, """
      == Step 0 of 3: intact frame

      member    axial   shear  moment  utilization  set by
      west    120.000   0.000   0.000        30.0%  axial
      beam      0.000  20.000  40.000        50.0%  moment
      east    100.000   0.000   0.000        20.0%  axial

      == Step 1 of 3: install P2

      member    axial   shear  moment  utilization  set by
      west    120.000   0.000   0.000        30.0%  axial
      beam      0.000  20.000  40.000        50.0%  moment
      east    100.000   0.000   0.000        20.0%  axial
      P2        0.000   0.000   0.000         0.0%

      == Step 2 of 3: remove west

      handed to        share    axial  shear  moment
      beam             20.0%   24.000  0.000   0.000
      P2               80.0%   96.000  0.000   0.000
      (sum of shares)         120.000  0.000   0.000
      (removed load)          120.000  0.000   0.000

      member    axial   shear  moment  utilization  set by
      west      0.000   0.000   0.000      removed
      beam     24.000  20.000  40.000        50.0%  moment
      east    100.000   0.000   0.000        20.0%  axial
      P2       96.000   0.000   0.000        48.0%  axial

      == HALTED before step 3 of 3: remove P2

      beam would be at 150.0% of its axial capacity: 120.000 > 80.000

      """)
    expect run_command("plan out").stderr
      == "stress-frames: halted before step 3: removing P2 would overload beam\n"
  })
}

test "the last prop hands its load to the ground, and none is left standing" with scenarios {
  sample = post(capacity: 100)
    .with_joint("G", 2, 0)
    .with_supports(["G", "A"])
    .with_prop("raker", "G", "B", capacity: 80)
    .with_load("post", axial: -60, moment: 8)
    .with_order(`{"install": "raker"}, "post", "raker"`)
  with_command(() => expect_steps(sample, 0, """
    == Step 0 of 3: intact frame

    member   axial  shear  moment  utilization  set by
    post    60.000  0.000   8.000        60.0%  axial

    == Step 1 of 3: install raker

    member   axial  shear  moment  utilization  set by
    post    60.000  0.000   8.000        60.0%  axial
    raker    0.000  0.000   0.000         0.0%

    == Step 2 of 3: remove post

    handed to         share   axial  shear  moment
    raker            100.0%  60.000  0.000   8.000
    (sum of shares)          60.000  0.000   8.000
    (removed load)           60.000  0.000   8.000

    member   axial  shear  moment  utilization  set by
    post     0.000  0.000   0.000      removed
    raker   60.000  0.000   8.000        75.0%  axial

    == Step 3 of 3: remove raker

    handed to         share   axial  shear  moment
    (ground)         100.0%  60.000  0.000   8.000
    (sum of shares)          60.000  0.000   8.000
    (removed load)           60.000  0.000   8.000

    member  axial  shear  moment  utilization  set by
    post    0.000  0.000   0.000      removed
    raker   0.000  0.000   0.000      removed

    Done. No member is above capacity at any step.
    Every standing member has a path to the ground at every step.

    """))
}

test "a prop with nothing to bear on halts the run, with a line for each such end" with scenarios {
  sample = loaded_portal()
    .with_prop("P1", "F", "C", stiffness: 3, capacity: 300)
    .with_order(`"beam", "east", {"install": "P1"}`)
  with_command(() => {
    expect_steps(sample, 1, """
      == Step 0 of 3: intact frame

      member    axial   shear  moment  utilization  set by
      west    120.000   0.000   0.000        30.0%  axial
      beam      0.000  20.000  40.000        50.0%  moment
      east    100.000   0.000   0.000        20.0%  axial

      == Step 1 of 3: remove beam

      handed to        share  axial   shear  moment
      west             75.0%  0.000  15.000  30.000
      east             25.0%  0.000   5.000  10.000
      (sum of shares)         0.000  20.000  40.000
      (removed load)          0.000  20.000  40.000

      member    axial   shear  moment  utilization  set by
      west    120.000  15.000  30.000        37.5%  moment
      beam      0.000   0.000   0.000      removed
      east    100.000   5.000  10.000        20.0%  axial

      == Step 2 of 3: remove east

      handed to         share    axial  shear  moment
      (ground)         100.0%  100.000  5.000  10.000
      (sum of shares)          100.000  5.000  10.000
      (removed load)           100.000  5.000  10.000

      member    axial   shear  moment  utilization  set by
      west    120.000  15.000  30.000        37.5%  moment
      beam      0.000   0.000   0.000      removed
      east      0.000   0.000   0.000      removed

      == HALTED before step 3 of 3: install P1

      P1 would have nothing to bear on at joint F.
      P1 would have nothing to bear on at joint C.

      """)
    expect run_command("plan out").stderr
      == "stress-frames: halted before step 3: "
        + "installing P1 would leave it with nothing to bear on at joint F or joint C\n"
    expect saved_steps() == [0, 1, 2]
  })
}

test "an order that removes a prop before installing it is refused" with scenarios {
  sample = loaded_portal()
    .with_supports(["A", "D", "F"])
    .with_prop("P1", "F", "C", stiffness: 3, capacity: 300)
    .with_order(`"P1", {"install": "P1"}`)
  with_command(() => {
    expect run_plan(sample) == refusal(`order: prop "P1" is removed before it is installed`)
  })
}

test "a prop that lies between two supports is refused, installed or not" with scenarios {
  sample = propped_annex().with_ends("P1", "D0", "C0")
  with_command(() => {
    expect run_plan(sample) == flat_prop_refusal("P1")
    expect run_plan(sample.removing(["brace-1", "brace-2", "col-B1", "col-C1"]))
      == flat_prop_refusal("P1")
    expect saved_steps() == []
  })
}
