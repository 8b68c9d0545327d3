// Runs that take several members out in one step.
import server/scenarios { run_command, write_file }
import ../builder { Sample }
import ../main { expect_same_pictures, expect_steps, refusal, run_plan, saved_steps, with_command }
import ../samples { portal, portal_corners, post }

// A portal with two braces that cross.
fn braced_portal(beam_capacity: F64, order: Str) -> Sample {
  portal([3, 2, 5], [400, beam_capacity, 400])
    .with_member("brace-1", "A", "C", capacity: 400)
    .with_member("brace-2", "D", "B", capacity: 400)
    .with_load("west", axial: -120)
    .with_load("beam", shear: 20, moment: 10)
    .with_load("east", axial: -100)
    .with_load("brace-1", axial: 80)
    .with_load("brace-2", axial: -40, shear: 10)
    .with_order(order)
}

// A portal with no loads, and a post from G up to H that stands apart from it.
fn portal_and_post(post_capacity: F64) -> Sample {
  portal([3, 2, 3], [400, 200, 400])
    .with_joints([("G", 10, 0), ("H", 10, 2)])
    .with_member("post", "G", "H", capacity: post_capacity)
}

// The same with a mast as well, and with loads that only the portal can hand on.
fn portal_and_two_posts(order: Str) -> Sample {
  portal_and_post(100)
    .with_joints([("K", 12, 0), ("N", 12, 2)])
    .with_member("mast", "K", "N", capacity: 400)
    .with_load("west", axial: -60)
    .with_load("post", axial: -5)
    .with_load("mast", axial: -12, moment: 3)
    .with_order(order)
}

test "a list is one step, with a handover for each of its members" with scenarios {
  with_command(() => {
    expect_steps(braced_portal(200, `["brace-1", "brace-2"]`), 0, """
      == Step 0 of 1: intact frame

      member     axial   shear  moment  utilization  set by
      west     120.000   0.000   0.000        30.0%  axial
      beam       0.000  20.000  10.000        20.0%  shear
      east     100.000   0.000   0.000        25.0%  axial
      brace-1   80.000   0.000   0.000        20.0%  axial
      brace-2   40.000  10.000   0.000        10.0%  axial

      == Step 1 of 1: remove brace-1, brace-2

      From brace-1:
      handed to        share   axial  shear  moment
      west             30.0%  24.000  0.000   0.000
      beam             20.0%  16.000  0.000   0.000
      east             50.0%  40.000  0.000   0.000
      (sum of shares)         80.000  0.000   0.000
      (removed load)          80.000  0.000   0.000

      From brace-2:
      handed to        share   axial   shear  moment
      west             30.0%  12.000   3.000   0.000
      beam             20.0%   8.000   2.000   0.000
      east             50.0%  20.000   5.000   0.000
      (sum of shares)         40.000  10.000   0.000
      (removed load)          40.000  10.000   0.000

      member     axial   shear  moment  utilization  set by
      west     156.000   3.000   0.000        39.0%  axial
      beam      24.000  22.000  10.000        22.0%  shear
      east     160.000   5.000   0.000        40.0%  axial
      brace-1    0.000   0.000   0.000      removed
      brace-2    0.000   0.000   0.000      removed

      Done. No member is above capacity at any step.

      """)
    expect saved_steps() == [0, 1]
  })
}

test "a list halts as a whole, though either of its members could come out alone" with scenarios {
  with_command(() => {
    expect run_plan(braced_portal(20, each(`"brace-1"`, `"brace-2"`))).exit_code == 0
    expect_steps(braced_portal(20, `["brace-2", "brace-1"]`), 1, """
      == Step 0 of 1: intact frame

      member     axial   shear  moment  utilization  set by
      west     120.000   0.000   0.000        30.0%  axial
      beam       0.000  20.000  10.000        20.0%  shear
      east     100.000   0.000   0.000        25.0%  axial
      brace-1   80.000   0.000   0.000        20.0%  axial
      brace-2   40.000  10.000   0.000        10.0%  axial

      == HALTED before step 1 of 1: remove brace-2, brace-1

      beam would be at 120.0% of its axial capacity: 24.000 > 20.000

      """)
    expect saved_steps() == [0]
    expect run_command("plan out").stderr
      == "stress-frames: halted before step 1: removing brace-2, brace-1 would overload beam\n"
  })
}

test "a list of one is printed and drawn as that name alone is" with scenarios {
  (listed, alone) = each(
    (braced_portal(200, `["brace-1"], "brace-2"`), braced_portal(200, `"brace-1", "brace-2"`)),
    (portal_and_two_posts(`"west", ["post"]`), portal_and_two_posts(`"west", "post"`)),
  )
  with_command(() => {
    write_file("alone", alone.json())
    expect run_plan(listed) == run_command("alone new")
    expect_same_pictures()
  })
}

test "a list may hand loads to props and to the ground, and may remove props" with scenarios {
  sample = portal_and_post(400)
    .with_joints([("E", -3, 0), ("F", 8, 0)])
    .with_supports(["A", "D", "E", "F", "G"])
    .with_prop("P1", "E", "B", stiffness: 2, capacity: 400)
    .with_prop("P2", "F", "C", stiffness: 8, capacity: 400)
    .with_load("west", axial: -120)
    .with_load("beam", shear: 20)
    .with_load("east", axial: -100)
    .with_load("post", axial: -8)
    .with_order(`{"install": "P1"}, {"install": "P2"}, ["east", "post", "west"], ["P2", "P1"]`)
  with_command(() => expect_steps(sample, 1, """
    == Step 0 of 4: intact frame

    member    axial   shear  moment  utilization  set by
    west    120.000   0.000   0.000        30.0%  axial
    beam      0.000  20.000   0.000        20.0%  shear
    east    100.000   0.000   0.000        25.0%  axial
    post      8.000   0.000   0.000         2.0%  axial

    == Step 1 of 4: install P1

    member    axial   shear  moment  utilization  set by
    west    120.000   0.000   0.000        30.0%  axial
    beam      0.000  20.000   0.000        20.0%  shear
    east    100.000   0.000   0.000        25.0%  axial
    post      8.000   0.000   0.000         2.0%  axial
    P1        0.000   0.000   0.000         0.0%

    == Step 2 of 4: install P2

    member    axial   shear  moment  utilization  set by
    west    120.000   0.000   0.000        30.0%  axial
    beam      0.000  20.000   0.000        20.0%  shear
    east    100.000   0.000   0.000        25.0%  axial
    post      8.000   0.000   0.000         2.0%  axial
    P1        0.000   0.000   0.000         0.0%
    P2        0.000   0.000   0.000         0.0%

    == Step 3 of 4: remove east, post, west

    From east:
    handed to        share    axial  shear  moment
    beam             20.0%   20.000  0.000   0.000
    P2               80.0%   80.000  0.000   0.000
    (sum of shares)         100.000  0.000   0.000
    (removed load)          100.000  0.000   0.000

    From post:
    handed to         share  axial  shear  moment
    (ground)         100.0%  8.000  0.000   0.000
    (sum of shares)          8.000  0.000   0.000
    (removed load)           8.000  0.000   0.000

    From west:
    handed to        share    axial  shear  moment
    beam             50.0%   60.000  0.000   0.000
    P1               50.0%   60.000  0.000   0.000
    (sum of shares)         120.000  0.000   0.000
    (removed load)          120.000  0.000   0.000

    member   axial   shear  moment  utilization  set by
    west     0.000   0.000   0.000      removed
    beam    80.000  20.000   0.000        40.0%  axial
    east     0.000   0.000   0.000      removed
    post     0.000   0.000   0.000      removed
    P1      60.000   0.000   0.000        15.0%  axial
    P2      80.000   0.000   0.000        20.0%  axial

    == HALTED before step 4 of 4: remove P2, P1

    beam would be at 110.0% of its axial capacity: 220.000 > 200.000
    beam would have no path to the ground.

    """))
}

test "a list's halt names each member whose load nothing can take" with scenarios {
  with_command(() => {
    expect_steps(portal_and_two_posts(`["mast", "west", "post"]`), 1, """
      == Step 0 of 1: intact frame

      member   axial  shear  moment  utilization  set by
      west    60.000  0.000   0.000        15.0%  axial
      beam     0.000  0.000   0.000         0.0%
      east     0.000  0.000   0.000         0.0%
      post     5.000  0.000   0.000         5.0%  axial
      mast    12.000  0.000   3.000         3.0%  axial

      == HALTED before step 1 of 1: remove mast, west, post

      No standing neighbor can take mast's axial load of 12.000.
      No standing neighbor can take mast's moment load of 3.000.
      No standing neighbor can take post's axial load of 5.000.

      """)
    expect run_command("plan out").stderr
      == "stress-frames: halted before step 1: removing mast, west, post would "
        + "leave the load of mast, post with no neighbor to take it\n"
    expect run_plan(portal_and_two_posts(`["west", "post"]`)).stdout
      .ends_with("post\n\nNo standing neighbor can take post's axial load of 5.000.\n")
  })
}

test "a list can't drop a load from mid-air" with scenarios {
  cantilever = post(capacity: 100)
    .with_joints([("C", 3, 1), ("D", 6, 1)])
    .with_member("arm", "B", "C")
    .with_member("tip", "C", "D")
    .with_supports(["A"])
    .with_load("post", axial: 50)
    .with_load("arm", axial: 10)
    .with_load("tip", axial: 80)
  with_command(() => {
    expect run_plan(cantilever.removing(["tip", "arm"])).stdout
      .contains("post would be at 140.0% of its axial capacity")
    expect_steps(cantilever.removing_together(["tip", "arm"]), 1, """
      == Step 0 of 1: intact frame

      member   axial  shear  moment  utilization  set by
      post    50.000  0.000   0.000        50.0%  axial
      arm     10.000  0.000   0.000        10.0%  axial
      tip     80.000  0.000   0.000        80.0%  axial

      == HALTED before step 1 of 1: remove tip, arm

      No standing neighbor can take tip's axial load of 80.000.

      """)
    expect run_command("plan out").stderr
      == "stress-frames: halted before step 1: removing tip, arm would "
        + "leave the load of tip with no neighbor to take it\n"
  })
}

test "a list that clears a frame halts for its loaded beams, and not for its columns"
    with scenarios {
  sample = portal_corners()
    .with_joints([("G", 10, 0), ("H", 10, 2)])
    .with_member("west", "A", "B")
    .with_member("beam-1", "B", "C")
    .with_member("middle", "D", "C")
    .with_member("beam-2", "C", "H")
    .with_member("east", "G", "H")
    .with_supports(["A", "D", "G"])
    .with_load("west", axial: -40)
    .with_load("middle", axial: -70)
    .with_load("east", axial: -30)
    .with_load("beam-1", shear: 20, moment: -35)
    .with_load("beam-2", shear: 15)
    .removing_together(["east", "beam-2", "middle", "beam-1", "west"])
  with_command(() => expect_steps(sample, 1, """
    == Step 0 of 1: intact frame

    member   axial   shear  moment  utilization  set by
    west    40.000   0.000   0.000        40.0%  axial
    beam-1   0.000  20.000  35.000        35.0%  moment
    middle  70.000   0.000   0.000        70.0%  axial
    beam-2   0.000  15.000   0.000        15.0%  shear
    east    30.000   0.000   0.000        30.0%  axial

    == HALTED before step 1 of 1: remove east, beam-2, middle, beam-1, west

    No standing neighbor can take beam-2's shear load of 15.000.
    No standing neighbor can take beam-1's shear load of 20.000.
    No standing neighbor can take beam-1's moment load of 35.000.

    """))
}

test "a beam with no load may go with its columns, and hands the ground nothing" with scenarios {
  sample = portal(stiffness: [3, 2, 3])
    .with_supports(["A", "D"])
    .with_load("west", axial: -40)
    .with_load("east", axial: -30, moment: 10)
    .removing_together(["west", "beam", "east"])
  with_command(() => expect_steps(sample, 0, """
    == Step 0 of 1: intact frame

    member   axial  shear  moment  utilization  set by
    west    40.000  0.000   0.000        40.0%  axial
    beam     0.000  0.000   0.000         0.0%
    east    30.000  0.000  10.000        30.0%  axial

    == Step 1 of 1: remove west, beam, east

    From west:
    handed to         share   axial  shear  moment
    (ground)         100.0%  40.000  0.000   0.000
    (sum of shares)          40.000  0.000   0.000
    (removed load)           40.000  0.000   0.000

    From beam:
    handed to        share  axial  shear  moment
    (sum of shares)         0.000  0.000   0.000
    (removed load)          0.000  0.000   0.000

    From east:
    handed to         share   axial  shear  moment
    (ground)         100.0%  30.000  0.000  10.000
    (sum of shares)          30.000  0.000  10.000
    (removed load)           30.000  0.000  10.000

    member  axial  shear  moment  utilization  set by
    west    0.000  0.000   0.000      removed
    beam    0.000  0.000   0.000      removed
    east    0.000  0.000   0.000      removed

    Done. No member is above capacity at any step.
    Every standing member has a path to the ground at every step.

    """))
}

test "a bad list is refused before anything is shown" with scenarios {
  (order, fault) = each(
    ("[]", `"order[0]": must name at least one member or prop`),
    (`"brace-1", ["brace-2", "brace-1"]`, `order: member "brace-1" is named more than once`),
    (`["brace-1", {"install": "P1"}]`, `"order[0][1]": must be a string`),
  )
  with_command(() => {
    expect run_plan(braced_portal(200, order)) == refusal("{fault}")
    expect saved_steps() == []
  })
}
