// Whole runs of plain frames: how they end, what they print, and what they refuse.
import server/scenarios { CommandResult, read_file, run_command, start_command, write_file }
import ../main {
  expect_steps, flat_prop_refusal, loose_joint_refusal, refusal, run_plan, saved_steps,
  with_command, with_plans,
}
import ../samples { portal }

fn headings(result: CommandResult) -> List<Text> {
  result.stdout.lines().filter(line => line.starts_with("== ")).map(line => Text(line))
}

test "a safe plan is followed to its end" with scenarios {
  with_plans(() => {
    result = run_command("safe out")
    expect result.exit_code == 0 and result.stderr == ""
    expect result.stdout.starts_with("Two bays\n")
    expect result.stdout.contains("within a relative tolerance of 1e-9.\n")
    expect headings(result) == ["== Step 0 of 1: intact frame", "== Step 1 of 1: remove left"]
    expect result.stdout.ends_with("\nDone. No member is above capacity at any step.\n")
    expect saved_steps() == [0, 1]
    expect read_file("out/step-001.svg") is some(svg) and svg.contains("Step 1 of 1: remove left")
  })
}

test "an unsafe plan stops before the step that would overload a member" with scenarios {
  with_plans(() => {
    result = run_command("unsafe out")
    expect result.exit_code == 1
    expect result.stderr
      == "stress-frames: halted before step 2: removing middle would overload right\n"
    expect headings(result) == [
      "== Step 0 of 3: intact frame",
      "== Step 1 of 3: remove left",
      "== HALTED before step 2 of 3: remove middle",
    ]

    expect saved_steps() == [0, 1]
  })
}

test "a frame that is overloaded from the start isn't shown at all" with scenarios {
  with_plans(() => {
    result = run_command("overloaded out")
    expect result.exit_code == 1
    expect headings(result) == ["== HALTED before step 0 of 1: intact frame"]
    expect saved_steps() == []
  })
}

test "bad input is refused before anything is shown" with scenarios {
  with_plans(() => {
    expect run_command("twice out") == refusal(`order: member "left" is named more than once`)

    expect run_command("x out") == refusal(`"x": no such file or folder`)
    expect saved_steps() == []
    expect run_command("").exit_code == 2
    expect run_command("--help").stdout.contains("usage")
  })
}

test "a report that nobody reads doesn't count as a success" with scenarios {
  with_plans(() => {
    process = start_command("safe out")
    process.close_output()
    expect process.wait_for_exit(1m) == 3
  })
}

test "a frame that is overloaded from the start has a line for each force that is over"
    with scenarios {
  sample = portal(stiffness: [3, 2, 1])
    .with_load("west", axial: -100.0001)
    .with_load("beam", axial: 100, shear: -130, moment: 250)
  with_command(() => {
    expect_steps(sample.removing(["east"]), 1, """
      == HALTED before step 0 of 1: intact frame

      west would be at just over 100% of its axial capacity: 100.0001 > 100
      beam would be at 130.0% of its shear capacity: 130.000 > 100.000
      beam would be at 250.0% of its moment capacity: 250.000 > 100.000

      """)
    expect run_command("plan out").stderr
      == "stress-frames: halted before step 0: the intact frame's loads would overload west, beam\n"
  })
}

test "entries add up with their signs, a tie goes to the first force, and 100% is allowed"
    with scenarios {
  sample = portal(stiffness: [3, 2, 1])
    .with_load("west", axial: -90, shear: 10)
    .with_load("beam", axial: 80, shear: 80, moment: -40)
    .with_load("west", axial: 50, moment: -10)
    .with_load("west", shear: 20, moment: -60)
  with_command(() => expect_steps(sample.removing(["beam"]), 0, """
    == Step 0 of 1: intact frame

    member   axial   shear  moment  utilization  set by
    west    40.000  30.000  70.000        70.0%  moment
    beam    80.000  80.000  40.000        80.0%  axial
    east     0.000   0.000   0.000         0.0%

    == Step 1 of 1: remove beam

    handed to        share   axial   shear  moment
    west             75.0%  60.000  60.000  30.000
    east             25.0%  20.000  20.000  10.000
    (sum of shares)         80.000  80.000  40.000
    (removed load)          80.000  80.000  40.000

    member    axial   shear   moment  utilization  set by
    west    100.000  90.000  100.000       100.0%  axial
    beam      0.000   0.000    0.000      removed
    east     20.000  20.000   10.000        20.0%  axial

    Done. No member is above capacity at any step.

    """))
}

test "small forces keep their digits in every table" with scenarios {
  sample =
    portal(stiffness: [3, 2, 1]).with_load("beam", axial: 0.0008, shear: 1.2e-05, moment: 0.004)
  with_command(() => expect_steps(sample.removing(["beam"]), 0, """
    == Step 0 of 1: intact frame

    member   axial     shear  moment  utilization  set by
    west     0.000     0.000   0.000         0.0%
    beam    0.0008  0.000012   0.004         0.0%  moment
    east     0.000     0.000   0.000         0.0%

    == Step 1 of 1: remove beam

    handed to        share   axial     shear  moment
    west             75.0%  0.0006  0.000009   0.003
    east             25.0%  0.0002  0.000003   0.001
    (sum of shares)         0.0008  0.000012   0.004
    (removed load)          0.0008  0.000012   0.004

    member   axial     shear  moment  utilization  set by
    west    0.0006  0.000009   0.003         0.0%  moment
    beam     0.000     0.000   0.000      removed
    east    0.0002  0.000003   0.001         0.0%  moment

    Done. No member is above capacity at any step.

    """))
}

test "a lone member may come out if it has no load, and halts the run if it has one"
    with scenarios {
  sample = portal(stiffness: [3, 2, 1]).with_load("west", axial: -60, moment: 8)
  with_command(() => {
    expect_steps(sample.removing(["beam", "east", "west"]), 1, """
      == Step 0 of 3: intact frame

      member   axial  shear  moment  utilization  set by
      west    60.000  0.000   8.000        60.0%  axial
      beam     0.000  0.000   0.000         0.0%
      east     0.000  0.000   0.000         0.0%

      == Step 1 of 3: remove beam

      handed to        share  axial  shear  moment
      west             75.0%  0.000  0.000   0.000
      east             25.0%  0.000  0.000   0.000
      (sum of shares)         0.000  0.000   0.000
      (removed load)          0.000  0.000   0.000

      member   axial  shear  moment  utilization  set by
      west    60.000  0.000   8.000        60.0%  axial
      beam     0.000  0.000   0.000      removed
      east     0.000  0.000   0.000         0.0%

      == Step 2 of 3: remove east

      handed to        share  axial  shear  moment
      (sum of shares)         0.000  0.000   0.000
      (removed load)          0.000  0.000   0.000

      member   axial  shear  moment  utilization  set by
      west    60.000  0.000   8.000        60.0%  axial
      beam     0.000  0.000   0.000      removed
      east     0.000  0.000   0.000      removed

      == HALTED before step 3 of 3: remove west

      No standing neighbor can take its axial load of 60.000.
      No standing neighbor can take its moment load of 8.000.

      """)
    expect run_command("plan out").stderr
      == "stress-frames: halted before step 3: "
        + "removing west would leave its load with no neighbor to take it\n"
  })
}

test "a bad order is reported first, then a flat prop, a plan in the way and a loose joint"
    with scenarios {
  loose = portal(stiffness: [3, 2, 1])
    .with_joints([("M", 2, 3), ("N", 2, 5)])
    .with_member("mast", "M", "N")
    .with_supports(["A", "D"])
    .removing(["beam"])
  flat = loose.with_prop("P1", "A", "D")
  with_command(() => {
    expect run_plan(flat.removing(["roof"])) == refusal(`order: there is no member named "roof"`)

    expect run_plan(flat) == flat_prop_refusal("P1")
    write_file("out/step-001.svg", flat.json())
    expect run_command("out/step-001.svg out") == flat_prop_refusal("P1")
    write_file("out/step-001.svg", loose.json())
    expect run_command("out/step-001.svg out") == refusal("the plan would be replaced by a picture")

    expect run_plan(loose) == loose_joint_refusal("beam", "M")
  })
}
