// Runs with joints that only look joined, or that no member uses.
import server/scenarios { CommandResult, read_file, run_command, write_file }
import ../main { expect_steps, loose_joint_refusal, run_plan, saved_steps, step_names, with_plans }
import ../plan { Signed }
import ../samples { frame_json, portal_json, propped_json }

// A joint that no member uses, and the sample's joint that it comes before in the file.
data Spare { x: Signed, y: Signed, name_size: u8, before: u8 }

fn with_spares(source: Str, spares: [Spare]) -> Text {
  var changed = Text(source)
  for at, spare in spares {
    name = "spare{at}" + "w".repeat(spare.name_size)
    next = "\{\"name\": \"{Char('A' + spare.before % 6)}\""
    joint = "\{\"name\": \"{name}\", \"x\": {spare.x}, \"y\": {spare.y}}"
    changed = changed.replace(next, "{joint}, {next}")
  }

  changed
}

test "a corner that is named twice is refused, and halts once it's joined" with scenarios {
  with_plans(() => {
    expect run_plan(portal_json([("C2", 5, 3)], [("east", "C2", "D", 65, 100)]))
      == loose_joint_refusal("beam", "C2")
    expect_steps(portal_json([], [("east", "C", "D", 65, 100)]), 1, """
      == Step 0 of 1: intact frame

      member    axial  shear  moment  utilization  set by
      west     50.000  0.000   0.000        12.5%  axial
      beam    100.000  0.000   0.000        66.7%  axial
      east     65.000  0.000   0.000        65.0%  axial

      == HALTED before step 1 of 1: remove beam

      east would be at 115.0% of its axial capacity: 115.000 > 100.000

      """)
  })
}

test "a joint partway along a beam is refused, and halts once the beam is split" with scenarios {
  with_plans(() => {
    expect run_plan(propped_json([("beam", "B", "C", 80, 100)]))
      == loose_joint_refusal("beam", "midspan")
    split = propped_json([("beam-1", "B", "midspan", 80, 100), ("beam-2", "midspan", "C", 80, 100)])
    expect_steps(split, 1, """
      == Step 0 of 1: intact frame

      member    axial  shear  moment  utilization  set by
      west      0.000  0.000   0.000         0.0%
      beam-1   80.000  0.000   0.000        80.0%  axial
      beam-2   80.000  0.000   0.000        80.0%  axial
      east      0.000  0.000   0.000         0.0%
      post    120.000  0.000   0.000        30.0%  axial
      brace     0.000  0.000   0.000         0.0%

      == HALTED before step 1 of 1: remove post

      beam-1 would be at 120.0% of its axial capacity: 120.000 > 100.000
      beam-2 would be at 120.0% of its axial capacity: 120.000 > 100.000

      """)
  })
}

test "a joint that misses a member by under a thousandth of its length is refused" with scenarios {
  rafter = frame_json(
    [("A", 0, 0), ("ridge", 10, 4), ("foot", 3.333, 0), ("third", 3.333, 1.333)],
    [("rafter", "A", "ridge", 0, 100), ("strut", "foot", "third", 0, 100)],
    [],
  )
  portal = portal_json([("C2", 5.004, 3), ("D2", 5.004, 0)], [("east", "C2", "D2", 65, 100)])
  with_plans(() => {
    expect run_plan(rafter) == loose_joint_refusal("rafter", "third")
    expect run_plan(portal) == loose_joint_refusal("beam", "C2")
  })
}

test "a wider gap, crossed braces and twin members are accepted" with scenarios {
  source = portal_json(
    [("C2", 5.006, 3), ("D2", 5.006, -1)],
    [
      ("east", "C2", "D2", 65, 100),
      ("x1", "A", "C", 0, 100),
      ("x2", "B", "D", 0, 100),
      ("tie", "C", "B", 0, 100),
    ],
  )
  with_plans(() => {
    expect_steps(source, 0, """
      == Step 0 of 1: intact frame

      member    axial  shear  moment  utilization  set by
      west     50.000  0.000   0.000        12.5%  axial
      beam    100.000  0.000   0.000        66.7%  axial
      east     65.000  0.000   0.000        65.0%  axial
      x1        0.000  0.000   0.000         0.0%
      x2        0.000  0.000   0.000         0.0%
      tie       0.000  0.000   0.000         0.0%

      == Step 1 of 1: remove beam

      handed to        share    axial  shear  moment
      west             25.0%   25.000  0.000   0.000
      x1               25.0%   25.000  0.000   0.000
      x2               25.0%   25.000  0.000   0.000
      tie              25.0%   25.000  0.000   0.000
      (sum of shares)         100.000  0.000   0.000
      (removed load)          100.000  0.000   0.000

      member   axial  shear  moment  utilization  set by
      west    75.000  0.000   0.000        18.8%  axial
      beam     0.000  0.000   0.000      removed
      east    65.000  0.000   0.000        65.0%  axial
      x1      25.000  0.000   0.000        25.0%  axial
      x2      25.000  0.000   0.000        25.0%  axial
      tie     25.000  0.000   0.000        25.0%  axial

      Done. No member is above capacity at any step.

      """)
  })
}

test "an unused joint may lie on a member" with scenarios {
  source = portal_json(
    [("origin", -5000, -2000), ("mark", 2.5, 3), ("spare", 5, 3)],
    [("east", "C", "D", 65, 200)],
  )
  with_plans(() => {
    expect_steps(source, 0, """
      == Step 0 of 1: intact frame

      member    axial  shear  moment  utilization  set by
      west     50.000  0.000   0.000        12.5%  axial
      beam    100.000  0.000   0.000        66.7%  axial
      east     65.000  0.000   0.000        32.5%  axial

      == Step 1 of 1: remove beam

      handed to        share    axial  shear  moment
      west             50.0%   50.000  0.000   0.000
      east             50.0%   50.000  0.000   0.000
      (sum of shares)         100.000  0.000   0.000
      (removed load)          100.000  0.000   0.000

      member    axial  shear  moment  utilization  set by
      west    100.000  0.000   0.000        25.0%  axial
      beam      0.000  0.000   0.000      removed
      east    115.000  0.000   0.000        57.5%  axial

      Done. No member is above capacity at any step.

      """)
  })
}

test "a loose joint leaves the folder as it was, and any other refusal comes first" with scenarios {
  loose = portal_json([("C2", 5, 3)], [("east", "C2", "D", 65, 100)])
  refusal = loose_joint_refusal("beam", "C2")
  with_plans(() => {
    write_file("out/step-000.svg", loose)
    expect run_plan(loose) == refusal
    expect run_command("plan safe") == refusal  // That folder can't be used.
    expect run_command("out/step-000.svg out") == CommandResult {
      exit_code: 2,
      stderr: "stress-frames: the plan would be replaced by a picture\n",
    }

    expect run_plan(loose.replace(`["beam"]`, `["roof"]`)) == CommandResult {
      exit_code: 2,
      stderr: "stress-frames: order: there is no member named \"roof\"\n",
    }

    expect saved_steps() == [0] and read_file("out/step-000.svg") == loose
  })
}

test "joints that no member uses change nothing that is printed or drawn" (spares: List<Spare>)
    with scenarios {
  plan_name = each("safe", "unsafe")
  with_plans(() => {
    write_file("spares", with_spares(read_file(plan_name) else panic("it's a plan"), spares))
    expect run_command("spares out") == run_command("{plan_name} new")
    expect step_names("out") == step_names("new")
    for name in step_names("new") { expect read_file("out/{name}") == read_file("new/{name}") }
  })
}
