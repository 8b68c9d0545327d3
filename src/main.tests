// These tests run the real main on a simulated machine.
import file_details
import io
import random
import system
import server/scenarios {
  CommandResult, check_concurrent, main_host, read_file, run_command, start_command, write_file,
}
import ./drawn { expect_picture }
import ./layout { Layout }
import ./model {
  Bars, Corner, Frame, demolition, plan_json, random_bars, random_listed_frame,
  random_propped_frame,
}
import ./plan { Signed }
import ./printed { expect_report, expected_stderr }
import ./samples {
  JointRow, bar_json, braced_portal_json, frame_json, in_one_step, loaded_portal_json, portal_json,
  propped_annex, propped_json, site_json, stout_bar_json, two_bays_json, with_props, with_supports,
}
import ./seen { names_left_out }

fn with_plans(scene: fn()) {
  safe = two_bays_json(["left"])
  unsafe = two_bays_json(["left", "middle", "east"])
  twice = two_bays_json(["left", "left"])
  overloaded = safe.replace("-200", "-401")
  files: [(Str, [u8]); 4] = [
    ("safe", safe.bytes),
    ("unsafe", unsafe.bytes),
    ("twice", twice.bytes),
    ("overloaded", overloaded.bytes),
  ]

  scenarios.run(main, autostart: false, files: files, scene)
}

fn headings(result: CommandResult) -> List<Text> {
  result.stdout.lines().filter(line => line.starts_with("== ")).map(line => Text(line))
}

fn saved_steps() -> List<Int> {
  List
    .filled_by(5, step => Int(step))
    .filter(step => read_file("out/step-00{step}.svg") is not none)
}

test "a safe plan is followed to its end" with scenarios {
  with_plans(() => {
    result = run_command("safe out")
    expect result.exit_code == 0 and result.stderr == ""
    expect result.stdout.starts_with("Two bays\n")
    expect result.stdout.contains("within a relative tolerance of 1e-9.\n")
    expect headings(result) == ["== Step 0 of 1: intact frame", "== Step 1 of 1: remove left"]
    expect result.stdout.ends_with("\nDone. No member is above capacity at any step.\n")
    expect saved_steps() == [0, 1]
    expect read_file("out/step-001.svg") is some(svg) and svg.contains("Step 1 of 1: remove left")
  })
}

test "an unsafe plan stops before the step that would overload a member" with scenarios {
  with_plans(() => {
    result = run_command("unsafe out")
    expect result.exit_code == 1
    expect result.stderr
      == "stress-frames: halted before step 2: removing middle would overload right\n"
    expect headings(result) == [
      "== Step 0 of 3: intact frame",
      "== Step 1 of 3: remove left",
      "== HALTED before step 2 of 3: remove middle",
    ]

    expect saved_steps() == [0, 1]
  })
}

test "a frame that is overloaded from the start isn't shown at all" with scenarios {
  with_plans(() => {
    result = run_command("overloaded out")
    expect result.exit_code == 1
    expect headings(result) == ["== HALTED before step 0 of 1: intact frame"]
    expect saved_steps() == []
  })
}

test "bad input is refused before anything is shown" with scenarios {
  with_plans(() => {
    expect run_command("twice out") == CommandResult {
      exit_code: 2,
      stderr: "stress-frames: order: member \"left\" is named more than once\n",
    }

    expect run_command("x out")
      == CommandResult { exit_code: 2, stderr: "stress-frames: \"x\": no such file or folder\n" }
    expect saved_steps() == []
    expect run_command("").exit_code == 2
    expect run_command("--help").stdout.contains("usage")
  })
}

test "a report that nobody reads doesn't count as a success" with scenarios {
  with_plans(() => {
    process = start_command("safe out")
    process.close_output()
    expect process.wait_for_exit(1m) == 3
  })
}

test "no earlier picture is left to stand for a refused step" with scenarios {
  with_plans(() => {
    expect run_command("safe out").exit_code == 0
    write_file("out/step-002.svg", "old")
    write_file("out/step-notes.svg", "mine")
    expect run_command("overloaded out").exit_code == 1
    expect saved_steps() == []
    expect read_file("out/step-notes.svg") == "mine"
  })
}

fn make_link(target: Str, at: Str) {
  main_host().edit_disk(disk => with Fs, Disk, FileInfo, FileControl = edit disk {
    file_details.make_symlink(system.any_path(target), system.any_path(at))
  })
}

test "a link among the earlier pictures doesn't keep them there" with scenarios {
  with_plans(() => {
    write_file("kept.svg", "mine")
    write_file("out/step-003.svg", "old")
    make_link("../kept.svg", "out/step-002.svg")
    expect run_command("unsafe out").exit_code == 1
    expect saved_steps() == [0, 1]
    expect read_file("kept.svg") == "mine"
  })
}

test "an entry that can't be removed doesn't keep the earlier pictures there" with scenarios {
  with_plans(() => {
    write_file("out/step-002.svg/notes", "mine")
    write_file("out/step-003.svg", "old")
    expect run_command("unsafe out").exit_code == 3
    expect read_file("out/step-003.svg") is none
    expect read_file("out/step-002.svg/notes") == "mine"
  })
}

// What a folder may already have under a picture's name.
type Leftover =
  | picture
  | link_outside
  | link_inside
  | link_to_plan
  | link_to_nothing
  | link_to_itself
  | empty_folder
  | full_folder

fn leave(leftover: Leftover, name: Str) {
  path = "out/{name}"
  match leftover {
    :picture => write_file(path, "old")
    :link_outside => make_link("../kept.svg", path)
    :link_inside => make_link("kept.svg", path)
    :link_to_plan => make_link("plan.json", path)
    :link_to_nothing => make_link("nothing", path)
    :link_to_itself => make_link(name, path)
    :empty_folder => main_host().edit_disk(disk => { disk.folders[path] = true })
    :full_folder => write_file("{path}/notes", "mine")
  }
}

// The pictures' names that are taken in a folder, by a file or by anything else.
fn step_names(folder: Path) -> List<Text> {
  main_host().edit_disk(disk => with Fs, Disk, FileInfo, FileControl = edit disk {
    opened = io.Folder.open_to_read(folder)
    List.filled_by(5, step => "step-00{step}.svg").filter(name => opened.stat(name) is not none)
  })
}

test "whatever a folder held, a run leaves only its own pictures, and all of the user's files" (
  leftovers: [Leftover?; 5],
) with scenarios {
  plan_name = each("safe", "unsafe", "overloaded")
  with_plans(() => {
    source = read_file(plan_name) else panic("it's one of the plans")
    write_file("out/plan.json", source)
    var mine: List<Text> = ["kept.svg", "out/kept.svg"], blocked = List<Text>()
    for path in mine { write_file(path, "mine") }
    for step, entry in leftovers {
      name = "step-00{step}.svg"
      leave(entry else continue, name)
      if entry is some(:full_folder) {
        blocked.push(name)
        mine.push("out/{name}/notes")
      }
    }

    result = run_command("out/plan.json out")
    expect read_file("out/plan.json") == source
    for path in mine { expect read_file(path) == "mine" }
    if blocked.is_empty() {
      expect result == run_command("{plan_name} new")
      expect step_names("out") == step_names("new")
      for name in step_names("new") { expect read_file("out/{name}") == read_file("new/{name}") }
    } else {
      expect result.exit_code == 3 and result.stdout == "" and result.stderr.contains(blocked[0])
      expect step_names("out") == blocked
    }
  })
}

// A joint that no member uses, and the sample's joint that it comes before in the file.
data Spare { x: Signed, y: Signed, name_size: u8, before: u8 }

fn with_spares(source: Str, spares: [Spare]) -> Text {
  var changed = Text(source)
  for at, spare in spares {
    name = "spare{at}" + "w".repeat(spare.name_size)
    next = "\{\"name\": \"{Char('A' + spare.before % 6)}\""
    joint = "\{\"name\": \"{name}\", \"x\": {spare.x}, \"y\": {spare.y}}"
    changed = changed.replace(next, "{joint}, {next}")
  }

  changed
}

test "joints that no member uses change nothing that is printed or drawn" (spares: List<Spare>)
    with scenarios {
  plan_name = each("safe", "unsafe")
  with_plans(() => {
    write_file("spares", with_spares(read_file(plan_name) else panic("it's a plan"), spares))
    expect run_command("spares out") == run_command("{plan_name} new")
    expect step_names("out") == step_names("new")
    for name in step_names("new") { expect read_file("out/{name}") == read_file("new/{name}") }
  })
}

test "the plan itself is never removed" with scenarios {
  with_plans(() => {
    write_file("step-000.svg", two_bays_json([]))
    expect run_command("step-000.svg .").exit_code == 2
    expect read_file("step-000.svg") == two_bays_json([])
  })
}

test "a folder that is a file is reported, and left as it was" with scenarios {
  with_plans(() => {
    write_file("notes.txt", "mine\n")
    result = run_command("safe notes.txt")
    expect result.exit_code == 3 and result.stdout == "" and result.stderr.contains("notes.txt")
    expect read_file("notes.txt") == "mine\n"
  })
}

test "a folder that can't be used is reported" with scenarios {
  with_plans(() => {
    result = run_command("safe twice")
    expect result.exit_code == 3 and result.stdout == ""
  })
}

test "two runs in one folder don't mix their pictures" with scenarios {
  second = each("unsafe out", "overloaded out")
  with_plans(() => check_concurrent("safe out", second))
}

test "whatever the disk does, a run only succeeds once every picture is saved" with scenarios {
  with_plans(() => {
    var exit_code = 0
    simulate(() => exit_code = run_command("safe out").exit_code)
    if exit_code == 0 { expect saved_steps() == [0, 1] }
    expect run_command("safe out").exit_code == 0 and saved_steps() == [0, 1]
  })
}

fn run_plan(source: Str) -> CommandResult {
  write_file("plan", source)
  run_command("plan out")
}

fn expect_steps(source: Str, exit_code: Int, steps: Str) {
  heading = "The shares of each removed load add up to it, within a relative tolerance of 1e-9."
  result = run_plan(source)
  expect result.exit_code == exit_code
  expect result.stdout == "Demolition sequence\n{heading}\n\n{steps}"
}

// A portal whose members have stiffnesses of 3, 2 and 1, and can all take 100 of each force.
fn uneven_portal_json(loads: Str, order: Str) -> Text {
  members = [
    stout_bar_json("west", "A", "B", 3, 100),
    stout_bar_json("beam", "B", "C", 2, 100),
    stout_bar_json("east", "C", "D", 1, 100),
  ]

  site_json(members, loads, order)
}

test "a frame that is overloaded from the start has a line for each force that is over"
    with scenarios {
  loads = `
    {"member": "west", "axial": -100.0001},
    {"member": "beam", "axial": 100, "shear": -130, "moment": 250}
    `
  with_plans(() => {
    expect_steps(uneven_portal_json(loads, `"east"`), 1, """
      == HALTED before step 0 of 1: intact frame

      west would be at just over 100% of its axial capacity: 100.0001 > 100
      beam would be at 130.0% of its shear capacity: 130.000 > 100.000
      beam would be at 250.0% of its moment capacity: 250.000 > 100.000

      """)
    expect run_command("plan out").stderr
      == "stress-frames: halted before step 0: the intact frame's loads would overload west, beam\n"
  })
}

test "entries add up with their signs, a tie goes to the first force, and 100% is allowed"
    with scenarios {
  loads = `
    {"member": "west", "axial": -90, "shear": 10},
    {"member": "beam", "axial": 80, "shear": 80, "moment": -40},
    {"member": "west", "axial": 50, "moment": -10}, {"member": "west", "shear": 20, "moment": -60}
    `
  with_plans(() => expect_steps(uneven_portal_json(loads, `"beam"`), 0, """
    == Step 0 of 1: intact frame

    member   axial   shear  moment  utilization  set by
    west    40.000  30.000  70.000        70.0%  moment
    beam    80.000  80.000  40.000        80.0%  axial
    east     0.000   0.000   0.000         0.0%

    == Step 1 of 1: remove beam

    handed to        share   axial   shear  moment
    west             75.0%  60.000  60.000  30.000
    east             25.0%  20.000  20.000  10.000
    (sum of shares)         80.000  80.000  40.000
    (removed load)          80.000  80.000  40.000

    member    axial   shear   moment  utilization  set by
    west    100.000  90.000  100.000       100.0%  axial
    beam      0.000   0.000    0.000      removed
    east     20.000  20.000   10.000        20.0%  axial

    Done. No member is above capacity at any step.

    """))
}

test "small forces keep their digits in every table" with scenarios {
  loads = `{"member": "beam", "axial": 0.0008, "shear": 1.2e-05, "moment": 0.004}`
  with_plans(() => expect_steps(uneven_portal_json(loads, `"beam"`), 0, """
    == Step 0 of 1: intact frame

    member   axial     shear  moment  utilization  set by
    west     0.000     0.000   0.000         0.0%
    beam    0.0008  0.000012   0.004         0.0%  moment
    east     0.000     0.000   0.000         0.0%

    == Step 1 of 1: remove beam

    handed to        share   axial     shear  moment
    west             75.0%  0.0006  0.000009   0.003
    east             25.0%  0.0002  0.000003   0.001
    (sum of shares)         0.0008  0.000012   0.004
    (removed load)          0.0008  0.000012   0.004

    member   axial     shear  moment  utilization  set by
    west    0.0006  0.000009   0.003         0.0%  moment
    beam     0.000     0.000   0.000      removed
    east    0.0002  0.000003   0.001         0.0%  moment

    Done. No member is above capacity at any step.

    """))
}

test "a lone member may come out if it has no load, and halts the run if it has one"
    with scenarios {
  loads = `{"member": "west", "axial": -60, "moment": 8}`
  with_plans(() => {
    expect_steps(uneven_portal_json(loads, `"beam", "east", "west"`), 1, """
      == Step 0 of 3: intact frame

      member   axial  shear  moment  utilization  set by
      west    60.000  0.000   8.000        60.0%  axial
      beam     0.000  0.000   0.000         0.0%
      east     0.000  0.000   0.000         0.0%

      == Step 1 of 3: remove beam

      handed to        share  axial  shear  moment
      west             75.0%  0.000  0.000   0.000
      east             25.0%  0.000  0.000   0.000
      (sum of shares)         0.000  0.000   0.000
      (removed load)          0.000  0.000   0.000

      member   axial  shear  moment  utilization  set by
      west    60.000  0.000   8.000        60.0%  axial
      beam     0.000  0.000   0.000      removed
      east     0.000  0.000   0.000         0.0%

      == Step 2 of 3: remove east

      handed to        share  axial  shear  moment
      (sum of shares)         0.000  0.000   0.000
      (removed load)          0.000  0.000   0.000

      member   axial  shear  moment  utilization  set by
      west    60.000  0.000   8.000        60.0%  axial
      beam     0.000  0.000   0.000      removed
      east     0.000  0.000   0.000      removed

      == HALTED before step 3 of 3: remove west

      No standing neighbor can take its axial load of 60.000.
      No standing neighbor can take its moment load of 8.000.

      """)
    expect run_command("plan out").stderr
      == "stress-frames: halted before step 3: "
        + "removing west would leave its load with no neighbor to take it\n"
  })
}

test "a bad order is reported first, then a flat prop, a plan in the way and a loose joint"
    with scenarios {
  joints: List<JointRow> = [("M", 2, 3), ("N", 2, 5)]
  loose = with_supports(
    portal_json(joints, [("east", "C", "D", 0, 100), ("mast", "M", "N", 0, 100)]),
    ["A", "D"],
  )
  flat = with_props(loose, [stout_bar_json("P1", "A", "D", 1, 100)])
  with_plans(() => {
    expect run_plan(flat.replace(`["beam"]`, `["roof"]`)) == CommandResult {
      exit_code: 2,
      stderr: "stress-frames: order: there is no member named \"roof\"\n",
    }

    expect run_plan(flat) == flat_prop_refusal("P1")
    write_file("out/step-001.svg", flat)
    expect run_command("out/step-001.svg out") == flat_prop_refusal("P1")
    write_file("out/step-001.svg", loose)
    expect run_command("out/step-001.svg out") == CommandResult {
      exit_code: 2,
      stderr: "stress-frames: the plan would be replaced by a picture\n",
    }

    expect run_plan(loose) == loose_joint_refusal("beam", "M")
  })
}

fn loose_joint_refusal(member: Str, joint: Str) -> CommandResult {
  fault = "member \"{member}\": joint \"{joint}\" lies on it but is not one of its ends"
  remedy = "join them at one named joint, or move them apart"
  CommandResult { exit_code: 2, stderr: "stress-frames: {fault}; {remedy}\n" }
}

test "a corner that is named twice is refused, and halts once it's joined" with scenarios {
  with_plans(() => {
    expect run_plan(portal_json([("C2", 5, 3)], [("east", "C2", "D", 65, 100)]))
      == loose_joint_refusal("beam", "C2")
    expect_steps(portal_json([], [("east", "C", "D", 65, 100)]), 1, """
      == Step 0 of 1: intact frame

      member    axial  shear  moment  utilization  set by
      west     50.000  0.000   0.000        12.5%  axial
      beam    100.000  0.000   0.000        66.7%  axial
      east     65.000  0.000   0.000        65.0%  axial

      == HALTED before step 1 of 1: remove beam

      east would be at 115.0% of its axial capacity: 115.000 > 100.000

      """)
  })
}

test "a joint partway along a beam is refused, and halts once the beam is split" with scenarios {
  with_plans(() => {
    expect run_plan(propped_json([("beam", "B", "C", 80, 100)]))
      == loose_joint_refusal("beam", "midspan")
    split = propped_json([("beam-1", "B", "midspan", 80, 100), ("beam-2", "midspan", "C", 80, 100)])
    expect_steps(split, 1, """
      == Step 0 of 1: intact frame

      member    axial  shear  moment  utilization  set by
      west      0.000  0.000   0.000         0.0%
      beam-1   80.000  0.000   0.000        80.0%  axial
      beam-2   80.000  0.000   0.000        80.0%  axial
      east      0.000  0.000   0.000         0.0%
      post    120.000  0.000   0.000        30.0%  axial
      brace     0.000  0.000   0.000         0.0%

      == HALTED before step 1 of 1: remove post

      beam-1 would be at 120.0% of its axial capacity: 120.000 > 100.000
      beam-2 would be at 120.0% of its axial capacity: 120.000 > 100.000

      """)
  })
}

test "a joint that misses a member by under a thousandth of its length is refused" with scenarios {
  rafter = frame_json(
    [("A", 0, 0), ("ridge", 10, 4), ("foot", 3.333, 0), ("third", 3.333, 1.333)],
    [("rafter", "A", "ridge", 0, 100), ("strut", "foot", "third", 0, 100)],
    [],
  )
  portal = portal_json([("C2", 5.004, 3), ("D2", 5.004, 0)], [("east", "C2", "D2", 65, 100)])
  with_plans(() => {
    expect run_plan(rafter) == loose_joint_refusal("rafter", "third")
    expect run_plan(portal) == loose_joint_refusal("beam", "C2")
  })
}

test "a wider gap, crossed braces and twin members are accepted" with scenarios {
  source = portal_json(
    [("C2", 5.006, 3), ("D2", 5.006, -1)],
    [
      ("east", "C2", "D2", 65, 100),
      ("x1", "A", "C", 0, 100),
      ("x2", "B", "D", 0, 100),
      ("tie", "C", "B", 0, 100),
    ],
  )
  with_plans(() => {
    expect_steps(source, 0, """
      == Step 0 of 1: intact frame

      member    axial  shear  moment  utilization  set by
      west     50.000  0.000   0.000        12.5%  axial
      beam    100.000  0.000   0.000        66.7%  axial
      east     65.000  0.000   0.000        65.0%  axial
      x1        0.000  0.000   0.000         0.0%
      x2        0.000  0.000   0.000         0.0%
      tie       0.000  0.000   0.000         0.0%

      == Step 1 of 1: remove beam

      handed to        share    axial  shear  moment
      west             25.0%   25.000  0.000   0.000
      x1               25.0%   25.000  0.000   0.000
      x2               25.0%   25.000  0.000   0.000
      tie              25.0%   25.000  0.000   0.000
      (sum of shares)         100.000  0.000   0.000
      (removed load)          100.000  0.000   0.000

      member   axial  shear  moment  utilization  set by
      west    75.000  0.000   0.000        18.8%  axial
      beam     0.000  0.000   0.000      removed
      east    65.000  0.000   0.000        65.0%  axial
      x1      25.000  0.000   0.000        25.0%  axial
      x2      25.000  0.000   0.000        25.0%  axial
      tie     25.000  0.000   0.000        25.0%  axial

      Done. No member is above capacity at any step.

      """)
  })
}

test "an unused joint may lie on a member" with scenarios {
  source = portal_json(
    [("origin", -5000, -2000), ("mark", 2.5, 3), ("spare", 5, 3)],
    [("east", "C", "D", 65, 200)],
  )
  with_plans(() => {
    expect_steps(source, 0, """
      == Step 0 of 1: intact frame

      member    axial  shear  moment  utilization  set by
      west     50.000  0.000   0.000        12.5%  axial
      beam    100.000  0.000   0.000        66.7%  axial
      east     65.000  0.000   0.000        32.5%  axial

      == Step 1 of 1: remove beam

      handed to        share    axial  shear  moment
      west             50.0%   50.000  0.000   0.000
      east             50.0%   50.000  0.000   0.000
      (sum of shares)         100.000  0.000   0.000
      (removed load)          100.000  0.000   0.000

      member    axial  shear  moment  utilization  set by
      west    100.000  0.000   0.000        25.0%  axial
      beam      0.000  0.000   0.000      removed
      east    115.000  0.000   0.000        57.5%  axial

      Done. No member is above capacity at any step.

      """)
  })
}

test "a loose joint leaves the folder as it was, and any other refusal comes first" with scenarios {
  loose = portal_json([("C2", 5, 3)], [("east", "C2", "D", 65, 100)])
  refusal = loose_joint_refusal("beam", "C2")
  with_plans(() => {
    write_file("out/step-000.svg", loose)
    expect run_plan(loose) == refusal
    expect run_command("plan safe") == refusal  // That folder can't be used.
    expect run_command("out/step-000.svg out") == CommandResult {
      exit_code: 2,
      stderr: "stress-frames: the plan would be replaced by a picture\n",
    }

    expect run_plan(loose.replace(`["beam"]`, `["roof"]`)) == CommandResult {
      exit_code: 2,
      stderr: "stress-frames: order: there is no member named \"roof\"\n",
    }

    expect saved_steps() == [0] and read_file("out/step-000.svg") == loose
  })
}

test "a member that is in the air from the start halts the run, though it has no load"
    with scenarios {
  source = portal_json(
    [("E", 7, 3), ("F", 9, 3)],
    [("east", "C", "D", 65, 200), ("canopy", "E", "F", 0, 100)],
  )
  with_plans(() => {
    expect_steps(with_supports(source, ["A"]), 1, """
      == HALTED before step 0 of 1: intact frame

      canopy would have no path to the ground.

      """)
    expect saved_steps() == []
    expect run_command("plan out").stderr
      == "stress-frames: halted before step 0: "
        + "the intact frame would leave canopy with no path to the ground\n"
    expect run_plan(with_supports(source, ["A", "D", "F"])).stdout.ends_with("""
      Done. No member is above capacity at any step.
      Every standing member has a path to the ground at every step.

      """)
  })
}

test "a frame on supports can be cleared, down to the ground" with scenarios {
  source = loaded_portal_json(200, ["A", "D"], `"beam", "west", "east"`)
  with_plans(() => expect_steps(source, 0, """
    == Step 0 of 3: intact frame

    member    axial   shear  moment  utilization  set by
    west    120.000   0.000   0.000        30.0%  axial
    beam      0.000  20.000  40.000        50.0%  moment
    east    100.000   0.000   0.000        20.0%  axial

    == Step 1 of 3: remove beam

    handed to        share  axial   shear  moment
    west             75.0%  0.000  15.000  30.000
    east             25.0%  0.000   5.000  10.000
    (sum of shares)         0.000  20.000  40.000
    (removed load)          0.000  20.000  40.000

    member    axial   shear  moment  utilization  set by
    west    120.000  15.000  30.000        37.5%  moment
    beam      0.000   0.000   0.000      removed
    east    100.000   5.000  10.000        20.0%  axial

    == Step 2 of 3: remove west

    handed to         share    axial   shear  moment
    (ground)         100.0%  120.000  15.000  30.000
    (sum of shares)          120.000  15.000  30.000
    (removed load)           120.000  15.000  30.000

    member    axial  shear  moment  utilization  set by
    west      0.000  0.000   0.000      removed
    beam      0.000  0.000   0.000      removed
    east    100.000  5.000  10.000        20.0%  axial

    == Step 3 of 3: remove east

    handed to         share    axial  shear  moment
    (ground)         100.0%  100.000  5.000  10.000
    (sum of shares)          100.000  5.000  10.000
    (removed load)           100.000  5.000  10.000

    member  axial  shear  moment  utilization  set by
    west    0.000  0.000   0.000      removed
    beam    0.000  0.000   0.000      removed
    east    0.000  0.000   0.000      removed

    Done. No member is above capacity at any step.
    Every standing member has a path to the ground at every step.

    """))
}

test "a prop that isn't installed takes no share, holds nothing and isn't listed" with scenarios {
  source = with_props(
    loaded_portal_json(128, ["A", "D", "F"], `"west", "east"`)
      .replace(`"joints": [`, `"joints": [{"name": "E", "x": 0, "y": 5}, `)
      .replace(`"members": [`, "\"members\": [{bar_json("sign", "E", "B", 1, 100)}, "),
    [bar_json("P1", "F", "C", 4, 500)],
  )
  with_plans(() => expect_steps(source, 1, """
    == Step 0 of 2: intact frame

    member    axial   shear  moment  utilization  set by
    sign      0.000   0.000   0.000         0.0%
    west    120.000   0.000   0.000        30.0%  axial
    beam      0.000  20.000  40.000        50.0%  moment
    east    100.000   0.000   0.000        20.0%  axial

    == Step 1 of 2: remove west

    handed to        share    axial  shear  moment
    sign             50.0%   60.000  0.000   0.000
    beam             50.0%   60.000  0.000   0.000
    (sum of shares)         120.000  0.000   0.000
    (removed load)          120.000  0.000   0.000

    member    axial   shear  moment  utilization  set by
    sign     60.000   0.000   0.000        60.0%  axial
    west      0.000   0.000   0.000      removed
    beam     60.000  20.000  40.000        50.0%  moment
    east    100.000   0.000   0.000        20.0%  axial

    == HALTED before step 2 of 2: remove east

    beam would be at 125.0% of its axial capacity: 160.000 > 128.000
    sign would have no path to the ground.
    beam would have no path to the ground.

    """))
}

test "props share the load once they're in, and are listed in the file's order" with scenarios {
  order = `{"install": "P2"}, "west", {"install": "P1"}, "east"`
  source = with_props(loaded_portal_json(70, ["A", "D", "F", "G"], order), [
    bar_json("P1", "F", "C", 3, 300),
    bar_json("P2", "G", "B", 4, 200),
    bar_json("spare", "A", "C", 9, 100),
  ])
  with_plans(() => expect_steps(source, 0, """
    == Step 0 of 4: intact frame

    member    axial   shear  moment  utilization  set by
    west    120.000   0.000   0.000        30.0%  axial
    beam      0.000  20.000  40.000        50.0%  moment
    east    100.000   0.000   0.000        20.0%  axial

    == Step 1 of 4: install P2

    member    axial   shear  moment  utilization  set by
    west    120.000   0.000   0.000        30.0%  axial
    beam      0.000  20.000  40.000        50.0%  moment
    east    100.000   0.000   0.000        20.0%  axial
    P2        0.000   0.000   0.000         0.0%

    == Step 2 of 4: remove west

    handed to        share    axial  shear  moment
    beam             20.0%   24.000  0.000   0.000
    P2               80.0%   96.000  0.000   0.000
    (sum of shares)         120.000  0.000   0.000
    (removed load)          120.000  0.000   0.000

    member    axial   shear  moment  utilization  set by
    west      0.000   0.000   0.000      removed
    beam     24.000  20.000  40.000        50.0%  moment
    east    100.000   0.000   0.000        20.0%  axial
    P2       96.000   0.000   0.000        48.0%  axial

    == Step 3 of 4: install P1

    member    axial   shear  moment  utilization  set by
    west      0.000   0.000   0.000      removed
    beam     24.000  20.000  40.000        50.0%  moment
    east    100.000   0.000   0.000        20.0%  axial
    P1        0.000   0.000   0.000         0.0%
    P2       96.000   0.000   0.000        48.0%  axial

    == Step 4 of 4: remove east

    handed to        share    axial  shear  moment
    beam             25.0%   25.000  0.000   0.000
    P1               75.0%   75.000  0.000   0.000
    (sum of shares)         100.000  0.000   0.000
    (removed load)          100.000  0.000   0.000

    member   axial   shear  moment  utilization  set by
    west     0.000   0.000   0.000      removed
    beam    49.000  20.000  40.000        70.0%  axial
    east     0.000   0.000   0.000      removed
    P1      75.000   0.000   0.000        25.0%  axial
    P2      96.000   0.000   0.000        48.0%  axial

    Done. No member is above capacity at any step.
    Every standing member has a path to the ground at every step.
    Props left standing: P1, P2.

    """))
}

test "taking a prop out can overload a member" with scenarios {
  source = with_props(loaded_portal_json(80, ["A", "D", "G"], `{"install": "P2"}, "west", "P2"`), [
    bar_json("P2", "G", "B", 4, 200),
  ])
  with_plans(() => {
    expect_steps(source, 1, """
      == Step 0 of 3: intact frame

      member    axial   shear  moment  utilization  set by
      west    120.000   0.000   0.000        30.0%  axial
      beam      0.000  20.000  40.000        50.0%  moment
      east    100.000   0.000   0.000        20.0%  axial

      == Step 1 of 3: install P2

      member    axial   shear  moment  utilization  set by
      west    120.000   0.000   0.000        30.0%  axial
      beam      0.000  20.000  40.000        50.0%  moment
      east    100.000   0.000   0.000        20.0%  axial
      P2        0.000   0.000   0.000         0.0%

      == Step 2 of 3: remove west

      handed to        share    axial  shear  moment
      beam             20.0%   24.000  0.000   0.000
      P2               80.0%   96.000  0.000   0.000
      (sum of shares)         120.000  0.000   0.000
      (removed load)          120.000  0.000   0.000

      member    axial   shear  moment  utilization  set by
      west      0.000   0.000   0.000      removed
      beam     24.000  20.000  40.000        50.0%  moment
      east    100.000   0.000   0.000        20.0%  axial
      P2       96.000   0.000   0.000        48.0%  axial

      == HALTED before step 3 of 3: remove P2

      beam would be at 150.0% of its axial capacity: 120.000 > 80.000

      """)
    expect run_command("plan out").stderr
      == "stress-frames: halted before step 3: removing P2 would overload beam\n"
  })
}

test "the last prop hands its load to the ground, and none is left standing" with scenarios {
  source = """
    \{"joints": [\{"name": "A", "x": 0, "y": 0}, \{"name": "B", "x": 0, "y": 3},
                \{"name": "G", "x": 2, "y": 0}],
     "supports": ["G", "A"],
     "members": [{bar_json("post", "A", "B", 1, 100)}],
     "props": [{bar_json("raker", "G", "B", 1, 80)}],
     "loads": [\{"member": "post", "axial": -60, "moment": 8}],
     "order": [\{"install": "raker"}, "post", "raker"]}
    """
  with_plans(() => expect_steps(source, 0, """
    == Step 0 of 3: intact frame

    member   axial  shear  moment  utilization  set by
    post    60.000  0.000   8.000        60.0%  axial

    == Step 1 of 3: install raker

    member   axial  shear  moment  utilization  set by
    post    60.000  0.000   8.000        60.0%  axial
    raker    0.000  0.000   0.000         0.0%

    == Step 2 of 3: remove post

    handed to         share   axial  shear  moment
    raker            100.0%  60.000  0.000   8.000
    (sum of shares)          60.000  0.000   8.000
    (removed load)           60.000  0.000   8.000

    member   axial  shear  moment  utilization  set by
    post     0.000  0.000   0.000      removed
    raker   60.000  0.000   8.000        75.0%  axial

    == Step 3 of 3: remove raker

    handed to         share   axial  shear  moment
    (ground)         100.0%  60.000  0.000   8.000
    (sum of shares)          60.000  0.000   8.000
    (removed load)           60.000  0.000   8.000

    member  axial  shear  moment  utilization  set by
    post    0.000  0.000   0.000      removed
    raker   0.000  0.000   0.000      removed

    Done. No member is above capacity at any step.
    Every standing member has a path to the ground at every step.

    """))
}

test "a prop with nothing to bear on halts the run, with a line for each such end" with scenarios {
  source = with_props(loaded_portal_json(200, ["A", "D"], `"beam", "east", {"install": "P1"}`), [
    bar_json("P1", "F", "C", 3, 300),
  ])
  with_plans(() => {
    expect_steps(source, 1, """
      == Step 0 of 3: intact frame

      member    axial   shear  moment  utilization  set by
      west    120.000   0.000   0.000        30.0%  axial
      beam      0.000  20.000  40.000        50.0%  moment
      east    100.000   0.000   0.000        20.0%  axial

      == Step 1 of 3: remove beam

      handed to        share  axial   shear  moment
      west             75.0%  0.000  15.000  30.000
      east             25.0%  0.000   5.000  10.000
      (sum of shares)         0.000  20.000  40.000
      (removed load)          0.000  20.000  40.000

      member    axial   shear  moment  utilization  set by
      west    120.000  15.000  30.000        37.5%  moment
      beam      0.000   0.000   0.000      removed
      east    100.000   5.000  10.000        20.0%  axial

      == Step 2 of 3: remove east

      handed to         share    axial  shear  moment
      (ground)         100.0%  100.000  5.000  10.000
      (sum of shares)          100.000  5.000  10.000
      (removed load)           100.000  5.000  10.000

      member    axial   shear  moment  utilization  set by
      west    120.000  15.000  30.000        37.5%  moment
      beam      0.000   0.000   0.000      removed
      east      0.000   0.000   0.000      removed

      == HALTED before step 3 of 3: install P1

      P1 would have nothing to bear on at joint F.
      P1 would have nothing to bear on at joint C.

      """)
    expect run_command("plan out").stderr
      == "stress-frames: halted before step 3: "
        + "installing P1 would leave it with nothing to bear on at joint F or joint C\n"
    expect saved_steps() == [0, 1, 2]
  })
}

test "an order that removes a prop before installing it is refused" with scenarios {
  source = with_props(loaded_portal_json(200, ["A", "D", "F"], `"P1", {"install": "P1"}`), [
    bar_json("P1", "F", "C", 3, 300),
  ])
  with_plans(() => {
    expect run_plan(source) == CommandResult {
      exit_code: 2,
      stderr: "stress-frames: order: prop \"P1\" is removed before it is installed\n",
    }
  })
}

test "a list is one step, with a handover for each of its members" with scenarios {
  with_plans(() => {
    expect_steps(braced_portal_json(200, `["brace-1", "brace-2"]`), 0, """
      == Step 0 of 1: intact frame

      member     axial   shear  moment  utilization  set by
      west     120.000   0.000   0.000        30.0%  axial
      beam       0.000  20.000  10.000        20.0%  shear
      east     100.000   0.000   0.000        25.0%  axial
      brace-1   80.000   0.000   0.000        20.0%  axial
      brace-2   40.000  10.000   0.000        10.0%  axial

      == Step 1 of 1: remove brace-1, brace-2

      From brace-1:
      handed to        share   axial  shear  moment
      west             30.0%  24.000  0.000   0.000
      beam             20.0%  16.000  0.000   0.000
      east             50.0%  40.000  0.000   0.000
      (sum of shares)         80.000  0.000   0.000
      (removed load)          80.000  0.000   0.000

      From brace-2:
      handed to        share   axial   shear  moment
      west             30.0%  12.000   3.000   0.000
      beam             20.0%   8.000   2.000   0.000
      east             50.0%  20.000   5.000   0.000
      (sum of shares)         40.000  10.000   0.000
      (removed load)          40.000  10.000   0.000

      member     axial   shear  moment  utilization  set by
      west     156.000   3.000   0.000        39.0%  axial
      beam      24.000  22.000  10.000        22.0%  shear
      east     160.000   5.000   0.000        40.0%  axial
      brace-1    0.000   0.000   0.000      removed
      brace-2    0.000   0.000   0.000      removed

      Done. No member is above capacity at any step.

      """)
    expect saved_steps() == [0, 1]
  })
}

test "a list halts as a whole, though either of its members could come out alone" with scenarios {
  with_plans(() => {
    expect run_plan(braced_portal_json(20, each(`"brace-1"`, `"brace-2"`))).exit_code == 0
    expect_steps(braced_portal_json(20, `["brace-2", "brace-1"]`), 1, """
      == Step 0 of 1: intact frame

      member     axial   shear  moment  utilization  set by
      west     120.000   0.000   0.000        30.0%  axial
      beam       0.000  20.000  10.000        20.0%  shear
      east     100.000   0.000   0.000        25.0%  axial
      brace-1   80.000   0.000   0.000        20.0%  axial
      brace-2   40.000  10.000   0.000        10.0%  axial

      == HALTED before step 1 of 1: remove brace-2, brace-1

      beam would be at 120.0% of its axial capacity: 24.000 > 20.000

      """)
    expect saved_steps() == [0]
    expect run_command("plan out").stderr
      == "stress-frames: halted before step 1: removing brace-2, brace-1 would overload beam\n"
  })
}

test "a list of one is printed and drawn as that name alone is" with scenarios {
  (listed, alone) = each(
    (
      braced_portal_json(200, `["brace-1"], "brace-2"`),
      braced_portal_json(200, `"brace-1", "brace-2"`),
    ),
    (two_posts_json(`"west", ["post"]`), two_posts_json(`"west", "post"`)),
  )
  with_plans(() => {
    write_file("alone", alone)
    expect run_plan(listed) == run_command("alone new")
    expect step_names("out") == step_names("new")
    for name in step_names("new") { expect read_file("out/{name}") == read_file("new/{name}") }
  })
}

// A portal, with a post that stands apart from it.
fn portal_and_post(post_capacity: Int) -> List<Text> {
  [
    stout_bar_json("west", "A", "B", 3, 400),
    stout_bar_json("beam", "B", "C", 2, 200),
    stout_bar_json("east", "C", "D", 3, 400),
    stout_bar_json("post", "G", "H", 1, post_capacity),
  ]
}

test "a list may hand loads to props and to the ground, and may remove props" with scenarios {
  loads = `
    {"member": "west", "axial": -120}, {"member": "beam", "shear": 20},
    {"member": "east", "axial": -100}, {"member": "post", "axial": -8}
    `
  order = `{"install": "P1"}, {"install": "P2"}, ["east", "post", "west"], ["P2", "P1"]`
  source = with_props(
    with_supports(site_json(portal_and_post(400), loads, order), ["A", "D", "E", "F", "G"]),
    [stout_bar_json("P1", "E", "B", 2, 400), stout_bar_json("P2", "F", "C", 8, 400)],
  )
  with_plans(() => expect_steps(source, 1, """
    == Step 0 of 4: intact frame

    member    axial   shear  moment  utilization  set by
    west    120.000   0.000   0.000        30.0%  axial
    beam      0.000  20.000   0.000        20.0%  shear
    east    100.000   0.000   0.000        25.0%  axial
    post      8.000   0.000   0.000         2.0%  axial

    == Step 1 of 4: install P1

    member    axial   shear  moment  utilization  set by
    west    120.000   0.000   0.000        30.0%  axial
    beam      0.000  20.000   0.000        20.0%  shear
    east    100.000   0.000   0.000        25.0%  axial
    post      8.000   0.000   0.000         2.0%  axial
    P1        0.000   0.000   0.000         0.0%

    == Step 2 of 4: install P2

    member    axial   shear  moment  utilization  set by
    west    120.000   0.000   0.000        30.0%  axial
    beam      0.000  20.000   0.000        20.0%  shear
    east    100.000   0.000   0.000        25.0%  axial
    post      8.000   0.000   0.000         2.0%  axial
    P1        0.000   0.000   0.000         0.0%
    P2        0.000   0.000   0.000         0.0%

    == Step 3 of 4: remove east, post, west

    From east:
    handed to        share    axial  shear  moment
    beam             20.0%   20.000  0.000   0.000
    P2               80.0%   80.000  0.000   0.000
    (sum of shares)         100.000  0.000   0.000
    (removed load)          100.000  0.000   0.000

    From post:
    handed to         share  axial  shear  moment
    (ground)         100.0%  8.000  0.000   0.000
    (sum of shares)          8.000  0.000   0.000
    (removed load)           8.000  0.000   0.000

    From west:
    handed to        share    axial  shear  moment
    beam             50.0%   60.000  0.000   0.000
    P1               50.0%   60.000  0.000   0.000
    (sum of shares)         120.000  0.000   0.000
    (removed load)          120.000  0.000   0.000

    member   axial   shear  moment  utilization  set by
    west     0.000   0.000   0.000      removed
    beam    80.000  20.000   0.000        40.0%  axial
    east     0.000   0.000   0.000      removed
    post     0.000   0.000   0.000      removed
    P1      60.000   0.000   0.000        15.0%  axial
    P2      80.000   0.000   0.000        20.0%  axial

    == HALTED before step 4 of 4: remove P2, P1

    beam would be at 110.0% of its axial capacity: 220.000 > 200.000
    beam would have no path to the ground.

    """))
}

fn two_posts_json(order: Str) -> Text {
  loads = `
    {"member": "west", "axial": -60}, {"member": "post", "axial": -5},
    {"member": "mast", "axial": -12, "moment": 3}
    `
  site_json(portal_and_post(100) + [stout_bar_json("mast", "K", "N", 1, 400)], loads, order)
}

test "a list's halt names each member whose load nothing can take" with scenarios {
  with_plans(() => {
    expect_steps(two_posts_json(`["mast", "west", "post"]`), 1, """
      == Step 0 of 1: intact frame

      member   axial  shear  moment  utilization  set by
      west    60.000  0.000   0.000        15.0%  axial
      beam     0.000  0.000   0.000         0.0%
      east     0.000  0.000   0.000         0.0%
      post     5.000  0.000   0.000         5.0%  axial
      mast    12.000  0.000   3.000         3.0%  axial

      == HALTED before step 1 of 1: remove mast, west, post

      No standing neighbor can take mast's axial load of 12.000.
      No standing neighbor can take mast's moment load of 3.000.
      No standing neighbor can take post's axial load of 5.000.

      """)
    expect run_command("plan out").stderr
      == "stress-frames: halted before step 1: removing mast, west, post would "
        + "leave the load of mast, post with no neighbor to take it\n"
    expect run_plan(two_posts_json(`["west", "post"]`)).stdout
      .ends_with("post\n\nNo standing neighbor can take post's axial load of 5.000.\n")
  })
}

test "a list can't drop a load from mid-air" with scenarios {
  cantilever = frame_json(
    [("A", 0, 0), ("B", 0, 4), ("C", 3, 4), ("D", 6, 4)],
    [("post", "A", "B", 50, 100), ("arm", "B", "C", 10, 100), ("tip", "C", "D", 80, 100)],
    ["tip", "arm"],
  )
  source = with_supports(cantilever, ["A"])
  with_plans(() => {
    expect run_plan(source).stdout.contains("post would be at 140.0% of its axial capacity")
    expect_steps(in_one_step(source), 1, """
      == Step 0 of 1: intact frame

      member   axial  shear  moment  utilization  set by
      post    50.000  0.000   0.000        50.0%  axial
      arm     10.000  0.000   0.000        10.0%  axial
      tip     80.000  0.000   0.000        80.0%  axial

      == HALTED before step 1 of 1: remove tip, arm

      No standing neighbor can take tip's axial load of 80.000.

      """)
    expect run_command("plan out").stderr
      == "stress-frames: halted before step 1: removing tip, arm would "
        + "leave the load of tip with no neighbor to take it\n"
  })
}

test "a list that clears a frame halts for its loaded beams, and not for its columns"
    with scenarios {
  members = [
    stout_bar_json("west", "A", "B", 1, 100),
    stout_bar_json("beam-1", "B", "C", 1, 100),
    stout_bar_json("middle", "D", "C", 1, 100),
    stout_bar_json("beam-2", "C", "H", 1, 100),
    stout_bar_json("east", "G", "H", 1, 100),
  ]

  loads = `
    {"member": "west", "axial": -40}, {"member": "middle", "axial": -70},
    {"member": "east", "axial": -30}, {"member": "beam-1", "shear": 20, "moment": -35},
    {"member": "beam-2", "shear": 15}
    `
  order = `["east", "beam-2", "middle", "beam-1", "west"]`
  source = with_supports(site_json(members, loads, order), ["A", "D", "G"])
  with_plans(() => expect_steps(source, 1, """
    == Step 0 of 1: intact frame

    member   axial   shear  moment  utilization  set by
    west    40.000   0.000   0.000        40.0%  axial
    beam-1   0.000  20.000  35.000        35.0%  moment
    middle  70.000   0.000   0.000        70.0%  axial
    beam-2   0.000  15.000   0.000        15.0%  shear
    east    30.000   0.000   0.000        30.0%  axial

    == HALTED before step 1 of 1: remove east, beam-2, middle, beam-1, west

    No standing neighbor can take beam-2's shear load of 15.000.
    No standing neighbor can take beam-1's shear load of 20.000.
    No standing neighbor can take beam-1's moment load of 35.000.

    """))
}

// A portal on its two feet, whose members can all take 100 of each force.
fn footed_portal_json(more_members: [Text], loads: Str, order: Str) -> Text {
  members: List<Text> = [
    stout_bar_json("west", "A", "B", 3, 100),
    stout_bar_json("beam", "B", "C", 2, 100),
    stout_bar_json("east", "C", "D", 3, 100),
  ]

  with_supports(site_json(members + more_members, loads, order), ["A", "D"])
}

test "a beam with no load may go with its columns, and hands the ground nothing" with scenarios {
  loads = `{"member": "west", "axial": -40}, {"member": "east", "axial": -30, "moment": 10}`
  with_plans(() => expect_steps(footed_portal_json([], loads, `["west", "beam", "east"]`), 0, """
    == Step 0 of 1: intact frame

    member   axial  shear  moment  utilization  set by
    west    40.000  0.000   0.000        40.0%  axial
    beam     0.000  0.000   0.000         0.0%
    east    30.000  0.000  10.000        30.0%  axial

    == Step 1 of 1: remove west, beam, east

    From west:
    handed to         share   axial  shear  moment
    (ground)         100.0%  40.000  0.000   0.000
    (sum of shares)          40.000  0.000   0.000
    (removed load)           40.000  0.000   0.000

    From beam:
    handed to        share  axial  shear  moment
    (sum of shares)         0.000  0.000   0.000
    (removed load)          0.000  0.000   0.000

    From east:
    handed to         share   axial  shear  moment
    (ground)         100.0%  30.000  0.000  10.000
    (sum of shares)          30.000  0.000  10.000
    (removed load)           30.000  0.000  10.000

    member  axial  shear  moment  utilization  set by
    west    0.000  0.000   0.000      removed
    beam    0.000  0.000   0.000      removed
    east    0.000  0.000   0.000      removed

    Done. No member is above capacity at any step.
    Every standing member has a path to the ground at every step.

    """))
}

fn flat_prop_refusal(prop: Str) -> CommandResult {
  fault = "prop \"{prop}\" has a support at both ends, so it holds nothing up"
  CommandResult { exit_code: 2, stderr: "stress-frames: props: {fault}\n" }
}

test "a prop that lies between two supports is refused, installed or not" with scenarios {
  source = propped_annex.replace(`"from": "D0", "to": "C1"`, `"from": "D0", "to": "C0"`)
  with_plans(() => {
    expect run_plan(source) == flat_prop_refusal("P1")
    expect run_plan(source.replace(`{"install": "P1"}, `, "")) == flat_prop_refusal("P1")
    expect saved_steps() == []
  })
}

test "a member between two supports is allowed, and takes its share" with scenarios {
  loads = `{"member": "west", "axial": -40}, {"member": "sill", "shear": 10}`
  source = footed_portal_json([stout_bar_json("sill", "A", "D", 6, 100)], loads, `"west"`)
  with_plans(() => expect_steps(source, 0, """
    == Step 0 of 1: intact frame

    member   axial   shear  moment  utilization  set by
    west    40.000   0.000   0.000        40.0%  axial
    beam     0.000   0.000   0.000         0.0%
    east     0.000   0.000   0.000         0.0%
    sill     0.000  10.000   0.000        10.0%  shear

    == Step 1 of 1: remove west

    handed to        share   axial  shear  moment
    beam             25.0%  10.000  0.000   0.000
    sill             75.0%  30.000  0.000   0.000
    (sum of shares)         40.000  0.000   0.000
    (removed load)          40.000  0.000   0.000

    member   axial   shear  moment  utilization  set by
    west     0.000   0.000   0.000      removed
    beam    10.000   0.000   0.000        10.0%  axial
    east     0.000   0.000   0.000         0.0%
    sill    30.000  10.000   0.000        30.0%  axial

    Done. No member is above capacity at any step.
    Every standing member has a path to the ground at every step.

    """))
}

test "a bad list is refused before anything is shown" with scenarios {
  (order, fault) = each(
    ("[]", `"order[0]": must name at least one member or prop`),
    (`"brace-1", ["brace-2", "brace-1"]`, `order: member "brace-1" is named more than once`),
    (`["brace-1", {"install": "P1"}]`, `"order[0][1]": must be a string`),
  )
  with_plans(() => {
    expect run_plan(braced_portal_json(200, order))
      == CommandResult { exit_code: 2, stderr: "stress-frames: {fault}\n" }
    expect saved_steps() == []
  })
}

fn saved_picture(step: Int) -> Text? { read_file("out/step-{step.zero_pad(3)}.svg") }

fn expect_as_modeled(draft: Frame) {
  if draft.bars.find_where(bar => draft.is_flat_prop(bar)) is some(first) {
    expect run_plan(plan_json(draft)) == flat_prop_refusal("m{first}")
  }

  frame = draft.accepted()
  outcome = demolition(frame)
  write_file("plan", plan_json(frame))
  result = run_command("plan out")
  expect result.exit_code == if outcome.refused is none { 0 } else { 1 }
  expect result.stderr == expected_stderr(frame, outcome)
  expect_report(result.stdout, frame, outcome)

  layout = Layout(plan.parse(plan_json(frame)))
  room = layout.line_of.map(line => Size(layout.label_places[line].size))
  for number, step in outcome.shown {
    picture = saved_picture(number) else panic("step {number} wasn't saved")
    expect_picture(picture, frame, step, room)
    expect names_left_out(picture) == []
  }

  for number in outcome.shown.size..17 { expect saved_picture(number) is none }
}

test "all that a run shows agrees with a plain model" (bars: Bars) with scenarios {
  scenarios.run(main, autostart: false, () => expect_as_modeled(Frame.of(bars, [])))
}

// Generated frames tend to be small, so these make sure of longer runs, with every kind of ending.
test "longer runs agree with the model, however they end" with scenarios {
  set_time_limit(120s)
  var rng = random.new(1)
  frames = List.filled_by(150, _ => Frame.of(random_bars(edit rng), []))
  scenarios.run(main, autostart: false, () => for frame in frames { expect_as_modeled(frame) })

  var endings = Set<Text>()
  for frame in frames {
    outcome = demolition(frame)
    if 0 < outcome.shown.size < 4 { continue }
    endings.add(match outcome.refused {
      none => "done"
      some(step) if step.removals.is_empty() => "unsafe at first"
      some(step) if step.is_stranded() => "stranded"
      some(step) => if step.overloaded(frame.bars).size == 1 { "one overload" } else { "several" }
    })
  }

  expect endings == Set.of<Text>(["done", "unsafe at first", "stranded", "one overload", "several"])
}

test "a run with supports and props agrees with the model" (bars: Bars, on_ground: List<Corner>)
    with scenarios {
  frame = Frame.of(bars, on_ground.map(joint => Int(joint)))
  scenarios.run(main, autostart: false, () => expect_as_modeled(frame))
}

// The things that happen in a run because of its supports and props.
fn events_of(frame: Frame) -> List<Text> {
  outcome = demolition(frame)
  var events = List<Text>()
  for removal in outcome.shown.flat_map(step => step.removals) {
    if removal.is_grounded { events.push("to the ground") }
    if frame.bars[removal.member].prop is not none { events.push("prop out") }
    if removal.fractions.any((at, _) => frame.bars[at].prop is not none) {
      events.push("prop shares")
    }
  }

  step = outcome.refused else return events + ["done"]
  overloaded = step.overloaded(frame.bars)
  if overloaded.any(at => frame.bars[at].prop is not none) { events.push("prop overloaded") }
  if step.installed is not none { return events + ["{step.in_the_air.size} in the air"] }
  if step.unheld(frame).is_empty() { return events }
  if step.removals.is_empty() { return events + ["unheld at first"] }
  events + [if overloaded.is_empty() { "unheld" } else { "unheld and overloaded" }]
}

test "longer runs with supports and props agree with the model, whatever happens" with scenarios {
  set_time_limit(120s)
  var rng = random.new(1)
  frames = List.filled_by(400, _ => random_propped_frame(edit rng))
  scenarios.run(main, autostart: false, () => for frame in frames { expect_as_modeled(frame) })

  expect Set.of(frames.flat_map(frame => events_of(frame.accepted()))) == Set.of<Text>([
    "done",
    "to the ground",
    "prop shares",
    "prop out",
    "prop overloaded",
    "1 in the air",
    "2 in the air",
    "unheld at first",
    "unheld",
    "unheld and overloaded",
  ])
}

// The things that happen in a run's lists of two or more.
fn list_events_of(frame: Frame) -> List<Text> {
  outcome = demolition(frame)
  var events = List<Text>()
  for step in outcome.shown.filter(step => step.removals.size > 1) {
    events.push(if step.removals.size > 3 { "counted" } else { "named" })
    if step.removals.any(removal => removal.is_grounded) { events.push("to the ground") }
    if step.removed().any(at => frame.bars[at].prop is not none) { events.push("prop out") }
  }

  step = outcome.refused else return events
  if step.removals.size < 2 { return events }
  if step.is_stranded() and not frame.supports.is_empty() { events.push("in mid-air") }
  if step.is_stranded() { return events + ["{min(step.stranded().size, 2)} stranded"] }
  events + [if step.unheld(frame).is_empty() { "overloaded" } else { "unheld" }]
}

test "longer runs with lists agree with the model, whatever happens" with scenarios {
  set_time_limit(120s)
  var rng = random.new(1)
  frames = List.filled_by(300, _ => random_listed_frame(edit rng))
  scenarios.run(main, autostart: false, () => for frame in frames { expect_as_modeled(frame) })

  expect Set.of(frames.flat_map(frame => list_events_of(frame.accepted()))) == Set.of<Text>([
    "named",
    "counted",
    "to the ground",
    "prop out",
    "1 stranded",
    "2 stranded",
    "in mid-air",
    "overloaded",
    "unheld",
  ])
}
