// These tests run the real main on a simulated machine.
import server/scenarios { CommandResult, run_command, start_command }
import ./samples { two_bays_json }

fn with_plans(scene: fn()) {
  safe = two_bays_json(["left"])
  unsafe = two_bays_json(["left", "middle", "east"])
  twice = two_bays_json(["left", "left"])
  overloaded = safe.replace("-200", "-401")
  files: [(Str, [u8]); 4] = [
    ("safe", safe.bytes),
    ("unsafe", unsafe.bytes),
    ("twice", twice.bytes),
    ("overloaded", overloaded.bytes),
  ]

  scenarios.run(main, autostart: false, files: files, scene)
}

fn headings(result: CommandResult) -> List<Text> {
  result.stdout.lines().filter(line => line.starts_with("== ")).map(line => Text(line))
}

test "a safe plan is followed to its end" with scenarios {
  with_plans(() => {
    result = run_command("safe")
    expect result.exit_code == 0 and result.stderr == ""
    expect result.stdout.starts_with("Two bays\n")
    expect result.stdout.contains("within a relative tolerance of 1e-9.\n")
    expect headings(result) == ["== Step 0 of 1: intact frame", "== Step 1 of 1: remove left"]
    expect result.stdout.ends_with("\nDone. No member is above capacity at any step.\n")
  })
}

test "an unsafe plan stops before the step that would overload a member" with scenarios {
  with_plans(() => {
    result = run_command("unsafe")
    expect result.exit_code == 1
    expect result.stderr
      == "stress-frames: halted before step 2: removing middle would overload right\n"
    expect headings(result) == [
      "== Step 0 of 3: intact frame",
      "== Step 1 of 3: remove left",
      "== HALTED before step 2 of 3: remove middle",
    ]
  })
}

test "a frame that is overloaded from the start isn't shown at all" with scenarios {
  with_plans(() => {
    result = run_command("overloaded")
    expect result.exit_code == 1
    expect headings(result) == ["== HALTED before step 0 of 1: intact frame"]
  })
}

test "bad input is refused before anything is shown" with scenarios {
  with_plans(() => {
    expect run_command("twice") == CommandResult {
      exit_code: 2,
      stderr: "stress-frames: order: member \"left\" is named more than once\n",
    }

    expect run_command("x")
      == CommandResult { exit_code: 2, stderr: "stress-frames: \"x\": no such file or folder\n" }
    expect run_command("").exit_code == 2
    expect run_command("--help").stdout.contains("usage")
  })
}

test "a report that nobody reads doesn't count as a success" with scenarios {
  with_plans(() => {
    process = start_command("safe")
    process.close_output()
    expect process.wait_for_exit(1m) == 3
  })
}
