// What the tests in runs/ share. They run the real main on a simulated machine.
import io
import server/scenarios { CommandResult, main_host, read_file, run_command, write_file }
import ./builder { Sample }
import ./samples { two_bays }

pub fn with_command(scene: fn()) { scenarios.run(main, autostart: false, scene) }

// The same, with four plans of the two bays already on the disk.
pub fn with_plans(scene: fn()) {
  safe = two_bays().removing(["left"]).json()
  unsafe = two_bays().removing(["left", "middle", "east"]).json()
  twice = two_bays().removing(["left", "left"]).json()
  overloaded = two_bays().with_load("middle", axial: -201).removing(["left"]).json()
  files: [(Str, [u8]); 4] = [
    ("safe", safe.bytes),
    ("unsafe", unsafe.bytes),
    ("twice", twice.bytes),
    ("overloaded", overloaded.bytes),
  ]

  scenarios.run(main, autostart: false, files: files, scene)
}

pub fn run_plan(sample: Sample) -> CommandResult {
  write_file("plan", sample.json())
  run_command("plan out")
}

pub fn expect_steps(sample: Sample, exit_code: Int, steps: Str) {
  heading = "The shares of each removed load add up to it, within a relative tolerance of 1e-9."
  result = run_plan(sample)
  expect result.exit_code == exit_code
  expect result.stdout == "Demolition sequence\n{heading}\n\n{steps}"
}

pub fn refusal(message: Str) -> CommandResult {
  CommandResult { exit_code: 2, stderr: "stress-frames: {message}\n" }
}

pub fn loose_joint_refusal(member: Str, joint: Str) -> CommandResult {
  fault = "member \"{member}\": joint \"{joint}\" lies on it but is not one of its ends"
  remedy = "join them at one named joint, or move them apart"
  refusal("{fault}; {remedy}")
}

pub fn flat_prop_refusal(prop: Str) -> CommandResult {
  fault = "prop \"{prop}\" has a support at both ends, so it holds nothing up"
  refusal("props: {fault}")
}

pub fn saved_steps() -> List<Int> {
  List
    .filled_by(5, step => Int(step))
    .filter(step => read_file("out/step-00{step}.svg") is not none)
}

// The pictures' names that are taken in a folder, by a file or by anything else.
pub fn step_names(folder: Path) -> List<Text> {
  main_host().edit_disk(disk => with Fs, Disk, FileInfo, FileControl = edit disk {
    opened = io.Folder.open_to_read(folder)
    List.filled_by(5, step => "step-00{step}.svg").filter(name => opened.stat(name) is not none)
  })
}

// Expects the folders "out" and "new" to have the same pictures.
pub fn expect_same_pictures() {
  expect step_names("out") == step_names("new")
  for name in step_names("new") { expect read_file("out/{name}") == read_file("new/{name}") }
}
