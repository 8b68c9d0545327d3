// What a run does to its folder.
import file_details
import system
import server/scenarios { check_concurrent, main_host, read_file, run_command, write_file }
import ../main { expect_same_pictures, saved_steps, step_names, with_plans }
import ../samples { two_bays }

fn make_link(target: Str, at: Str) {
  main_host().edit_disk(disk => with Fs, Disk, FileInfo, FileControl = edit disk {
    file_details.make_symlink(system.any_path(target), system.any_path(at))
  })
}

// What a folder may already have under a picture's name.
type Leftover =
  | picture
  | link_outside
  | link_inside
  | link_to_plan
  | link_to_nothing
  | link_to_itself
  | empty_folder
  | full_folder

fn leave(leftover: Leftover, name: Str) {
  path = "out/{name}"
  match leftover {
    :picture => write_file(path, "old")
    :link_outside => make_link("../kept.svg", path)
    :link_inside => make_link("kept.svg", path)
    :link_to_plan => make_link("plan.json", path)
    :link_to_nothing => make_link("nothing", path)
    :link_to_itself => make_link(name, path)
    :empty_folder => main_host().edit_disk(disk => { disk.folders[path] = true })
    :full_folder => write_file("{path}/notes", "mine")
  }
}

test "no earlier picture is left to stand for a refused step" with scenarios {
  with_plans(() => {
    expect run_command("safe out").exit_code == 0
    write_file("out/step-002.svg", "old")
    write_file("out/step-notes.svg", "mine")
    expect run_command("overloaded out").exit_code == 1
    expect saved_steps() == []
    expect read_file("out/step-notes.svg") == "mine"
  })
}

test "a link among the earlier pictures doesn't keep them there" with scenarios {
  with_plans(() => {
    write_file("kept.svg", "mine")
    write_file("out/step-003.svg", "old")
    make_link("../kept.svg", "out/step-002.svg")
    expect run_command("unsafe out").exit_code == 1
    expect saved_steps() == [0, 1]
    expect read_file("kept.svg") == "mine"
  })
}

test "an entry that can't be removed doesn't keep the earlier pictures there" with scenarios {
  with_plans(() => {
    write_file("out/step-002.svg/notes", "mine")
    write_file("out/step-003.svg", "old")
    expect run_command("unsafe out").exit_code == 3
    expect read_file("out/step-003.svg") is none
    expect read_file("out/step-002.svg/notes") == "mine"
  })
}

test "whatever a folder held, a run leaves only its own pictures, and all of the user's files" (
  leftovers: [Leftover?; 5],
) with scenarios {
  plan_name = each("safe", "unsafe", "overloaded")
  with_plans(() => {
    source = read_file(plan_name) else panic("it's one of the plans")
    write_file("out/plan.json", source)
    var mine: List<Text> = ["kept.svg", "out/kept.svg"], blocked = List<Text>()
    for path in mine { write_file(path, "mine") }
    for step, entry in leftovers {
      name = "step-00{step}.svg"
      leave(entry else continue, name)
      if entry is some(:full_folder) {
        blocked.push(name)
        mine.push("out/{name}/notes")
      }
    }

    result = run_command("out/plan.json out")
    expect read_file("out/plan.json") == source
    for path in mine { expect read_file(path) == "mine" }
    if blocked.is_empty() {
      expect result == run_command("{plan_name} new")
      expect_same_pictures()
    } else {
      expect result.exit_code == 3 and result.stdout == "" and result.stderr.contains(blocked[0])
      expect step_names("out") == blocked
    }
  })
}

test "the plan itself is never removed" with scenarios {
  with_plans(() => {
    write_file("step-000.svg", two_bays().json())
    expect run_command("step-000.svg .").exit_code == 2
    expect read_file("step-000.svg") == two_bays().json()
  })
}

test "a folder that is a file is reported, and left as it was" with scenarios {
  with_plans(() => {
    write_file("notes.txt", "mine\n")
    result = run_command("safe notes.txt")
    expect result.exit_code == 3 and result.stdout == "" and result.stderr.contains("notes.txt")
    expect read_file("notes.txt") == "mine\n"
  })
}

test "a folder that can't be used is reported" with scenarios {
  with_plans(() => {
    result = run_command("safe twice")
    expect result.exit_code == 3 and result.stdout == ""
  })
}

test "two runs in one folder don't mix their pictures" with scenarios {
  second = each("unsafe out", "overloaded out")
  with_plans(() => check_concurrent("safe out", second))
}

test "whatever the disk does, a run only succeeds once every picture is saved" with scenarios {
  with_plans(() => {
    var exit_code = 0
    simulate(() => exit_code = run_command("safe out").exit_code)
    if exit_code == 0 { expect saved_steps() == [0, 1] }
    expect run_command("safe out").exit_code == 0 and saved_steps() == [0, 1]
  })
}
