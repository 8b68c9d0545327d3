import ./load { Force, no_load }
import ./samples { two_bays_json }

fn refusal(source: Str) -> Text {
  _ = parse(source) catch e { return e.message }
  "accepted"
}

// Says why the sample is refused once one piece of it has been replaced.
fn refusal_with(before: Str, after: Str) -> Text {
  refusal(two_bays_json(["left"]).replace(before, after))
}

test "a plan's names become positions" {
  plan = parse(two_bays_json(["left", "west"]))
  expect plan.title == "Two bays"
  expect plan.order == [3, 0]
  expect plan.joints[4] == Joint { name: "E", x: 4, y: 3 }
  expect plan.members[4] == Member {
    name: "right",
    from: 4,
    to: 5,
    stiffness: 1,
    capacity: Load { axial: 100, shear: 40, moment: 80 },
    initial_load: Load { axial: 0, shear: 20, moment: 40 },
  }
}

test "a member's own loads are added with their signs, and then only the size is kept" {
  plan = parse(two_bays_json([]).replace(`"member": "west"`, `"member": "left"`))
  expect plan.members[3].initial_load == Load { axial: 92, shear: 20, moment: 40 }
  expect plan.members[0].initial_load == no_load
}

test "a load isn't lost between two large ones that cancel" {
  force = each(Force.all)
  amounts = each([1e20, 500.0, -1e20], [500.0, -1e20, 1e20], [1e20, -1e20, 500.0])
  entries = amounts.map(amount => "\{\"member\": \"west\", \"{force.name}\": {amount}}")
  source = two_bays_json([]).replace(`{"member": "west", "axial": -100}`, entries.join(", "))
  expect parse(source).members[0].initial_load.force(force) == 500
}

test "a bad order is refused" {
  expect refusal(two_bays_json(["left", "west", "left"]))
    == `order: member "left" is named more than once`
  expect refusal(two_bays_json(["left", "roof"])) == `order: there is no member named "roof"`
}

test "a frame whose parts don't fit together is refused" {
  expect refusal_with(`"name": "B"`, `"name": "A"`) == `joints: joint "A" is named more than once`
  expect refusal_with(`"name": "east"`, `"name": "west"`)
    == `members: member "west" is named more than once`
  expect refusal_with(`"to": "D"`, `"to": "Z"`) == `member "west": there is no joint named "Z"`
  expect refusal_with(`"member": "east"`, `"member": "roof"`)
    == `loads: there is no member named "roof"`
  expect refusal_with(`"to": "D"`, `"to": "A"`) == `member "west": both ends are at the same point`
  expect refusal_with(`"x": 0, "y": 3`, `"x": 0, "y": 0`)
    == `member "west": both ends are at the same point`
  expect refusal(`{"joints": [], "members": [], "loads": [], "order": []}`)
    == `"members": must have at least one member`
}

test "a joint that no member uses is left out, but its name must still be unique" {
  spare = `{"name": "spare", "x": 2, "y": 3}`
  source = two_bays_json([])
  expect parse(source.replace(`"joints": [`, "\"joints\": [{spare},")) == parse(source)
  expect refusal_with(`"joints": [`, "\"joints\": [{spare}, {spare},")
    == `joints: joint "spare" is named more than once`
}

test "a number out of range is refused" {
  bad = each("0", "-2", "1e-31", "1e31")
  expect refusal_with(`"stiffness": 2`, "\"stiffness\": {bad}")
    == `"members[1].stiffness": must be positive, from 1e-30 to 1e30`
  expect refusal_with(`"axial": 400`, "\"axial\": {bad}")
    == `"members[1].capacity.axial": must be positive, from 1e-30 to 1e30`
  expect refusal_with("-200", each("1e31", `"NaN"`, `"-Infinity"`))
    == `"loads[1].axial": must be from -1e30 to 1e30`
}

test "a misspelled force is refused, and not read as zero" {
  expect refusal_with(`"axial": -200`, `"axail": -200`).contains("axail")
}

test "a damaged file is read or refused, and never crashes" (position: u16, new_byte: u8?) {
  var source = two_bays_json(["left"]).into_bytes()
  at = Int(position) % source.size
  if new_byte is some(byte) { source[at] = byte } else { source.truncate(at) }
  _ = parse(source) catch e {
    expect not e.message.is_empty()
    return
  }
}
