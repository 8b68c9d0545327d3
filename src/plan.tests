import random
import ./builder { Sample }
import ./load { Force, no_load }
import ./samples { loaded_portal, two_bays }

fn plan_of(sample: Sample) -> Plan { parse(sample.json()) }

fn refusal_of_file(source: [u8]) -> Text {
  _ = parse(source) catch e { return e.message() }
  "accepted"
}

fn refusal(sample: Sample) -> Text { refusal_of_file(sample.json()) }

// The two bays, with a first joint that no member uses.
fn surveyed() -> Sample { two_bays().with_joint_before("A", "origin", -9, 0) }

// The loaded portal, with one prop.
fn propped(name: Str = "P1", from: Str = "F", to: Str = "C") -> Sample {
  loaded_portal().with_prop(name, from, to, stiffness: 4, capacity: 300)
}

fn order_refusal(entries: Str) -> Text { refusal(propped().with_order(entries)) }

test "a plan's names become positions" {
  plan = plan_of(two_bays().removing(["left", "west"]))
  expect plan.title == "Two bays"
  expect plan.order == [:remove([3]), :remove([0])]
  expect plan.joints[4] == Joint { name: "E", x: 4, y: 3 }
  expect plan.members[4] == Member {
    name: "right",
    from: 4,
    to: 5,
    stiffness: 1,
    capacity: Load { axial: 100, shear: 40, moment: 80 },
    initial_load: Load { axial: 0, shear: 20, moment: 40 },
  }
}

test "a member's own loads are added with their signs, and then only the size is kept" {
  plan = plan_of(two_bays().without_load("west").with_load("left", axial: -100))
  expect plan.members[3].initial_load == Load { axial: 92, shear: 20, moment: 40 }
  expect plan.members[0].initial_load == no_load
}

test "a load isn't lost between two large ones that cancel" {
  force = each(Force.all)
  amounts = each([1e20, 500.0, -1e20], [500.0, -1e20, 1e20], [1e20, -1e20, 500.0])
  var sample = two_bays().without_load("west")
  for amount in amounts {
    sample = match force {
      :axial => sample.with_load("west", axial: amount)
      :shear => sample.with_load("west", shear: amount)
      :moment => sample.with_load("west", moment: amount)
    }
  }

  expect plan_of(sample).members[0].initial_load.force(force) == 500
}

test "a bad order is refused" {
  expect refusal(two_bays().removing(["left", "west", "left"]))
    == `order: member "left" is named more than once`
  expect refusal(two_bays().removing(["left", "roof"])) == `order: there is no member named "roof"`
}

test "a frame whose parts don't fit together is refused" {
  expect refusal(two_bays().with_joint_renamed("B", "A"))
    == `joints: joint "A" is named more than once`
  expect refusal(two_bays().with_member_renamed("east", "west"))
    == `members: member "west" is named more than once`
  expect refusal(two_bays().with_ends("west", "A", "Z"))
    == `member "west": there is no joint named "Z"`
  expect refusal(two_bays().with_load("roof", axial: -100))
    == `loads: there is no member named "roof"`
  expect refusal(two_bays().with_ends("west", "A", "A"))
    == `member "west": both ends are at the same point`
  expect refusal(two_bays().with_joint_moved("D", 0, 0))
    == `member "west": both ends are at the same point`
  expect refusal(Sample {}) == `"members": must have at least one member`
}

test "a joint that no member uses is left out, but its name must still be unique" {
  sample = two_bays().with_joint_before("A", "spare", 2, 3)
  expect plan_of(sample) == plan_of(two_bays())
  expect refusal(sample.with_joint_before("A", "spare", 2, 3))
    == `joints: joint "spare" is named more than once`
}

test "supports become positions among the used joints" {
  expect plan_of(surveyed().with_supports(["C", "A"])).supports == [2, 0]
  expect not plan_of(surveyed()).has_supports()
}

test "supports that are empty, unknown, unused or repeated are refused" {
  sample = surveyed()
  expect refusal(sample.with_supports([])) == `"supports": must name at least one joint`
  expect refusal_of_file(sample.with_supports([]).json_with(`"supports":[]`, `"supports":null`))
    == `"supports": is null`
  expect refusal(sample.with_supports(["A", "Z"])) == `supports: there is no joint named "Z"`
  expect refusal(sample.with_supports(["A", "origin"]))
    == `supports: joint "origin" is not used by any member`
  expect refusal(sample.with_supports(["A", "B", "A"]))
    == `supports: joint "A" is named more than once`
}

test "a prop comes after the members, and its joints count as used" {
  plan = plan_of(propped().with_supports(["F"]).with_capacity("P1", shear: 50, moment: 80))
  expect plan.joints.map(joint => Text(joint.name)) == ["A", "B", "C", "D", "F"]
  expect plan.supports == [4]
  expect plan.members.map(member => member.is_prop) == [false, false, false, true]
  expect plan.members[3] == Member {
    name: "P1",
    from: 4,
    to: 2,
    stiffness: 4,
    capacity: Load { axial: 300, shear: 50, moment: 80 },
    initial_load: no_load,
    is_prop: true,
  }
}

test "a prop follows the rules for members, though it's never installed" {
  expect refusal(propped("beam", "F", "C")) == `members: member "beam" is named more than once`
  expect refusal(propped("P1", "F", "Z")) == `member "P1": there is no joint named "Z"`
  expect refusal(propped("P1", "F", "F")) == `member "P1": both ends are at the same point`
  expect refusal(propped().with_joint_moved("F", 4, 3))
    .starts_with(`member "beam": joint "F" lies on it`)
  expect refusal(propped("P1", "A", "F").with_joint_moved("F", 8, 0))
    .starts_with(`member "P1": joint "D" lies on it`)
}

test "a prop needs supports, and can't be given a load" {
  sample = propped()
  expect refusal(Sample { ..sample, supports: none })
    == `props: prop "P1" is in a plan with no supports`
  expect refusal(sample.with_load("P1")) == `loads: "P1" is a prop, which starts with no load`
  expect plan_of(Sample { ..two_bays(), props: some([]) }) == plan_of(two_bays())
}

test "a prop between two supports is refused after any other fault, but before a loose joint" {
  fault = `props: prop "P1" has a support at both ends, so it holds nothing up`
  expect refusal(propped("P1", "A", "D").with_joint_moved("B", 2, 0)) == fault
  expect refusal(propped("P1", "D", "A").with_order(`"roof"`))
    == `order: there is no member named "roof"`
  expect refusal(propped("P1", "A", "A")) == `member "P1": both ends are at the same point`
}

test "of all the faults in a plan, the same one is always reported first" {
  // Each line adds a fault, which hides all of those before it.
  var sample = propped().with_prop("P2", "F", "A")
  expect refusal(sample) == "accepted"
  sample = sample.with_joint_moved("F", 4, 3)
  expect refusal(sample).starts_with(`member "beam": joint "F" lies on it`)
  sample = sample.with_ends("P1", "A", "D")
  expect refusal(sample).starts_with(`props: prop "P1" has a support`)
  sample = sample.with_supports(["Z", "A", "D"])
  expect refusal(sample).starts_with("supports: ")
  sample = sample.removing(["roof"])
  expect refusal(sample).starts_with("order: ")
  sample = sample.with_ends("beam", "Z", "C")
  expect refusal(sample).starts_with(`member "beam": there is no joint`)
  sample = sample.with_load("P1")
  expect refusal(sample).starts_with(`loads: "P1" is a prop`)
  sample = sample.with_load("roof")
  expect refusal(sample).starts_with("loads: there is no member")
  sample = sample.with_member_renamed("P2", "west")
  expect refusal(sample).starts_with("members: ")
  sample = sample.with_joint_renamed("G", "A")
  expect refusal(sample).starts_with("joints: ")
}

test "an order may install a prop, and later remove it" {
  plan = plan_of(propped().with_order(`"west", {"install": "P1"}, "east", "P1"`))
  expect plan.order == [:remove([0]), :install(3), :remove([2]), :remove([3])]
}

test "a prop can't be removed before it's installed" {
  expect order_refusal(each(`"P1"`, `"P1", {"install": "P1"}`))
    == `order: prop "P1" is removed before it is installed`
}

test "only a prop is installed, and it goes in and comes out at most once" {
  install = `{"install": "P1"}`
  expect order_refusal(`{"install": "P2"}`) == `order: there is no prop named "P2"`
  expect order_refusal(each(`{"install": "west"}`, `"west", {"install": "west"}`))
    == `order: member "west" is installed, but is not a prop`
  expect order_refusal(each("{install}, {install}", "{install}, \"P1\", {install}"))
    == `order: "P1" is installed more than once`
  expect order_refusal("{install}, \"P1\", \"P1\"") == `order: prop "P1" is removed more than once`
  expect order_refusal(`{"install": "P1", "then": "west"}`).starts_with(`"order[0]": `)
}

test "a list is one step, which keeps the order of its names" {
  plan = plan_of(propped().with_order(`{"install": "P1"}, ["east", "P1", "west"], "beam"`))
  expect plan.order == [:install(3), :remove([2, 3, 0]), :remove([1])]
}

test "a list of one is the same as that name alone" {
  expect plan_of(propped().with_order(`["beam"], "east"`))
    == plan_of(propped().with_order(`"beam", "east"`))
}

test "a list must have names, and nothing else" {
  expect order_refusal(`"beam", []`) == `"order[1]": must name at least one member or prop`
  other = each(`{"install": "P1"}`, `["east"]`, "[]", "1", "null", "true", `" "`)
  expect order_refusal("[\"west\", {other}]").starts_with(`"order[0][1]": `)
}

test "a name in a list is refused wherever it would be on its own" {
  install = `{"install": "P1"}`
  expect order_refusal(`["west", "roof"]`) == `order: there is no member named "roof"`
  expect order_refusal(
    each(
      `["west", "beam", "west"]`,
      `"west", ["beam", "west"]`,
      `["beam", "west"], "west"`,
      `["west", "beam"], ["east", "west"]`,
    )
  ) == `order: member "west" is named more than once`
  expect order_refusal(each(`["west", "P1"]`, "[\"west\", \"P1\"], {install}"))
    == `order: prop "P1" is removed before it is installed`
  expect order_refusal("{install}, [\"P1\", \"P1\"]")
    == `order: prop "P1" is removed more than once`
}

test "a number out of range is refused" {
  bad = each(0.0, -2.0, 1e-31, 1e31)
  var sample = two_bays()
  sample.members[1].stiffness = bad
  expect refusal(sample) == `"members[1].stiffness": must be positive, from 1e-30 to 1e30`
  expect refusal(two_bays().with_capacity("middle", axial: bad))
    == `"members[1].capacity.axial": must be positive, from 1e-30 to 1e30`
  expect refusal_of_file(two_bays().json_with("-200", each("1e31", `"NaN"`, `"-Infinity"`)))
    == `"loads[1].axial": must be from -1e30 to 1e30`
}

test "a misspelled force is refused, and not read as zero" {
  expect refusal_of_file(two_bays().json_with(`"axial":-200`, `"axail":-200`)).contains("axail")
}

test "a damaged file is read or refused, and never crashes" (position: u16, new_byte: u8?) {
  var source = two_bays().removing(["left"]).json().into_bytes()
  at = Int(position) % source.size
  if new_byte is some(byte) { source[at] = byte } else { source.truncate(at) }
  expect not refusal_of_file(source).is_empty()
}

// A frame in whole numbers, so that a model can be exact. Each member is two positions in `places`.
data Sketch { places: List<(Int, Int)>, members: List<(Int, Int)> }

// How far a place is outside a thousandth of a member's length. Only the sign has a meaning.
fn clearance(place: (Int, Int), from: (Int, Int), to: (Int, Int)) -> i128 {
  (x, y) = (i128(place.0 - from.0), i128(place.1 - from.1))
  (run, rise) = (i128(to.0 - from.0), i128(to.1 - from.1))
  square = run * run + rise * rise
  along = x * run + y * rise
  if along <= 0 { return (x * x + y * y) * 1_000_000 - square }
  if along >= square {
    return ((x - run) * (x - run) + (y - rise) * (y - rise)) * 1_000_000 - square
  }

  (x * rise - y * run) * (x * rise - y * run) * 1_000_000 - square * square
}

// What reading the sketch should say, or none if rounding may decide.
fn Sketch.verdict(self) -> Text? {
  used = Set.of(@members.flat_map(((from, to)) => [from, to]))
  for member, (from, to) in @members {
    for joint, place in @places {
      if joint == from or joint == to or not used.has(joint) { continue }

      room = clearance(place, @places[from], @places[to])
      if room == 0 { return none }
      if room < 0 {
        fault = "member \"m{member}\": joint \"j{joint}\" lies on it but is not one of its ends"
        return "{fault}; join them at one named joint, or move them apart"
      }
    }
  }

  "accepted"
}

fn Sketch.sample(self, unit: F64) -> Sample {
  var sample = Sample {}
  for at, (x, y) in @places {
    sample = sample.with_joint("j{at}", F64(x) * unit, F64(y) * unit)
  }

  for at, (from, to) in @members { sample = sample.with_member("m{at}", "j{from}", "j{to}") }
  sample
}

// The joints are on or near a grid, so that many of them just touch a member, or just miss one.
fn random_sketch(edit rng: random.Rng) -> Sketch {
  side = rng.between(2, 40)
  jitter = rng.below(8 * side)
  places = List.filled_by(
    rng.between(2, 4 * side),
    _ => (
      rng.below(side) * 4999 + rng.between(-jitter, jitter),
      rng.below(side) * 3001 + rng.between(-jitter, jitter),
    ),
  )
  ends = List.filled_by(rng.between(1, side), _ => (rng.below(places.size), rng.below(places.size)))
  Sketch { places, members: ends.filter(((from, to)) => places[from] != places[to]) }
}

test "a frame is refused for its first loose joint, as an exact model says, at any scale" {
  unit = F64(2).powi(each(-1000, 0, 70))
  var rng = random.new(1), verdicts = List<Text>()
  for _ in 0..500 {
    sketch = random_sketch(edit rng)
    if sketch.members.is_empty() { continue }

    verdict = sketch.verdict() else continue
    expect refusal(sketch.sample(unit)) == verdict
    verdicts.push(verdict)
  }

  accepted = verdicts.count(verdict => verdict == "accepted")
  expect accepted > 100 and verdicts.size - accepted > 100
}
