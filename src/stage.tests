import ./load { Force }
import ./plan { parse }
import ./samples {
  bar_json, in_one_step, loaded_portal_json, two_bays_json, with_props, with_supports,
}

fn intact(source: Str) -> Stage { Stage.intact(parse(source)) }

fn load(axial: F64, shear: F64, moment: F64) -> Load { Load { axial, shear, moment } }

fn removal(edit stage: Stage) -> Handover {
  [handover] = stage.advance() else panic("the step removes one member")
  handover
}

fn halt_of(edit stage: Stage) -> Halt {
  _ = stage.advance() catch halt { return halt }
  panic("the step was taken")
}

test "a removed member's load goes to the members at both of its ends" {
  var stage = intact(two_bays_json(["left"]))
  handover = removal(edit stage)
  expect handover.carried == load(8, 20, 40)
  expect handover.shares.map(share => (share.member, share.fraction))
    == [(0, 0.25), (1, 0.5), (4, 0.25)]
  expect stage.loads
    == [load(102, 5, 10), load(204, 10, 20), load(100, 0, 0), no_load, load(2, 25, 50)]
  expect stage.is_last()
}

test "a removed member takes no share later, and what a member received is handed on" {
  var stage = intact(two_bays_json(["left", "right"]).replace(`"moment": 50`, `"moment": 60`))
  _ = stage.advance()
  handover = removal(edit stage)
  expect handover.carried == load(2, 25, 50)
  expect handover.shares.map(share => share.member) == [1, 2]
  expect stage.loads[3] == no_load and stage.loads[4] == no_load
  expect stage.statuses == [:standing, :standing, :standing, :removed, :removed]
}

test "a member may reach its capacity exactly" {
  var stage = intact(two_bays_json(["east"]))
  _ = stage.advance()
  expect stage.loads[4] == load(100, 20, 40)
}

test "an overload halts the step, names the member and changes nothing" {
  var stage = intact(two_bays_json(["west"]))
  before = stage
  expect halt_of(edit stage)
    == Halt { step: 1, danger: :unsafe([Overload { member: 3, load: load(108, 20, 40) }], []) }
  expect stage == before
}

test "every member that would be overloaded is named" {
  var stage = intact(two_bays_json(["middle"]).replace(`{"axial": 100,`, `{"axial": 40,`))
  expect stage.advance() fails Halt {
    step: 1,
    danger: :unsafe([Overload { member: 3, .. }, Overload { member: 4, .. }], []),
  }
}

test "a frame that starts above capacity halts at step 0" {
  expect intact(two_bays_json([]).replace("-200", "-401")) fails Halt {
    step: 0,
    danger: :unsafe([Overload { member: 1, .. }], []),
  }
}

test "a load with no neighbor to take it halts the step" {
  var stage = intact(two_bays_json(["left", "west"]))
  _ = stage.advance()
  expect halt_of(edit stage)
    == Halt { step: 2, danger: :stranded([Stranded { member: 0, load: load(102, 5, 10) }]) }
}

test "a member with no load needs no neighbor" {
  var stage = intact(`
    {"joints": [{"name": "A", "x": 0, "y": 0}, {"name": "B", "x": 0, "y": 1}],
     "members": [{"name": "post", "from": "A", "to": "B", "stiffness": 1,
                  "capacity": {"axial": 1, "shear": 1, "moment": 1}}],
     "loads": [], "order": ["post"]}
    `)
  expect removal(edit stage).shares == []
  expect stage.statuses == [:removed]
}

test "a removal that would leave members in the air halts the step and changes nothing" {
  var stage = intact(with_supports(two_bays_json(["left"]), ["A"]))
  before = stage
  expect halt_of(edit stage) == Halt { step: 1, danger: :unsafe([], [1, 2, 4]) }
  expect stage == before
}

test "the ground takes a load only when no neighbor is left, even from a member on a support" {
  var stage = intact(
    with_supports(two_bays_json(["left", "west", "middle"]), ["A", "B", "C"])
      .replace(`{"axial": 100,`, `{"axial": 300,`)
  )
  expect removal(edit stage).to_ground is none
  before = stage.loads
  carried = load(102, 5, 10)
  expect removal(edit stage) == Handover { removed: 0, carried, shares: [], to_ground: carried }
  expect stage.loads == [no_load] + before[1..]
  expect removal(edit stage) is Handover { shares: [_], to_ground: none, .. }
}

// The loaded portal, with a prop from F to C.
fn propped(supports: [Str], order: Str) -> Stage {
  intact(with_props(loaded_portal_json(400, supports, order), [bar_json("P1", "F", "C", 3, 300)]))
}

test "a prop goes in with no load, and then takes a share and holds the frame" {
  var stage = propped(["D", "F"], `{"install": "P1"}, "east", "P1"`)
  before = stage.loads
  expect stage.advance() == []
  expect stage.loads == before and stage.statuses[3] == :standing
  _ = stage.advance()
  expect stage.loads[3] == load(75, 0, 0)
  expect halt_of(edit stage) == Halt { step: 3, danger: :unsafe([], [0, 1]) }
}

test "a prop with an end in the air halts the step and changes nothing" {
  var stage = propped(["A", "D"], `{"install": "P1"}`)
  before = stage
  expect halt_of(edit stage) == Halt { step: 1, danger: :no_bearing([4]) }
  expect stage == before
}

// The two bays with stronger beams, and one step that takes out all of these.
fn listing(names: [Str]) -> Text {
  in_one_step(two_bays_json(names)).replace(`{"axial": 100,`, `{"axial": 300,`)
}

test "a member takes a share from each listed member that it meets" {
  var stage = intact(listing(["middle", "west"]))
  handovers = stage.advance()
  expect handovers.map(made => (made.removed, made.carried.axial)) == [(1, 200.0), (0, 100.0)]
  expect stage.loads == [no_load, no_load, load(100, 0, 0), load(258, 20, 40), load(50, 20, 40)]
  expect stage.statuses == [:removed, :removed, :standing, :standing, :standing] and stage.is_last()
}

test "members that come out together hand nothing to one another" {
  var stage = intact(listing(each(["left", "middle"], ["middle", "left"])))
  expect stage.advance().all(made => made.shares.all(share => share.member is 0 | 4))
  expect stage.loads == [load(104, 10, 20), no_load, load(100, 0, 0), no_load, load(204, 30, 60)]
}

test "a list is judged by the frame that it leaves, and not by one partway through" {
  var stage = intact(loaded_portal_json(100, ["A", "D"], `"west", "beam"`))
  expect halt_of(edit stage).danger is :unsafe([Overload { member: 1, .. }], [])

  stage = intact(loaded_portal_json(100, ["A", "D"], `["west", "beam"]`))
  _ = stage.advance()
  expect stage.loads == [no_load, no_load, load(100, 20, 40)]
}

test "a list that isn't safe halts with none of it removed" {
  var stage = intact(with_supports(listing(["east", "middle"]), ["B", "C"]))
  before = stage
  expect halt_of(edit stage) == Halt { step: 1, danger: :unsafe([], [0, 3, 4]) }
  expect stage == before
}

test "a load is stranded if all of its member's neighbors are in the list" {
  var stage = intact(listing(["east", "left", "right", "west"]))
  before = stage
  expect halt_of(edit stage).danger == :stranded([
    Stranded { member: 2, load: load(100, 0, 0) },
    Stranded { member: 0, load: load(100, 0, 0) },
  ])

  expect stage == before
}

test "if all of a member's neighbors are in the list, the ground takes its load only at a support" {
  order = `["west", "beam", "east"]`
  var stage = intact(loaded_portal_json(200, ["A", "D"], order))
  expect halt_of(edit stage).danger == :stranded([Stranded { member: 1, load: load(0, 20, 40) }])

  stage = intact(loaded_portal_json(200, ["A", "D", each("B", "C")], order))
  before = stage.loads
  expect stage.advance().map(made => made.to_ground) == before.map(carried => some(carried))
  expect stage.statuses == [:removed, :removed, :removed]
}

// The frames below have five joints, so that members often meet, and sometimes at both ends.
type Corner = Int where 0 <= it < 5
type Offset = Int where 1 <= it < 5
type Small = Int where 1 <= it <= 9
type Amount = Int where -60 <= it <= 60

data Bar { from: Corner, offset: Offset, stiffness: Small, forces: [Amount; 3], rank: u8 }
type Bars = List<Bar> where 1 <= it.size <= 9

// No sum of shares comes within rounding of these, so the model and the code have to agree.
const limits: [F64; 3] = [100.00001234, 90.00001234, 80.00001234]

fn Bar.ends(self) -> [Int; 2] { [@from, (@from + @offset) % 5] }

fn plan_json(bars: [Bar], order: [Int]) -> Text {
  joints = List.filled_by(5, at => "\{\"name\": \"j{at}\", \"x\": {at}, \"y\": {at * at}}")
  capacity = "\{\"axial\": {limits[0]}, \"shear\": {limits[1]}, \"moment\": {limits[2]}}"
  var members = List<Text>(), loads = List<Text>()
  for at, bar in bars {
    ends = "\"from\": \"j{bar.ends()[0]}\", \"to\": \"j{bar.ends()[1]}\""
    strength = "\"stiffness\": {bar.stiffness}, \"capacity\": {capacity}"
    members.push("\{\"name\": \"m{at}\", {ends}, {strength}}")
    forces = "\"axial\": {bar.forces[0]}, \"shear\": {bar.forces[1]}, \"moment\": {bar.forces[2]}"
    loads.push("\{\"member\": \"m{at}\", {forces}}")
  }

  removals = order.map(at => "\"m{at}\"")
  """
    \{"joints": [{joints.join(",")}], "members": [{members.join(",")}],
     "loads": [{loads.join(",")}], "order": [{removals.join(",")}]}
    """
}

// The loads after one step that takes out all of these, or none if it halts.
fn loads_after(bars: [Bar], listed: [Int]) -> List<Load>? {
  var stage = intact(in_one_step(plan_json(bars, listed)))
  _ = stage.advance() catch _ { return none }
  stage.loads
}

test "a list loses no load, and the order of its names changes none" (bars: Bars, count: Small) {
  listed = List.filled_by(min(count, bars.size), at => Int(at))
  shuffled = loads_after(bars, listed.sorted_by(at => bars[at].rank))
  loads = loads_after(bars, listed) else {
    expect shuffled is none
    return
  }

  others = shuffled else panic("only one of the orders halted")
  for index, force in Force.all {
    for at, load in loads {
      expect (load.force(force) - others[at].force(force)).abs() <= 1e-10
    }

    at_first = bars.sum(bar => bar.forces[index].abs())
    expect (loads.sum(load => load.force(force)) - F64(at_first)).abs() <= 1e-10
  }
}

test "a demolition agrees with a plain model" (bars: Bars) {
  order = List.filled_by(bars.size, at => Int(at)).sorted_by(at => bars[at].rank)
  var stage = intact(plan_json(bars, order))

  // The model has the forces of each member that is standing.
  var model = Map<Int, List<F64>>()
  for at, bar in bars { model[at] = bar.forces.map(force => F64(force.abs())) }

  for done, removed in order {
    carried = model.swap_remove(removed) else panic("each member comes out once")
    near = model.keys().filter(at => bars[at].ends().any(end => bars[removed].ends().has(end)))
    if near.is_empty() and carried.any(force => force != 0) {
      halt = halt_of(edit stage)
      expect halt.step == done + 1 and halt.danger is :stranded(_)
      return
    }

    total = near.sum(at => bars[at].stiffness)
    var over = Set<Int>()
    for at in near {
      for force in 0..3 {
        model[at][force] += carried[force] * F64(bars[at].stiffness) / F64(total)
        if model[at][force] > limits[force] { over.add(at) }
      }
    }

    if not over.is_empty() {
      Halt { step, danger: :unsafe(named, []) } = halt_of(edit stage) else panic("wrong danger")
      expect step == done + 1
      expect named.map(overload => Int(overload.member)) == over.keys().sorted()
      return
    }

    before = stage.loads
    _ = stage.advance()
    for at, actual in stage.loads {
      expected = model.get(at) else [0.0, 0.0, 0.0]
      for index, force in Force.all {
        expect (actual.force(force) - expected[index]).abs() <= 1e-10

        // A removal never makes a member that stays look safer than it was.
        if model.has(at) { expect actual.force(force) >= before[at].force(force) }
      }
    }
  }
}
