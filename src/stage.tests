import ./builder { Sample }
import ./load { Force }
import ./model { Bar, Frame }
import ./plan { parse }
import ./samples { loaded_portal, post, two_bays }

fn intact(sample: Sample) -> Stage { Stage.intact(parse(sample.json())) }

// The two bays, with this axial capacity in both beams.
fn bays_with_beams(capacity: F64) -> Sample {
  two_bays().with_capacity("left", axial: capacity).with_capacity("right", axial: capacity)
}

// The two bays with stronger beams, and one step that takes out all of these.
fn listing(names: [Str]) -> Sample { bays_with_beams(300).removing_together(names) }

// The loaded portal, with a prop from F to C.
fn propped(supports: [Str], order: Str) -> Stage {
  sample = loaded_portal(400).with_prop("P1", "F", "C", stiffness: 3, capacity: 300)
  intact(sample.with_supports(supports).with_order(order))
}

fn load(axial: F64, shear: F64, moment: F64) -> Load { Load { axial, shear, moment } }

fn removal(edit stage: Stage) -> Handover {
  [handover] = stage.advance() else panic("the step removes one member")
  handover
}

fn halt_of(edit stage: Stage) -> Halt {
  _ = stage.advance() catch halt { return halt }
  panic("the step was taken")
}

test "a removed member's load goes to the members at both of its ends" {
  var stage = intact(two_bays().removing(["left"]))
  handover = removal(edit stage)
  expect handover.carried == load(8, 20, 40)
  expect handover.shares.map(share => (share.member, share.fraction))
    == [(0, 0.25), (1, 0.5), (4, 0.25)]
  expect stage.loads
    == [load(102, 5, 10), load(204, 10, 20), load(100, 0, 0), no_load, load(2, 25, 50)]
  expect stage.is_last()
}

test "a removed member takes no share later, and what a member received is handed on" {
  var stage = intact(two_bays().removing(["left", "right"]).with_capacity("middle", moment: 60))
  _ = stage.advance()
  handover = removal(edit stage)
  expect handover.carried == load(2, 25, 50)
  expect handover.shares.map(share => share.member) == [1, 2]
  expect stage.loads[3] == no_load and stage.loads[4] == no_load
  expect stage.statuses == [:standing, :standing, :standing, :removed, :removed]
}

test "a member may reach its capacity exactly" {
  var stage = intact(two_bays().removing(["east"]))
  _ = stage.advance()
  expect stage.loads[4] == load(100, 20, 40)
}

test "an overload halts the step, names the member and changes nothing" {
  var stage = intact(two_bays().removing(["west"]))
  before = stage
  expect halt_of(edit stage)
    == Halt { step: 1, danger: :unsafe([Overload { member: 3, load: load(108, 20, 40) }], []) }
  expect stage == before
}

test "every member that would be overloaded is named" {
  var stage = intact(bays_with_beams(40).removing(["middle"]))
  expect stage.advance() fails Halt {
    step: 1,
    danger: :unsafe([Overload { member: 3, .. }, Overload { member: 4, .. }], []),
  }
}

test "a frame that starts above capacity halts at step 0" {
  expect intact(two_bays().with_load("middle", axial: -201)) fails Halt {
    step: 0,
    danger: :unsafe([Overload { member: 1, .. }], []),
  }
}

test "a load with no neighbor to take it halts the step" {
  var stage = intact(two_bays().removing(["left", "west"]))
  _ = stage.advance()
  expect halt_of(edit stage)
    == Halt { step: 2, danger: :stranded([Stranded { member: 0, load: load(102, 5, 10) }]) }
}

test "a member with no load needs no neighbor" {
  var stage = intact(post().removing(["post"]))
  expect removal(edit stage).shares == []
  expect stage.statuses == [:removed]
}

test "a removal that would leave members in the air halts the step and changes nothing" {
  var stage = intact(two_bays().removing(["left"]).with_supports(["A"]))
  before = stage
  expect halt_of(edit stage) == Halt { step: 1, danger: :unsafe([], [1, 2, 4]) }
  expect stage == before
}

test "the ground takes a load only when no neighbor is left, even from a member on a support" {
  var stage =
    intact(bays_with_beams(300).with_supports(["A", "B", "C"]).removing(["left", "west", "middle"]))
  expect removal(edit stage).to_ground is none
  before = stage.loads
  carried = load(102, 5, 10)
  expect removal(edit stage) == Handover { removed: 0, carried, shares: [], to_ground: carried }
  expect stage.loads == [no_load] + before[1..]
  expect removal(edit stage) is Handover { shares: [_], to_ground: none, .. }
}

test "a prop goes in with no load, and then takes a share and holds the frame" {
  var stage = propped(["D", "F"], `{"install": "P1"}, "east", "P1"`)
  before = stage.loads
  expect stage.advance() == []
  expect stage.loads == before and stage.statuses[3] == :standing
  _ = stage.advance()
  expect stage.loads[3] == load(75, 0, 0)
  expect halt_of(edit stage) == Halt { step: 3, danger: :unsafe([], [0, 1]) }
}

test "a prop with an end in the air halts the step and changes nothing" {
  var stage = propped(["A", "D"], `{"install": "P1"}`)
  before = stage
  expect halt_of(edit stage) == Halt { step: 1, danger: :no_bearing([4]) }
  expect stage == before
}

test "a member takes a share from each listed member that it meets" {
  var stage = intact(listing(["middle", "west"]))
  handovers = stage.advance()
  expect handovers.map(made => (made.removed, made.carried.axial)) == [(1, 200.0), (0, 100.0)]
  expect stage.loads == [no_load, no_load, load(100, 0, 0), load(258, 20, 40), load(50, 20, 40)]
  expect stage.statuses == [:removed, :removed, :standing, :standing, :standing] and stage.is_last()
}

test "members that come out together hand nothing to one another" {
  var stage = intact(listing(each(["left", "middle"], ["middle", "left"])))
  expect stage.advance().all(made => made.shares.all(share => share.member is 0 | 4))
  expect stage.loads == [load(104, 10, 20), no_load, load(100, 0, 0), no_load, load(204, 30, 60)]
}

test "a list is judged by the frame that it leaves, and not by one partway through" {
  var stage = intact(loaded_portal(100).removing(["west", "beam"]))
  expect halt_of(edit stage).danger is :unsafe([Overload { member: 1, .. }], [])

  stage = intact(loaded_portal(100).removing_together(["west", "beam"]))
  _ = stage.advance()
  expect stage.loads == [no_load, no_load, load(100, 20, 40)]
}

test "a list that isn't safe halts with none of it removed" {
  var stage = intact(listing(["east", "middle"]).with_supports(["B", "C"]))
  before = stage
  expect halt_of(edit stage) == Halt { step: 1, danger: :unsafe([], [0, 3, 4]) }
  expect stage == before
}

test "a load is stranded if all of its member's neighbors are in the list" {
  var stage = intact(listing(["east", "left", "right", "west"]))
  before = stage
  expect halt_of(edit stage).danger == :stranded([
    Stranded { member: 2, load: load(100, 0, 0) },
    Stranded { member: 0, load: load(100, 0, 0) },
  ])

  expect stage == before
}

test "if all of a member's neighbors are in the list, the ground takes its load only at a support" {
  sample = loaded_portal().removing_together(["west", "beam", "east"])
  var stage = intact(sample)
  expect halt_of(edit stage).danger == :stranded([Stranded { member: 1, load: load(0, 20, 40) }])

  stage = intact(sample.with_supports(["A", "D", each("B", "C")]))
  before = stage.loads
  expect stage.advance().map(made => made.to_ground) == before.map(carried => some(carried))
  expect stage.statuses == [:removed, :removed, :removed]
}

type Count = Int where 1 <= it <= 9

// A generated list of bars is seldom long, so a frame's size is drawn apart from its bars.
data Bars { drafts: [Bar; 9], size: Count }

// The model's bars as plain members, which all start within their capacities of 105, 90 and 90.
fn Bars.frame(self) -> Frame {
  bars = @drafts[..@size].map(bar => {
    Bar { ..bar, strengths: [5, 4, 4], loads: copy bar.loads.first_items(2) }
  })

  Frame.of(bars, [])
}

fn first_load(bar: Bar) -> List<F64> {
  List.filled_by(3, force => F64(bar.loads.sum(entry => entry[force]).abs()))
}

// Every one of these members comes out, so those with no rank go last.
fn by_rank(bars: [Bar], members: [Int]) -> List<Int> {
  members.sorted_by(at => bars[at].rank else 255)
}

fn order_json(members: [Int]) -> Text { members.map(at => "\"m{at}\"").join(", ") }

// The loads after one step that takes out all of these, or none if it halts.
fn loads_after(frame: Frame, listed: [Int]) -> List<Load>? {
  var stage = intact(frame.sample().with_order("[{order_json(listed)}]"))
  _ = stage.advance() catch _ { return none }
  stage.loads
}

test "a list loses no load, and the order of its names changes none" (drawn: Bars, count: Count) {
  frame = drawn.frame()
  bars = frame.bars
  listed = List.filled_by(min(count, bars.size), at => Int(at))
  shuffled = loads_after(frame, by_rank(bars, listed))
  loads = loads_after(frame, listed) else {
    expect shuffled is none
    return
  }

  others = shuffled else panic("only one of the orders halted")
  for index, force in Force.all {
    for at, load in loads {
      expect (load.force(force) - others[at].force(force)).abs() <= 1e-10
    }

    at_first = bars.sum(bar => first_load(bar)[index])
    expect (loads.sum(load => load.force(force)) - at_first).abs() <= 1e-10
  }
}

test "a demolition agrees with a plain model" (drawn: Bars) {
  frame = drawn.frame()
  bars = frame.bars
  order = by_rank(bars, List.filled_by(bars.size, at => Int(at)))
  var stage = intact(frame.sample().with_order(order_json(order)))

  // The model has the forces of each member that is standing.
  var model = Map<Int, List<F64>>()
  for at, bar in bars { model[at] = first_load(bar) }

  for done, removed in order {
    carried = model.swap_remove(removed) else panic("each member comes out once")
    near = model.keys().filter(at => bars[at].ends().any(end => bars[removed].ends().has(end)))
    if near.is_empty() and carried.any(force => force != 0) {
      halt = halt_of(edit stage)
      expect halt.step == done + 1 and halt.danger is :stranded(_)
      return
    }

    total = near.sum(at => bars[at].stiffness)
    var over = Set<Int>()
    for at in near {
      for force in 0..3 {
        model[at][force] += carried[force] * F64(bars[at].stiffness) / F64(total)
        if model[at][force] > bars[at].capacity(force) { over.add(at) }
      }
    }

    if not over.is_empty() {
      Halt { step, danger: :unsafe(named, []) } = halt_of(edit stage) else panic("wrong danger")
      expect step == done + 1
      expect named.map(overload => Int(overload.member)) == over.keys().sorted()
      return
    }

    before = stage.loads
    _ = stage.advance()
    for at, actual in stage.loads {
      expected = model.get(at) else [0.0, 0.0, 0.0]
      for index, force in Force.all {
        expect (actual.force(force) - expected[index]).abs() <= 1e-10

        // A removal never makes a member that stays look safer than it was.
        if model.has(at) { expect actual.force(force) >= before[at].force(force) }
      }
    }
  }
}
