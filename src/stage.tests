import ./plan { parse }
import ./samples { two_bays_json }

fn intact(source: Str) -> Stage { Stage.intact(parse(source)) }

fn load(axial: F64, shear: F64, moment: F64) -> Load { Load { axial, shear, moment } }

fn halt_of(edit stage: Stage) -> Halt {
  _ = stage.advance() catch halt { return halt }
  panic("the step was taken")
}

test "a removed member's load goes to the members at both of its ends" {
  var stage = intact(two_bays_json(["left"]))
  handover = stage.advance()
  expect handover.carried == load(8, 20, 40)
  expect handover.shares.map(share => (share.member, share.fraction))
    == [(0, 0.25), (1, 0.5), (4, 0.25)]
  expect stage.loads
    == [load(102, 5, 10), load(204, 10, 20), load(100, 0, 0), no_load, load(2, 25, 50)]
  expect stage.is_last()
}

test "a removed member takes no share later, and what a member received is handed on" {
  var stage = intact(two_bays_json(["left", "right"]).replace(`"moment": 50`, `"moment": 60`))
  _ = stage.advance()
  handover = stage.advance()
  expect handover.carried == load(2, 25, 50)
  expect handover.shares.map(share => share.member) == [1, 2]
  expect stage.loads[3] == no_load and stage.loads[4] == no_load
  expect stage.is_standing == [true, true, true, false, false]
}

test "a member may reach its capacity exactly" {
  var stage = intact(two_bays_json(["east"]))
  _ = stage.advance()
  expect stage.loads[4] == load(100, 20, 40)
}

test "an overload halts the step, names the member and changes nothing" {
  var stage = intact(two_bays_json(["west"]))
  before = stage
  expect halt_of(edit stage)
    == Halt { step: 1, danger: :overloaded([Overload { member: 3, load: load(108, 20, 40) }]) }
  expect stage == before
}

test "every member that would be overloaded is named" {
  var stage = intact(two_bays_json(["middle"]).replace(`{"axial": 100,`, `{"axial": 40,`))
  expect stage.advance() fails Halt {
    step: 1,
    danger: :overloaded([Overload { member: 3, .. }, Overload { member: 4, .. }]),
  }
}

test "a frame that starts above capacity halts at step 0" {
  expect intact(two_bays_json([]).replace("-200", "-401")) fails Halt {
    step: 0,
    danger: :overloaded([Overload { member: 1, .. }]),
  }
}

test "a load with no neighbor to take it halts the step" {
  var stage = intact(two_bays_json(["left", "west"]))
  _ = stage.advance()
  expect halt_of(edit stage) == Halt { step: 2, danger: :stranded(load(102, 5, 10)) }
}

test "a member with no load needs no neighbor" {
  var stage = intact(`
    {"joints": [{"name": "A", "x": 0, "y": 0}, {"name": "B", "x": 0, "y": 1}],
     "members": [{"name": "post", "from": "A", "to": "B", "stiffness": 1,
                  "capacity": {"axial": 1, "shear": 1, "moment": 1}}],
     "loads": [], "order": ["post"]}
    `)
  expect stage.advance().shares == []
  expect stage.is_standing == [false]
}
