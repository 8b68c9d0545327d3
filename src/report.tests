import ./builder { Sample }
import ./plan { parse }
import ./samples { post, two_bays }
import ./sharing { Share }

// A post that carries an axial force, and is to be removed.
fn loaded_post(force: F64, capacity: F64) -> Sample {
  post(capacity).with_load("post", axial: force).removing(["post"])
}

// The end of the report, and its summary, for a plan that halts.
fn halt_messages(sample: Sample) -> (Text, Text) {
  plan = parse(sample.json())
  {
    var stage = Stage.intact(plan)
    while not stage.is_last() { _ = stage.advance() }
  } catch halt {
    return (halt_text(plan, halt), halt_summary(plan, halt))
  }

  panic("the plan didn't halt")
}

test "a step shows where the load went, and each member's utilization" {
  var stage = Stage.intact(parse(two_bays().removing(["left"]).json()))
  handovers = stage.advance()
  expect step_text(stage, handovers) == """

    == Step 1 of 1: remove left

    handed to        share  axial   shear  moment
    west             25.0%  2.000   5.000  10.000
    middle           50.0%  4.000  10.000  20.000
    right            25.0%  2.000   5.000  10.000
    (sum of shares)         8.000  20.000  40.000
    (removed load)          8.000  20.000  40.000

    member    axial   shear  moment  utilization  set by
    west    102.000   5.000  10.000        51.0%  axial
    middle  204.000  10.000  20.000        51.0%  axial
    east    100.000   0.000   0.000        62.5%  axial
    left      0.000   0.000   0.000      removed
    right     2.000  25.000  50.000        62.5%  shear

    """
}

test "the ground has a row even for no load" {
  var stage = Stage.intact(parse(loaded_post(0, 1).with_supports(["A"]).json()))
  handovers = stage.advance()
  expect step_text(stage, handovers).contains("""
    handed to         share  axial  shear  moment
    (ground)         100.0%  0.000  0.000   0.000
    (sum of shares)          0.000  0.000   0.000
    (removed load)           0.000  0.000   0.000
    """)
}

test "a halt names the step and every overloaded member" {
  (text, summary) = halt_messages(two_bays().removing(["middle"]))
  expect summary == "halted before step 1: removing middle would overload left"
  expect text == """

    == HALTED before step 1 of 1: remove middle

    left would be at 158.0% of its axial capacity: 158.000 > 100.000

    """

  sheared = two_bays().with_load("left", shear: 21).with_load("right", shear: 21)
  expect halt_messages(sheared).1
    == "halted before step 0: the intact frame's loads would overload left, right"
}

test "a halt names the members that would be in the air, after any that would be overloaded" {
  expect halt_messages(two_bays().removing(["left"]).with_supports(["C"])).1
    == "halted before step 1: removing left would leave west with no path to the ground"

  (text, summary) = halt_messages(two_bays().removing(["middle"]).with_supports(["B"]))
  expect summary
    == "halted before step 1: removing middle would overload left"
      + " and leave west, east, left, right with no path to the ground"
  expect text == """

    == HALTED before step 1 of 1: remove middle

    left would be at 158.0% of its axial capacity: 158.000 > 100.000
    west would have no path to the ground.
    east would have no path to the ground.
    left would have no path to the ground.
    right would have no path to the ground.

    """
}

test "the smallest overload still reads as one" {
  (text, _) = halt_messages(two_bays().without_load("middle").with_load("middle", axial: 400.00001))
  expect text.contains("middle would be at just over 100% of its axial capacity: 400.00001 > 400\n")
}

test "a force that is just at its capacity isn't listed with the overloads" {
  sample = two_bays().without_load("middle").with_load("middle", axial: -400, shear: 51)
  expect halt_messages(sample).0
    .ends_with("frame\n\nmiddle would be at 102.0% of its shear capacity: 51.000 > 50.000\n")
}

test "a load that has nowhere to go is reported" {
  (text, summary) = halt_messages(two_bays().removing(["left", "west"]))
  expect summary
    == "halted before step 2: removing west would leave its load with no neighbor to take it"
  expect text.contains("No standing neighbor can take its axial load of 102.000.\n")
}

test "a small load that halts the run doesn't read as no load" {
  expect halt_messages(loaded_post(0.0003, 0.0004)).0
    .contains("can take its axial load of 0.0003.\n")
  expect halt_messages(loaded_post(0.002, 0.0004)).0
    .contains("500.0% of its axial capacity: 0.002 > 0.0004\n")
}

expect [0, 0.001, 0.0012345, 0.00099996, 0.00012345, 4.4408e-16, 5e-324].map(force => amount(force))
  == ["0.000", "0.001", "0.001", "0.001", "0.000123", "4.44e-16", "5e-324"]

type Digits = Int where 1 <= it <= 999_999
type Exponent = Int where -323 <= it <= 23

// Expects the word after `start` to be this force to three places, and never 0 in its place.
fn expect_force_after(text: Str, start: Str, force: F64) {
  (_, some(rest)) = text.cut_text(start) else panic("there's no {start} in {text}")
  word = rest.words().first() else panic("{text} ends too soon")
  shown = word.trim_suffix(".").to_float() else panic("{word} isn't a number")
  expect shown > 0
  expect (shown - force).abs() <= 0.00050001 + force * 1e-15
  if force < 0.001 { expect (shown - force).abs() <= force * 0.0051 }
}

test "a force of any size can be read from the report" (digits: Digits, exponent: Exponent) {
  force = F64.from_decimal(digits, exponent)
  sample = loaded_post(force, 1e30)
  stage = Stage.intact(parse(sample.json()))
  expect_force_after(step_text(stage, []), "\npost", force)
  expect_force_after(halt_messages(sample).0, "load of", force)

  share = Share { member: 0, fraction: 1, load: stage.loads[0] }
  handover = Handover { removed: 0, carried: share.load, shares: [share] }
  for row in ["100.0%", "(sum of shares)", "(removed load)"] {
    expect_force_after(handover_table(stage.plan, handover), row, force)
  }

  capacity = force / 3
  if capacity >= 1e-30 {  // A plan refuses a smaller one.
    (text, _) = halt_messages(loaded_post(force, capacity))
    expect_force_after(text, "capacity:", force)
    expect_force_after(text, ">", capacity)
  }
}
