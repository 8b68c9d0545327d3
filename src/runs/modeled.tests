// Runs of generated plans, compared with the plain model.
import random
import server/scenarios { read_file }
import ../drawn { expect_picture }
import ../layout { Layout }
import ../main { flat_prop_refusal, run_plan, with_command }
import ../model {
  Bars, Corner, Frame, demolition, random_bars, random_listed_frame, random_propped_frame,
}
import ../plan
import ../printed { expect_report, expected_stderr }
import ../seen { names_left_out }

fn saved_picture(step: Int) -> Text? { read_file("out/step-{step.zero_pad(3)}.svg") }

fn expect_as_modeled(draft: Frame) {
  if draft.bars.find_where(bar => draft.is_flat_prop(bar)) is some(first) {
    expect run_plan(draft.sample()) == flat_prop_refusal("m{first}")
  }

  frame = draft.accepted()
  outcome = demolition(frame)
  sample = frame.sample()
  result = run_plan(sample)
  expect result.exit_code == if outcome.refused is none { 0 } else { 1 }
  expect result.stderr == expected_stderr(frame, outcome)
  expect_report(result.stdout, frame, outcome)

  layout = Layout(plan.parse(sample.json()))
  room = layout.line_of.map(line => Size(layout.label_places[line].size))
  for number, step in outcome.shown {
    picture = saved_picture(number) else panic("step {number} wasn't saved")
    expect_picture(picture, frame, step, room)
    expect names_left_out(picture) == []
  }

  for number in outcome.shown.size..17 { expect saved_picture(number) is none }
}

// The things that happen in a run because of its supports and props.
fn events_of(frame: Frame) -> List<Text> {
  outcome = demolition(frame)
  var events = List<Text>()
  for removal in outcome.shown.flat_map(step => step.removals) {
    if removal.is_grounded { events.push("to the ground") }
    if frame.bars[removal.member].prop is not none { events.push("prop out") }
    if removal.fractions.any((at, _) => frame.bars[at].prop is not none) {
      events.push("prop shares")
    }
  }

  step = outcome.refused else return events + ["done"]
  overloaded = step.overloaded(frame.bars)
  if overloaded.any(at => frame.bars[at].prop is not none) { events.push("prop overloaded") }
  if step.installed is not none { return events + ["{step.in_the_air.size} in the air"] }
  if step.unheld(frame).is_empty() { return events }
  if step.removals.is_empty() { return events + ["unheld at first"] }
  events + [if overloaded.is_empty() { "unheld" } else { "unheld and overloaded" }]
}

// The things that happen in a run's lists of two or more.
fn list_events_of(frame: Frame) -> List<Text> {
  outcome = demolition(frame)
  var events = List<Text>()
  for step in outcome.shown.filter(step => step.removals.size > 1) {
    events.push(if step.removals.size > 3 { "counted" } else { "named" })
    if step.removals.any(removal => removal.is_grounded) { events.push("to the ground") }
    if step.removed().any(at => frame.bars[at].prop is not none) { events.push("prop out") }
  }

  step = outcome.refused else return events
  if step.removals.size < 2 { return events }
  if step.is_stranded() and not frame.supports.is_empty() { events.push("in mid-air") }
  if step.is_stranded() { return events + ["{min(step.stranded().size, 2)} stranded"] }
  events + [if step.unheld(frame).is_empty() { "overloaded" } else { "unheld" }]
}

test "all that a run shows agrees with a plain model" (bars: Bars) with scenarios {
  with_command(() => expect_as_modeled(Frame.of(bars, [])))
}

// Generated frames tend to be small, so these make sure of longer runs, with every kind of ending.
test "longer runs agree with the model, however they end" with scenarios {
  set_time_limit(120s)
  var rng = random.new(1)
  frames = List.filled_by(150, _ => Frame.of(random_bars(edit rng), []))
  with_command(() => for frame in frames { expect_as_modeled(frame) })

  var endings = Set<Text>()
  for frame in frames {
    outcome = demolition(frame)
    if 0 < outcome.shown.size < 4 { continue }
    endings.add(match outcome.refused {
      none => "done"
      some(step) if step.removals.is_empty() => "unsafe at first"
      some(step) if step.is_stranded() => "stranded"
      some(step) => if step.overloaded(frame.bars).size == 1 { "one overload" } else { "several" }
    })
  }

  expect endings == Set.of<Text>(["done", "unsafe at first", "stranded", "one overload", "several"])
}

test "a run with supports and props agrees with the model" (bars: Bars, on_ground: List<Corner>)
    with scenarios {
  frame = Frame.of(bars, on_ground.map(joint => Int(joint)))
  with_command(() => expect_as_modeled(frame))
}

test "longer runs with supports and props agree with the model, whatever happens" with scenarios {
  set_time_limit(120s)
  var rng = random.new(1)
  frames = List.filled_by(400, _ => random_propped_frame(edit rng))
  with_command(() => for frame in frames { expect_as_modeled(frame) })

  expect Set.of(frames.flat_map(frame => events_of(frame.accepted()))) == Set.of<Text>([
    "done",
    "to the ground",
    "prop shares",
    "prop out",
    "prop overloaded",
    "1 in the air",
    "2 in the air",
    "unheld at first",
    "unheld",
    "unheld and overloaded",
  ])
}

test "longer runs with lists agree with the model, whatever happens" with scenarios {
  set_time_limit(120s)
  var rng = random.new(1)
  frames = List.filled_by(300, _ => random_listed_frame(edit rng))
  with_command(() => for frame in frames { expect_as_modeled(frame) })

  expect Set.of(frames.flat_map(frame => list_events_of(frame.accepted()))) == Set.of<Text>([
    "named",
    "counted",
    "to the ground",
    "prop out",
    "1 stranded",
    "2 stranded",
    "in mid-air",
    "overloaded",
    "unheld",
  ])
}
