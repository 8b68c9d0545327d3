// Compares what the command prints with the model.
import ./model {
  Bar, Frame, Outcome, Removal, Step, expect_force, expect_percent, expect_worst_force, forces,
  largest, names_of,
}

fn words_of(line: Str) -> List<Text> { line.words().map(word => Text(word)) }

fn expect_forces(cells: [Text], load: [F64]) {
  expect cells.size == 3
  for force, cell in cells { expect_force(cell, load[force]) }
}

fn expect_handover(table: Str, removal: Removal, is_named: Bool) {
  var rows = table.lines().map(line => words_of(line))
  if is_named { expect rows.remove(0) == ["From", "m{removal.member}:"] }
  expect rows.size == removal.fractions.size + if removal.is_grounded { 4 } else { 3 }
  expect rows[0] == ["handed", "to", "share", "axial", "shear", "moment"]
  for index, at in removal.fractions.keys() {
    row = rows[index + 1]
    expect row[0] == "m{at}"
    expect_percent(row[1], removal.fractions[at])
    expect_forces(row[2..], removal.carried.map(force => force * removal.fractions[at]))
  }

  if removal.is_grounded {
    expect rows[1][..2] == ["(ground)", "100.0%"]
    expect_forces(rows[1][2..], removal.carried)
  }

  (sum, removed) = (rows[rows.size - 2], rows[rows.size - 1])
  expect sum[..3] == ["(sum", "of", "shares)"] and removed[..2] == ["(removed", "load)"]
  expect_forces(sum[3..], removal.carried)
  expect_forces(removed[2..], removal.carried)
}

fn expect_utilizations(table: Str, bars: [Bar], step: Step) {
  rows = table.lines().map(line => words_of(line))
  expect rows.size == step.listed(bars).size + 1
  expect rows[0] == ["member", "axial", "shear", "moment", "utilization", "set", "by"]
  for index, at in step.listed(bars) {
    row = rows[index + 1]
    expect row[0] == "m{at}"
    load = step.loads.get(at) else {
      expect row[1..] == ["0.000", "0.000", "0.000", "removed"]
      continue
    }

    ratios = bars[at].ratios(load)
    expect_forces(row[1..4], load)
    expect_percent(row[4], largest(ratios))
    expect row.size == if largest(ratios) == 0 { 5 } else { 6 }
    if row.size == 6 { expect_worst_force(row[5], ratios) }
  }
}

fn expect_stranded(details: Str, step: Step) {
  var lines = details.lines()
  for removal in step.stranded() {
    whose = if step.removals.size == 1 { "its" } else { "m{removal.member}'s" }
    for force, carried in removal.carried {
      if carried == 0 { continue }

      line = lines.remove(0)
      amount = line.strip_prefix("No standing neighbor can take {whose} {forces[force]} load of ")
      expect_force((amount else line).trim_suffix("."), carried)
    }
  }

  expect lines.is_empty()
}

fn expect_unsafe(details: Str, frame: Frame, step: Step) {
  bars = frame.bars
  var lines = details.lines()
  for at in step.standing() {
    load = step.loads[at]
    for force, ratio in bars[at].ratios(load) {
      if ratio <= 1 { continue }

      line = lines.remove(0).replace("just over 100%", "100.0%")
      [_, _, _, _, used, _, _, _, _, carried, _, capacity] = words_of(line) else panic("{line}")
      expect line
        == "m{at} would be at {used} of its {forces[force]} capacity: {carried} > {capacity}"
      expect_percent(used, ratio)
      expect_force(carried, load[force])
      expect_force(capacity, bars[at].capacity(force))
    }
  }

  expect lines.map(line => Text(line))
    == step.unheld(frame).map(at => "m{at} would have no path to the ground.")
}

fn expected_ending(frame: Frame, last: Step) -> Text {
  done = "Done. No member is above capacity at any step.\n"
  if frame.supports.is_empty() { return done }

  held = "Every standing member has a path to the ground at every step.\n"
  props = last.standing().filter(at => frame.bars[at].prop is not none)
  done + held + if props.is_empty() { "" } else { "Props left standing: {names_of(props)}.\n" }
}

pub fn expect_report(report: Str, frame: Frame, outcome: Outcome) {
  var blocks = report.split_text("\n\n").list()
  expect blocks.remove(0).starts_with("Demolition sequence\n")
  for step in outcome.shown {
    expect blocks.remove(0) == "== Step {step.title}"
    for removal in step.removals {
      expect_handover(blocks.remove(0), removal, step.removals.size > 1)
    }

    expect_utilizations(blocks.remove(0), frame.bars, step)
  }

  refused = outcome.refused else {
    expect blocks.size == 1
      and blocks[0] == expected_ending(frame, outcome.shown[outcome.shown.size - 1])
    return
  }

  expect blocks.size == 2 and blocks[0] == "== HALTED before step {refused.title}"
  if refused.installed is some(at) {
    lines = refused.in_the_air.map(end => "m{at} would have nothing to bear on at joint j{end}.\n")
    expect blocks[1] == lines.join("")
  } else if refused.is_stranded() {
    expect_stranded(blocks[1], refused)
  } else {
    expect_unsafe(blocks[1], frame, refused)
  }
}

fn expected_reason(frame: Frame, refused: Step) -> Text {
  if refused.installed is some(at) {
    ends = refused.in_the_air.map(end => "joint j{end}").join(" or ")
    return "installing m{at} would leave it with nothing to bear on at {ends}"
  }

  (overloaded, unheld) = (refused.overloaded(frame.bars), refused.unheld(frame))
  intact = if unheld.is_empty() { "the intact frame's loads" } else { "the intact frame" }
  removed = refused.removed()
  cause: Text = if removed.is_empty() { intact } else { "removing {names_of(removed)}" }
  overload = "overload {names_of(overloaded)}"
  leave = "leave {names_of(unheld)} with no path to the ground"
  if refused.is_stranded() {
    stranded = names_of(refused.stranded().map(removal => removal.member))
    load = if removed.size == 1 { "its load" } else { "the load of {stranded}" }
    return "{cause} would leave {load} with no neighbor to take it"
  }

  if unheld.is_empty() { return "{cause} would {overload}" }
  if overloaded.is_empty() {
    "{cause} would {leave}"
  } else {
    "{cause} would {overload} and {leave}"
  }
}

pub fn expected_stderr(frame: Frame, outcome: Outcome) -> Text {
  refused = outcome.refused else return ""
  "stress-frames: halted before step {outcome.shown.size}: {expected_reason(frame, refused)}\n"
}
