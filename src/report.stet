// The text that the command prints.
import unicode
import ./load { Force, Load, no_load }
import ./plan { Plan }
import ./sharing { relative_tolerance, total_load }
import ./stage { Halt, Handover, Overload, Stage, Stranded }

pub fn percent(ratio: F64) -> Text { "{(ratio * 100).to_fixed(1)}%" }

// A plan may use any units, so a force that is too small for three places gets three digits.
fn amount(force: F64) -> Text {
  if not (0 < force < 0.001) { return force.to_fixed(3) }

  (digits, exponent) = force.decimal_digits() else panic("it's finite")
  dropped = max("{digits}".size - 3, 0)
  kept = digits.mul_div(1, Int(10).pow(dropped), :half_even) else panic("it only gets smaller")
  "{F64.from_decimal(kept, exponent + dropped)}"
}

fn cells(load: Load) -> List<Text> { Force.all.map(force => amount(load.force(force))) }

pub fn heading(plan: Plan) -> Text {
  """
    {plan.title}
    The shares of each removed load add up to it, within a relative tolerance of {relative_tolerance}.

    """
}

// As in "2 of 5: remove B1". A list with more than `most_names` is only counted.
pub fn step_title(plan: Plan, step: Size, most_names: Size? = none) -> Text {
  number = "{step} of {plan.order.size}"
  if step == 0 { return "{number}: intact frame" }

  count = plan.order[step - 1].removed().size
  is_counted = most_names is some(most) and count > most
  what = if is_counted { "{count} members" } else { subject(plan, step) }
  "{number}: {verb(plan, step)} {what}"
}

fn verb(plan: Plan, step: Size) -> Str {
  match plan.order[step - 1] {
    :remove(_) => "remove"
    :install(_) => "install"
  }
}

// The names of the members that a step removes, or of the prop that it installs.
fn subject(plan: Plan, step: Size) -> Text {
  match plan.order[step - 1] {
    :remove(listed) => name_list(plan, listed)
    :install(prop) => plan.members[prop].name
  }
}

fn removes_several(plan: Plan, step: Size) -> Bool { plan.order[step - 1].removed().size > 1 }

// `handovers` are those of the step that led to this stage.
pub fn step_text(stage: Stage, handovers: [Handover]) -> Text {
  var text = "\n== Step {step_title(stage.plan, stage.step)}\n"
  for made in handovers {
    text += "\n"
    if handovers.size > 1 { text += "From {stage.plan.members[made.removed].name}:\n" }
    text += handover_table(stage.plan, made)
  }

  "{text}\n{utilization_table(stage)}"
}

fn handover_table(plan: Plan, handover: Handover) -> Text {
  var rows: List<List<Text>> = [["handed to", "share", "axial", "shear", "moment"]]
  for share in handover.shares {
    rows.push([plan.members[share.member].name, percent(share.fraction)] + cells(share.load))
  }

  if handover.to_ground is some(load) { rows.push(["(ground)", percent(1)] + cells(load)) }

  handed = total_load(handover.shares) + (handover.to_ground else no_load)
  rows.push(["(sum of shares)", ""] + cells(handed))
  rows.push(["(removed load)", ""] + cells(handover.carried))
  unicode.format_table(rows, [:left, :right, :right, :right, :right])
}

fn utilization_table(stage: Stage) -> Text {
  var rows: List<List<Text>> = [["member", "axial", "shear", "moment", "utilization", "set by"]]
  for at, member in stage.plan.members {
    if stage.statuses[at] is :waiting { continue }

    used = stage.utilization(at)
    verdict: List<Text> = if stage.statuses[at] is :removed {
      ["removed"]
    } else if used.ratio == 0 {
      [percent(0)]
    } else {
      [percent(used.ratio), used.force.name]
    }

    rows.push([member.name] + cells(stage.loads[at]) + verdict)
  }

  unicode.format_table(rows, [:left, :right, :right, :right, :right])
}

// The end of the report when every step has been taken.
pub fn finished(last: Stage) -> Text {
  plan = last.plan
  var text = "\nDone. No member is above capacity at any step.\n"
  if plan.has_supports() {
    text += "Every standing member has a path to the ground at every step.\n"
  }

  props = List
    .filled_by(plan.members.size, at => Size(at))
    .filter(at => plan.members[at].is_prop and last.statuses[at] is :standing)
  if not props.is_empty() { text += "Props left standing: {name_list(plan, props)}.\n" }
  text
}

// The end of the report when a step can't be taken.
pub fn halt_text(plan: Plan, halt: Halt) -> Text {
  details = match halt.danger {
    :unsafe(overloads, unheld) => overloads.flat_map(overload => overload_lines(plan, overload))
      + unheld.map(at => "{plan.members[at].name} would have no path to the ground.")
    :stranded(found) => found.flat_map(stranded => stranded_lines(plan, halt.step, stranded))
    :no_bearing(joints) => joints.map(at => {
      "{subject(plan, halt.step)} would have nothing to bear on at joint {plan.joints[at].name}."
    })
  }

  "\n== HALTED before step {step_title(plan, halt.step)}\n\n{details.join("\n")}\n"
}

// One line for each force that nothing can take.
fn stranded_lines(plan: Plan, step: Size, stranded: Stranded) -> List<Text> {
  Stranded { member, load } = stranded
  whose = if removes_several(plan, step) { "{plan.members[member].name}'s" } else { "its" }
  Force.all.filter(force => load.force(force) > 0).map(force => {
    "No standing neighbor can take {whose} {force.name} load of {amount(load.force(force))}."
  })
}

// One line for each force that is above its capacity.
fn overload_lines(plan: Plan, overload: Overload) -> List<Text> {
  member = plan.members[overload.member]
  Force.all.filter_map(force => {
    carried = overload.load.force(force)
    capacity = member.capacity.force(force)
    if carried <= capacity { return none }

    // Rounding mustn't make an overload look like a load that just fits.
    comparison = if amount(carried) == amount(capacity) {
      "{carried} > {capacity}"
    } else {
      "{amount(carried)} > {amount(capacity)}"
    }

    used = percent(carried / capacity)
    shown = if used == percent(1) { "just over 100%" } else { used }
    some("{member.name} would be at {shown} of its {force.name} capacity: {comparison}")
  })
}

// The same in one line, for standard error.
pub fn halt_summary(plan: Plan, halt: Halt) -> Text {
  cause = if halt.danger is :no_bearing(_) {
    "installing {subject(plan, halt.step)}"
  } else if halt.step > 0 {
    "removing {subject(plan, halt.step)}"
  } else if halt.danger is :unsafe(_, []) {
    "the intact frame's loads"
  } else {
    "the intact frame"
  }

  effect = match halt.danger {
    :unsafe(overloads, unheld) => unsafe_effect(plan, overloads, unheld)
    :stranded(found) if removes_several(plan, halt.step) => {
      names = name_list(plan, found.map(stranded => stranded.member))
      "leave the load of {names} with no neighbor to take it"
    }
    :stranded(_) => "leave its load with no neighbor to take it"
    :no_bearing(joints) => {
      places = joints.map(at => "joint {plan.joints[at].name}")
      "leave it with nothing to bear on at {places.join(" or ")}"
    }
  }

  "halted before step {halt.step}: {cause} would {effect}"
}

fn unsafe_effect(plan: Plan, overloads: [Overload], unheld: [Size]) -> Text {
  var effects = List<Text>()
  if not overloads.is_empty() {
    effects.push("overload {name_list(plan, overloads.map(overload => overload.member))}")
  }

  if not unheld.is_empty() {
    effects.push("leave {name_list(plan, unheld)} with no path to the ground")
  }

  effects.join(" and ")
}

fn name_list(plan: Plan, members: [Size]) -> Text {
  members.map(at => plan.members[at].name).join(", ")
}
