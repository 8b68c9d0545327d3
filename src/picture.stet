// Draws one step as an SVG picture.
import markup
import ./key { Key, key_width }
import ./layout { Layout }
import ./plan { Plan }
import ./ramp { css_color }
import ./report { percent, step_title }
import ./shapes { faint_ink, ink, paper, px, removed_earlier_color, removed_now_color, soft_ink }
import ./stage { Stage, reached_joints }
import ./text_width

const header_height: F64 = 92
const margin: F64 = 24
const most_names_in_heading = 3

pub fn svg(stage: Stage, layout: Layout) -> Text {
  ratios = List.filled_by(stage.loads.size, at => stage.utilization(at).ratio)
  ranks = Ranks.of(stage, ratios)
  width = page_width(stage, layout)
  key = Key(stage.plan, layout)
  height = header_height + layout.size.y + key.height()
  step = heading(stage.plan, stage.step)
  page: Html = """
    <svg xmlns="http://www.w3.org/2000/svg" width="{px(width)}" height="{px(height)}" viewBox="0 0 {px(width)} {px(height)}" font-family="sans-serif" font-size="11" fill="{ink}">
    <title>{stage.plan.title}. {step}</title>
    <rect width="100%" height="100%" fill="{paper}"/>
    <g transform="translate({px(margin)} 0)">
    <text y="28" font-size="13" fill="{soft_ink}">{stage.plan.title}</text>
    <text y="54" font-size="20" font-weight="bold">{step}</text>
    <text y="76" font-size="13">{peak(stage, ratios, ranks)}</text>
    </g>
    <g transform="translate({px((width - layout.size.x) / 2)} {px(header_height)})">
    {props(stage, layout, ratios, ranks)}{members(stage, layout, ratios, ranks)}{supports(stage.plan, layout)}{joints(stage, layout)}{labels(stage, layout, ratios, ranks)}{bow_ties(stage, layout, ratios, ranks)}</g>
    <g transform="translate({px((width - key_width) / 2)} {px(height - key.height())})">
    {key.svg()}</g>
    </svg>

    """

  page.xml()
}

fn heading(plan: Plan, step: Size) -> Text {
  count = if step == 0 { 0 } else { plan.order[step - 1].removed().size }
  if count <= most_names_in_heading { return "Step {step_title(plan, step)}" }
  "Step {step} of {plan.order.size}: remove {count} members"
}

// Every step of a plan gets the same width, with room for its longest heading.
fn page_width(stage: Stage, layout: Layout) -> F64 {
  var widest = max(key_width, text_width.ordinary(stage.plan.title, 13))
  for member in stage.plan.members {
    verb = if member.is_prop { "install" } else { "remove" }
    widest = max(widest, text_width.ordinary("Step 1000 of 1000: {verb} {member.name}", 20))
  }

  for done, action in stage.plan.order {
    if action.removed().size > 1 {
      widest = max(widest, text_width.bold(heading(stage.plan, done + 1), 20))
    }
  }

  max(widest + 2 * margin, layout.size.x).ceil()
}

// The members that are drawn. Where they share a line, the earlier one here has the first right to
// a label or to rungs. Standing members go from the most used to the least, and ties are in the
// table's order.
data Ranks { standing: List<Size>, removed_now: List<Size>, removed_earlier: List<Size> }

fn Ranks.of(stage: Stage, ratios: [F64]) -> Ranks {
  done = stage.plan.order[..stage.step]
  Ranks {
    standing: List
      .filled_by(ratios.size, at => Size(at))
      .filter(at => stage.is_standing[at])
      .sorted_by(at => -ratios[at]),
    removed_now: done.last_items(1).flat_map(action => action.removed()).sorted(),
    removed_earlier: done[..max(done.size - 1, 0)].flat_map(action => action.removed()).sorted(),
  }
}

fn peak(stage: Stage, ratios: [F64], ranks: Ranks) -> Text {
  at = ranks.standing.last_where(other => ratios[other] == ratios[ranks.standing[0]])
    else return "No member is left."
  member = stage.plan.members[at]
  if ratios[at] == 0 { return "No member carries a load." }

  force = stage.utilization(at).force
  "Highest: {member.name}, at {percent(ratios[at])} of its {force.name} capacity"
}

fn is_just_removed(stage: Stage, at: Size) -> Bool {
  stage.step > 0 and stage.plan.order[stage.step - 1].removed().has(at)
}

fn color_of(stage: Stage, ratios: [F64], at: Size) -> Text {
  if stage.is_standing[at] { return css_color(ratios[at]) }
  if is_just_removed(stage, at) { removed_now_color } else { removed_earlier_color }
}

// A prop has a line as a member does, and rungs across it. They're wider than any line, so they
// still show if a member runs between the same two joints. A line has only its foremost prop's.
fn props(stage: Stage, layout: Layout, ratios: [F64], ranks: Ranks) -> List<Html> {
  var foremost = Map<Size, Size>()
  for at in ranks.standing + ranks.removed_now + ranks.removed_earlier {
    if stage.plan.members[at].is_prop { _ = foremost.get_or_insert(layout.line_of[at], at) }
  }

  foremost.values().sorted().map(at => {
    member = stage.plan.members[at]
    (from, to) = (layout.joints[member.from], layout.joints[member.to])
    shapes.rungs(from, to, color_of(stage, ratios, at), "{member.name}: prop")
  })
}

// The most used members are drawn last, so that others can't hide them.
fn members(stage: Stage, layout: Layout, ratios: [F64], ranks: Ranks) -> Html {
  removed = stage.plan.order[..stage.step].flat_map(action => {
    action.removed().map(at => line(stage, layout, at, color_of(stage, ratios, at), "removed"))
  })

  standing = ranks.standing.reversed().map(at => {
    line(stage, layout, at, css_color(ratios[at]), percent(ratios[at]))
  })

  """
    <g stroke-width="2" stroke-dasharray="7 6">
    {removed}</g>
    <g stroke-width="9" stroke-linecap="round">
    {standing}</g>

    """
}

fn line(stage: Stage, layout: Layout, at: Int, color: Str, state: Str) -> Html {
  member = stage.plan.members[at]
  (from, to) = (layout.joints[member.from], layout.joints[member.to])
  shapes.line(from, to, color, "{member.name}: {state}")
}

fn supports(plan: Plan, layout: Layout) -> List<Html> {
  plan.supports.map(at => shapes.support(layout.joints[at], "{plan.joints[at].name}: support"))
}

// A joint fades once no standing member reaches it.
fn joints(stage: Stage, layout: Layout) -> List<Html> {
  is_used = reached_joints(stage.plan, stage.is_standing)
  var drawn = List<Html>()
  for at, point in layout.joints {
    color = if is_used[at] { ink } else { faint_ink }
    drawn.push(shapes.joint(point, color, stage.plan.joints[at].name, layout.joint_names[at]))
  }

  drawn
}

fn labels(stage: Stage, layout: Layout, ratios: [F64], ranks: Ranks) -> List<Html> {
  places = layout.labels(stage.plan, ranks.standing + ranks.removed_now)
  var drawn = List<Html>()
  for at, member in stage.plan.members {
    place = places[at] else continue
    if stage.is_standing[at] {
      drawn.push(shapes.label(place, member.name, percent(ratios[at]), css_color(ratios[at])))
    } else {
      drawn.push(shapes.label(place, member.name, "removed", removed_now_color))
    }
  }

  drawn
}

// These go above all else, so that no joint can hide a short member, and the most used goes last.
fn bow_ties(stage: Stage, layout: Layout, ratios: [F64], ranks: Ranks) -> List<Html> {
  (ranks.standing + ranks.removed_now).reversed().filter_map(at => {
    tie = try layout.bow_ties[layout.line_of[at]]
    name = stage.plan.members[at].name
    if stage.is_standing[at] {
      shapes.bow_tie(tie.corners(false), css_color(ratios[at]), "{name}: {percent(ratios[at])}")
    } else {
      shapes.bow_tie(tie.corners(true), removed_now_color, "{name}: removed")
    }
  })
}
