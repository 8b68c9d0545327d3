// Draws one step as an SVG picture.
import markup
import vectors { vec2 }
import ./geometry { Vector }
import ./layout { Layout }
import ./lines { BowTie }
import ./plan { Plan }
import ./ramp { css_color }
import ./report { percent, step_title }
import ./space { Rect }
import ./stage { Stage, reached_joints }
import ./text_width

const header_height: F64 = 92
const legend_height: F64 = 76
const key_row_height: F64 = 36
const legend_width: F64 = 620
const margin: F64 = 24
const most_names_in_heading = 3

pub fn svg(stage: Stage, layout: Layout) -> Text {
  ratios = List.filled_by(stage.loads.size, at => stage.utilization(at).ratio)
  ranks = Ranks.of(stage, ratios)
  width = page_width(stage, layout)
  has_bow_ties = layout.bow_ties.any(tie => tie is not none)
  bow_tie_row = legend_height + if stage.plan.has_supports() { key_row_height } else { 0 }
  key_height = bow_tie_row + if has_bow_ties { key_row_height } else { 0 }
  last_row: Html = if has_bow_ties { bow_tie_key(bow_tie_row) } else { "" }
  height = header_height + layout.size.y + key_height
  step = heading(stage.plan, stage.step)
  page: Html = """
    <svg xmlns="http://www.w3.org/2000/svg" width="{px(width)}" height="{px(height)}" viewBox="0 0 {px(width)} {px(height)}" font-family="sans-serif" font-size="11" fill="#1c2430">
    <title>{stage.plan.title}. {step}</title>
    <rect width="100%" height="100%" fill="#fff"/>
    <g transform="translate({px(margin)} 0)">
    <text y="28" font-size="13" fill="#5b6675">{stage.plan.title}</text>
    <text y="54" font-size="20" font-weight="bold">{step}</text>
    <text y="76" font-size="13">{peak(stage, ratios, ranks)}</text>
    </g>
    <g transform="translate({px((width - layout.size.x) / 2)} {px(header_height)})">
    {props(stage, layout, ratios, ranks)}{members(stage, layout, ratios, ranks)}{supports(stage.plan, layout)}{joints(stage, layout)}{labels(stage, layout, ratios, ranks)}{bow_ties(stage, layout, ratios, ranks)}</g>
    <g transform="translate({px((width - legend_width) / 2)} {px(height - key_height)})">
    {legend()}{ground_key(stage.plan)}{last_row}</g>
    </svg>

    """

  page.xml()
}

fn px(length: F64) -> F64 { length.round_to(1) }

fn heading(plan: Plan, step: Size) -> Text {
  count = if step == 0 { 0 } else { plan.order[step - 1].removed().size }
  if count <= most_names_in_heading { return "Step {step_title(plan, step)}" }
  "Step {step} of {plan.order.size}: remove {count} members"
}

// Every step of a plan gets the same width, with room for its longest heading.
fn page_width(stage: Stage, layout: Layout) -> F64 {
  var widest = max(legend_width, text_width.ordinary(stage.plan.title, 13))
  for member in stage.plan.members {
    verb = if member.is_prop { "install" } else { "remove" }
    widest = max(widest, text_width.ordinary("Step 1000 of 1000: {verb} {member.name}", 20))
  }

  for done, action in stage.plan.order {
    if action.removed().size > 1 {
      widest = max(widest, text_width.bold(heading(stage.plan, done + 1), 20))
    }
  }

  max(widest + 2 * margin, layout.size.x).ceil()
}

// The members that are drawn. Where they share a line, the earlier one here has the first right to
// a label or to rungs. Standing members go from the most used to the least, and ties are in the
// table's order.
data Ranks { standing: List<Size>, removed_now: List<Size>, removed_earlier: List<Size> }

fn Ranks.of(stage: Stage, ratios: [F64]) -> Ranks {
  done = stage.plan.order[..stage.step]
  Ranks {
    standing: List
      .filled_by(ratios.size, at => Size(at))
      .filter(at => stage.is_standing[at])
      .sorted_by(at => -ratios[at]),
    removed_now: done.last_items(1).flat_map(action => action.removed()).sorted(),
    removed_earlier: done[..max(done.size - 1, 0)].flat_map(action => action.removed()).sorted(),
  }
}

fn peak(stage: Stage, ratios: [F64], ranks: Ranks) -> Text {
  at = ranks.standing.last_where(other => ratios[other] == ratios[ranks.standing[0]])
    else return "No member is left."
  member = stage.plan.members[at]
  if ratios[at] == 0 { return "No member carries a load." }

  force = stage.utilization(at).force
  "Highest: {member.name}, at {percent(ratios[at])} of its {force.name} capacity"
}

fn is_just_removed(stage: Stage, at: Size) -> Bool {
  stage.step > 0 and stage.plan.order[stage.step - 1].removed().has(at)
}

fn color_of(stage: Stage, ratios: [F64], at: Size) -> Text {
  if stage.is_standing[at] { return css_color(ratios[at]) }
  if is_just_removed(stage, at) { "#1c2430" } else { "#c3c9d2" }
}

// A prop has a line as a member does, and rungs across it. They're wider than any line, so they
// still show if a member runs between the same two joints. A line has only its foremost prop's.
fn props(stage: Stage, layout: Layout, ratios: [F64], ranks: Ranks) -> List<Html> {
  var foremost = Map<Size, Size>()
  for at in ranks.standing + ranks.removed_now + ranks.removed_earlier {
    if stage.plan.members[at].is_prop { _ = foremost.get_or_insert(layout.line_of[at], at) }
  }

  foremost.values().sorted().map(at => {
    member = stage.plan.members[at]
    (from, to) = (layout.joints[member.from], layout.joints[member.to])
    rungs(from, to, color_of(stage, ratios, at), "{member.name}: prop")
  })
}

fn rungs(from: Vector, to: Vector, color: Str, tooltip: Str) -> Html {
  """
    <path class="prop" d="M{px(from.x)} {px(from.y)}L{px(to.x)} {px(to.y)}" stroke="{color}" stroke-width="23" stroke-dasharray="3 10"><title>{tooltip}</title></path>

    """
}

// The most used members are drawn last, so that others can't hide them.
fn members(stage: Stage, layout: Layout, ratios: [F64], ranks: Ranks) -> Html {
  removed = stage.plan.order[..stage.step].flat_map(action => {
    action.removed().map(at => line(stage, layout, at, color_of(stage, ratios, at), "removed"))
  })

  standing = ranks.standing.reversed().map(at => {
    line(stage, layout, at, css_color(ratios[at]), percent(ratios[at]))
  })

  """
    <g stroke-width="2" stroke-dasharray="7 6">
    {removed}</g>
    <g stroke-width="9" stroke-linecap="round">
    {standing}</g>

    """
}

fn line(stage: Stage, layout: Layout, at: Int, color: Str, state: Str) -> Html {
  member = stage.plan.members[at]
  (from, to) = (layout.joints[member.from], layout.joints[member.to])
  """
    <line x1="{px(from.x)}" y1="{px(from.y)}" x2="{px(to.x)}" y2="{px(to.y)}" stroke="{color}"><title>{member.name}: {state}</title></line>

    """
}

fn supports(plan: Plan, layout: Layout) -> List<Html> {
  plan.supports.map(at => support_mark(layout.joints[at], "{plan.joints[at].name}: support"))
}

// A triangle that stands on the ground.
fn support_mark(tip: Vector, tooltip: Str) -> Html {
  """
    <path class="support" d="M{px(tip.x)} {px(tip.y)}l11 20h-22zm-16 20h32" fill="#5b6675" stroke="#1c2430" stroke-width="2" stroke-linejoin="round"><title>{tooltip}</title></path>

    """
}

// A joint fades once no standing member reaches it.
fn joints(stage: Stage, layout: Layout) -> List<Html> {
  is_used = reached_joints(stage.plan, stage.is_standing)
  var drawn = List<Html>()
  for at, point in layout.joints {
    color = if is_used[at] { "#1c2430" } else { "#c3c9d2" }
    drawn.push(joint(point, color, stage.plan.joints[at].name, layout.joint_names[at]))
  }

  drawn
}

// A name that has no place is the joint's tooltip instead.
fn joint(point: Vector, color: Str, name: Str, name_place: Vector?) -> Html {
  place = name_place else return """
    <circle cx="{px(point.x)}" cy="{px(point.y)}" r="6" fill="#fff" stroke="{color}" stroke-width="2"><title>{name}</title></circle>

    """

  """
    <circle cx="{px(point.x)}" cy="{px(point.y)}" r="6" fill="#fff" stroke="{color}" stroke-width="2"/>
    <text x="{px(place.x)}" y="{px(place.y + 4)}" text-anchor="middle" fill="#5b6675" stroke="#fff" stroke-width="3" paint-order="stroke">{name}</text>

    """
}

fn labels(stage: Stage, layout: Layout, ratios: [F64], ranks: Ranks) -> List<Html> {
  places = layout.labels(stage.plan, ranks.standing + ranks.removed_now)
  var drawn = List<Html>()
  for at, member in stage.plan.members {
    place = places[at] else continue
    if stage.is_standing[at] {
      drawn.push(label(place, member.name, percent(ratios[at]), css_color(ratios[at])))
    } else {
      drawn.push(label(place, member.name, "removed", "#1c2430"))
    }
  }

  drawn
}

fn label(place: Rect, name: Str, state: Str, color: Str) -> Html {
  corner = -place.size / 2
  """
    <g transform="translate({px(place.center.x)} {px(place.center.y)})" text-anchor="middle"><rect x="{px(corner.x)}" y="{px(corner.y)}" width="{px(place.size.x)}" height="{px(place.size.y)}" rx="5" fill="#fff" stroke="{color}" stroke-width="1.5"/><text y="-3">{name}</text><text y="11" font-weight="bold">{state}</text></g>

    """
}

// These go above all else, so that no joint can hide a short member, and the most used goes last.
fn bow_ties(stage: Stage, layout: Layout, ratios: [F64], ranks: Ranks) -> List<Html> {
  (ranks.standing + ranks.removed_now).reversed().filter_map(at => {
    tie = try layout.bow_ties[layout.line_of[at]]
    name = stage.plan.members[at].name
    if stage.is_standing[at] {
      bow_tie(tie.corners(false), css_color(ratios[at]), "{name}: {percent(ratios[at])}")
    } else {
      bow_tie(tie.corners(true), "#1c2430", "{name}: removed")
    }
  })
}

fn bow_tie(corners: [Vector], color: Str, tooltip: Str) -> Html {
  points = corners.map(corner => "{px(corner.x)},{px(corner.y)}").join(" ")
  """
    <polygon points="{points}" fill="{color}" stroke="#fff" stroke-width="2" paint-order="stroke"><title>{tooltip}</title></polygon>

    """
}

fn legend() -> Html {
  // SVG blends in sRGB and the ramp in linear light, so the bar needs many stops to match it.
  var stops = List<Html>(), ticks = List<Html>()
  for used in 0..=100 by 2 {
    stops.push("<stop offset=\"{used}%\" stop-color=\"{css_color(F64(used) / 100)}\"/>")
  }

  for used in 0..=100 by 25 {
    ticks.push("<text x=\"{10 + used * 3}\" y=\"54\" text-anchor=\"middle\">{used}%</text>")
  }

  """
    <linearGradient id="ramp">{stops}</linearGradient>
    <text x="10" y="20">Utilization of capacity</text>
    <rect x="10" y="27" width="300" height="12" rx="2" fill="url(#ramp)"/>
    {ticks}
    <path d="M360 33h33" stroke="#1c2430" stroke-width="2" stroke-dasharray="7 6"/>
    <text x="400" y="37">removed now</text>
    <path d="M490 33h33" stroke="#c3c9d2" stroke-width="2" stroke-dasharray="7 6"/>
    <text x="530" y="37">removed earlier</text>

    """
}

// The key's second row, which only a plan with supports has.
fn ground_key(plan: Plan) -> Html {
  if not plan.has_supports() { return "" }

  prop: Html = if plan.members.any(member => member.is_prop) { prop_key() } else { "" }
  """
    {support_mark(vec2(26.0, 72.0), "support")}<text x="50" y="87">support, on the ground</text>
    {prop}
    """
}

fn prop_key() -> Html {
  """
    {rungs(vec2(210.0, 83.0), vec2(252.0, 83.0), "#5b6675", "prop")}<path d="M206 83h50" stroke="#5b6675" stroke-width="9" stroke-linecap="round"/>
    <text x="270" y="87">temporary prop, colored as a member is</text>

    """
}

// The key's last row, which only a plan with a short member has.
fn bow_tie_key(top: F64) -> Html {
  tie = BowTie { center: vec2(26.0, top + 8), along: vec2(0.0, 1.0) }
  """
    {bow_tie(tie.corners(false), "#5b6675", "short member")}<text x="50" y="{px(top + 12)}">a short member, in its color, or in black if it's removed now</text>

    """
}
