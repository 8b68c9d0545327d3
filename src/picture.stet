// Draws one step as an SVG picture.
import markup
import ./geometry { Vector }
import ./key { Key, key_width }
import ./layout { Layout }
import ./plan { Plan }
import ./ramp { css_color }
import ./report { percent, step_title }
import ./shapes { faint_ink, ink, paper, px, removed_earlier_color, removed_now_color, soft_ink }
import ./stage { Stage }
import ./text_width

const header_height: F64 = 92
const margin: F64 = 24
const most_names_in_heading = 3

pub fn svg(stage: Stage, layout: Layout) -> Text {
  scene = Scene(stage, layout)
  key = Key(stage.plan, layout)
  width = page_width(stage.plan, layout)
  height = header_height + layout.size.y + key.height()
  step = heading(stage.plan, stage.step)
  page: Html = """
    <svg xmlns="http://www.w3.org/2000/svg" width="{px(width)}" height="{px(height)}" viewBox="0 0 {px(width)} {px(height)}" font-family="sans-serif" font-size="11" fill="{ink}">
    <title>{stage.plan.title}. {step}</title>
    <rect width="100%" height="100%" fill="{paper}"/>
    <g transform="translate({px(margin)} 0)">
    <text y="28" font-size="13" fill="{soft_ink}">{stage.plan.title}</text>
    <text y="54" font-size="20" font-weight="bold">{step}</text>
    <text y="76" font-size="13">{scene.peak()}</text>
    </g>
    <g transform="translate({px((width - layout.size.x) / 2)} {px(header_height)})">
    {scene.rungs()}{scene.members()}{scene.supports()}{scene.joints()}{scene.labels()}{scene.bow_ties()}</g>
    <g transform="translate({px((width - key_width) / 2)} {px(height - key.height())})">
    {key.svg()}</g>
    </svg>

    """

  page.xml()
}

fn heading(plan: Plan, step: Size) -> Text {
  "Step {step_title(plan, step, most_names: most_names_in_heading)}"
}

// Every step of a plan gets the same width, with room for its longest heading.
fn page_width(plan: Plan, layout: Layout) -> F64 {
  var widest = max(key_width, text_width.ordinary(plan.title, 13))
  for member in plan.members {
    verb = if member.is_prop { "install" } else { "remove" }
    widest = max(widest, text_width.ordinary("Step 1000 of 1000: {verb} {member.name}", 20))
  }

  for done, action in plan.order {
    if action.removed().size > 1 {
      widest = max(widest, text_width.bold(heading(plan, done + 1), 20))
    }
  }

  max(widest + 2 * margin, layout.size.x).ceil()
}

// The members that are drawn. Where they share a line, the earlier one here has the first right to
// a label or to rungs. Standing members go from the most used to the least, and ties are in the
// table's order.
data Ranks { standing: List<Size>, removed_now: Set<Size>, removed_earlier: List<Size> }

fn Ranks.of(stage: Stage, ratios: [F64]) -> Ranks {
  done = stage.plan.order[..stage.step]
  Ranks {
    standing: List
      .filled_by(ratios.size, at => Size(at))
      .filter(at => stage.statuses[at] is :standing)
      .sorted_by(at => -ratios[at]),
    removed_now: Set.of(done.last_items(1).flat_map(action => action.removed()).sorted()),
    removed_earlier: done[..max(done.size - 1, 0)].flat_map(action => action.removed()).sorted(),
  }
}

// The members that stood before this step or stand after it, which get labels and bow ties.
fn Ranks.current(self) -> List<Size> { @standing + @removed_now.keys() }

// All that the frame is drawn from. `ratios` has each member's utilization.
type Scene { stage: read Stage, layout: read Layout, ratios: List<F64>, ranks: Ranks }

fn Scene.new(stage: Stage, layout: Layout) -> Scene {
  ratios = List.filled_by(stage.loads.size, at => stage.utilization(at).ratio)
  Scene { stage, layout, ranks: Ranks.of(stage, ratios), ratios }
}

// A member's color and wording, which its line, rungs, label and bow tie all share.
data Look { name: Str, color: Text, state: Text }

fn Look.tooltip(self) -> Text { "{@name}: {@state}" }

fn Scene.look(self, at: Size) -> Look {
  name = @stage.plan.members[at].name[..]
  if @stage.statuses[at] is :standing {
    return Look { name, color: css_color(@ratios[at]), state: percent(@ratios[at]) }
  }

  color = if @ranks.removed_now.has(at) { removed_now_color } else { removed_earlier_color }
  Look { name, color, state: "removed" }
}

fn Scene.ends(self, at: Size) -> (Vector, Vector) {
  member = @stage.plan.members[at]
  (@layout.joints[member.from], @layout.joints[member.to])
}

// Of members that tie for the highest, this names the last in the table, though every other tie
// goes to the first. Either would be true, but to change it would change the pictures of old plans.
fn Scene.peak(self) -> Text {
  at = @ranks.standing.last_where(other => @ratios[other] == @ratios[@ranks.standing[0]])
    else return "No member is left."
  if @ratios[at] == 0 { return "No member carries a load." }

  look = @look(at)
  "Highest: {look.name}, at {look.state} of its {@stage.utilization(at).force.name} capacity"
}

// A prop has a line as a member does, and rungs across it. They're wider than any line, so they
// still show if a member runs between the same two joints. A line has only its foremost prop's.
fn Scene.rungs(self) -> List<Html> {
  var foremost = Map<Size, Size>()
  for at in @ranks.current() + @ranks.removed_earlier {
    if @stage.plan.members[at].is_prop { _ = foremost.get_or_insert(@layout.line_of[at], at) }
  }

  foremost.values().sorted().map(at => {
    (from, to) = @ends(at)
    look = @look(at)
    shapes.rungs(from, to, look.color, "{look.name}: prop")
  })
}

// The most used members are drawn last, so that others can't hide them.
fn Scene.members(self) -> Html {
  done = @stage.plan.order[..@stage.step]
  removed = done.flat_map(action => action.removed()).map(at => @line(at))
  standing = @ranks.standing.reversed().map(at => @line(at))
  """
    <g stroke-width="2" stroke-dasharray="7 6">
    {removed}</g>
    <g stroke-width="9" stroke-linecap="round">
    {standing}</g>

    """
}

fn Scene.line(self, at: Size) -> Html {
  (from, to) = @ends(at)
  look = @look(at)
  shapes.line(from, to, look.color, look.tooltip())
}

fn Scene.supports(self) -> List<Html> {
  plan = @stage.plan
  plan.supports.map(at => shapes.support(@layout.joints[at], "{plan.joints[at].name}: support"))
}

// A joint fades once no standing member reaches it.
fn Scene.joints(self) -> List<Html> {
  is_reached = @stage.plan.reached_joints(@stage.standing())
  var drawn = List<Html>()
  for at, joint in @stage.plan.joints {
    color = if is_reached[at] { ink } else { faint_ink }
    drawn.push(shapes.joint(@layout.joints[at], color, joint.name, @layout.joint_names[at]))
  }

  drawn
}

fn Scene.labels(self) -> List<Html> {
  var drawn = List<Html>()
  for at, label in @layout.labels(@stage.plan, @ranks.current()) {
    place = label else continue
    look = @look(at)
    drawn.push(shapes.label(place, look.name, look.state, look.color))
  }

  drawn
}

// These go above all else, so that no joint can hide a short member, and the most used goes last.
fn Scene.bow_ties(self) -> List<Html> {
  @ranks.current().reversed().filter_map(at => {
    bow_tie = try @layout.bow_ties[@layout.line_of[at]]
    look = @look(at)
    shapes.bow_tie(bow_tie.corners(@ranks.removed_now.has(at)), look.color, look.tooltip())
  })
}
