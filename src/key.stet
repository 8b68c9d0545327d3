// The key at the foot of a picture, which explains only what the plan has.
import markup
import vectors { vec2 }
import ./layout { Layout }
import ./lines { BowTie }
import ./plan { Plan }
import ./ramp { css_color }
import ./shapes { px, removed_earlier_color, removed_now_color, soft_ink }

pub const key_width: F64 = 620
const color_row_height: F64 = 76
const row_height: F64 = 36

// Every key begins with the colors. These are the rows below them.
pub type Key { rows: List<Row> }

type Row = supports | supports_and_props | bow_ties

pub fn Key.new(plan: Plan, layout: Layout) -> Key {
  var rows = List<Row>()
  if plan.has_supports() {
    has_props = plan.members.any(member => member.is_prop)
    rows.push(if has_props { :supports_and_props } else { :supports })
  }

  if layout.bow_ties.any(bow_tie => bow_tie is not none) { rows.push(:bow_ties) }
  Key { rows }
}

fn top_of(row: Size) -> F64 { color_row_height + F64(row) * row_height }

pub fn Key.height(self) -> F64 { top_of(@rows.size) }

pub fn Key.svg(self) -> List<Html> {
  var drawn: List<Html> = [color_row()]
  for at, row in @rows {
    top = top_of(at)
    match row {
      :supports => drawn.push(support_entry(top))
      :supports_and_props => drawn.extend([support_entry(top), prop_entry(top)])
      :bow_ties => drawn.push(bow_tie_entry(top))
    }
  }

  drawn
}

fn color_row() -> Html {
  // SVG blends in sRGB and the ramp in linear light, so the bar needs many stops to match it.
  var stops = List<Html>(), ticks = List<Html>()
  for used in 0..=100 by 2 {
    stops.push("<stop offset=\"{used}%\" stop-color=\"{css_color(F64(used) / 100)}\"/>")
  }

  for used in 0..=100 by 25 {
    ticks.push("<text x=\"{10 + used * 3}\" y=\"54\" text-anchor=\"middle\">{used}%</text>")
  }

  """
    <linearGradient id="ramp">{stops}</linearGradient>
    <text x="10" y="20">Utilization of capacity</text>
    <rect x="10" y="27" width="300" height="12" rx="2" fill="url(#ramp)"/>
    {ticks}
    <path d="M360 33h33" stroke="{removed_now_color}" stroke-width="2" stroke-dasharray="7 6"/>
    <text x="400" y="37">removed now</text>
    <path d="M490 33h33" stroke="{removed_earlier_color}" stroke-width="2" stroke-dasharray="7 6"/>
    <text x="530" y="37">removed earlier</text>

    """
}

fn support_entry(top: F64) -> Html {
  """
    {shapes.support(vec2(26.0, top - 4), "support")}<text x="50" y="{px(top + 11)}">support, on the ground</text>

    """
}

fn prop_entry(top: F64) -> Html {
  middle = top + 7
  """
    {shapes.rungs(vec2(210.0, middle), vec2(252.0, middle), soft_ink, "prop")}<path d="M206 {px(middle)}h50" stroke="{soft_ink}" stroke-width="9" stroke-linecap="round"/>
    <text x="270" y="{px(top + 11)}">temporary prop, colored as a member is</text>

    """
}

fn bow_tie_entry(top: F64) -> Html {
  sample = BowTie { center: vec2(26.0, top + 8), along: vec2(0.0, 1.0) }
  """
    {shapes.bow_tie(sample.corners(false), soft_ink, "short member")}<text x="50" y="{px(top + 12)}">a short member, in its color, or in black if it's removed now</text>

    """
}
