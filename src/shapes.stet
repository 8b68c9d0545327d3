// The SVG elements that a picture and its key are made of, and the colors that aren't on the ramp.
import markup
import ./geometry { Vector }
import ./space { Rect }

pub const paper = "#fff"
pub const ink = "#1c2430"
pub const soft_ink = "#5b6675"
pub const faint_ink = "#c3c9d2"

// The key gives these two a meaning, which plain ink doesn't have.
pub const removed_now_color = ink
pub const removed_earlier_color = faint_ink

pub fn px(length: F64) -> F64 { length.round_to(1) }

pub fn line(from: Vector, to: Vector, color: Str, tooltip: Str) -> Html {
  """
    <line x1="{px(from.x)}" y1="{px(from.y)}" x2="{px(to.x)}" y2="{px(to.y)}" stroke="{color}"><title>{tooltip}</title></line>

    """
}

pub fn rungs(from: Vector, to: Vector, color: Str, tooltip: Str) -> Html {
  """
    <path class="prop" d="M{px(from.x)} {px(from.y)}L{px(to.x)} {px(to.y)}" stroke="{color}" stroke-width="23" stroke-dasharray="3 10"><title>{tooltip}</title></path>

    """
}

// A triangle that stands on the ground.
pub fn support(tip: Vector, tooltip: Str) -> Html {
  """
    <path class="support" d="M{px(tip.x)} {px(tip.y)}l11 20h-22zm-16 20h32" fill="{soft_ink}" stroke="{ink}" stroke-width="2" stroke-linejoin="round"><title>{tooltip}</title></path>

    """
}

// A name that has no place is the joint's tooltip instead.
pub fn joint(point: Vector, color: Str, name: Str, name_place: Vector?) -> Html {
  place = name_place else return """
    <circle cx="{px(point.x)}" cy="{px(point.y)}" r="6" fill="{paper}" stroke="{color}" stroke-width="2"><title>{name}</title></circle>

    """

  """
    <circle cx="{px(point.x)}" cy="{px(point.y)}" r="6" fill="{paper}" stroke="{color}" stroke-width="2"/>
    <text x="{px(place.x)}" y="{px(place.y + 4)}" text-anchor="middle" fill="{soft_ink}" stroke="{paper}" stroke-width="3" paint-order="stroke">{name}</text>

    """
}

pub fn label(place: Rect, name: Str, state: Str, color: Str) -> Html {
  corner = -place.size / 2
  """
    <g transform="translate({px(place.center.x)} {px(place.center.y)})" text-anchor="middle"><rect x="{px(corner.x)}" y="{px(corner.y)}" width="{px(place.size.x)}" height="{px(place.size.y)}" rx="5" fill="{paper}" stroke="{color}" stroke-width="1.5"/><text y="-3">{name}</text><text y="11" font-weight="bold">{state}</text></g>

    """
}

pub fn bow_tie(corners: [Vector], color: Str, tooltip: Str) -> Html {
  points = corners.map(corner => "{px(corner.x)},{px(corner.y)}").join(" ")
  """
    <polygon points="{points}" fill="{color}" stroke="{paper}" stroke-width="2" paint-order="stroke"><title>{tooltip}</title></polygon>

    """
}
