// Works out what can be seen in a saved picture, by painting its shapes in order.
import vectors { vec2 }
import ./drawn { attribute, between, number, point }

type Vector = vectors.Vec2<F64>

type Outline = stroke(Vector, Vector, radius: F64) | polygon(List<Vector>)

data Shape { outline: Outline, color: Text = "", tooltip: Text = "" }

fn Outline.covers(self, spot: Vector) -> Bool {
  match self {
    :stroke(from, to, radius) => {
      run = to - from
      along = if from == to { 0.0 } else { ((spot - from).dot(run) / run.dot(run)).clamp(0, 1) }
      (spot - from.mix(to, along)).length() <= radius
    }
    :polygon(corners) => {
      var is_inside = false
      for at, a in corners {
        b = corners[(at + 1) % corners.size]
        if (a.y > spot.y) != (b.y > spot.y) and spot.x < a.mix(b, (spot.y - a.y) / (b.y - a.y)).x {
          is_inside = not is_inside
        }
      }

      is_inside
    }
  }
}

// The corners of a rectangle around the outline.
fn Outline.bounds(self) -> (Vector, Vector) {
  match self {
    :stroke(from, to, radius) =>
      (from.min(to) - vec2(radius, radius), from.max(to) + vec2(radius, radius))
    :polygon(corners) => {
      var low = corners[0], high = corners[0]
      for corner in corners {
        low = low.min(corner)
        high = high.max(corner)
      }

      (low, high)
    }
  }
}

fn Outline.is_near(self, other: Outline) -> Bool {
  (own, others) = (@bounds(), other.bounds())
  gap = own.0.max(others.0) - own.1.min(others.1)
  gap.x <= 0 and gap.y <= 0
}

fn rectangle(center: Vector, size: Vector) -> Outline {
  signs = [vec2(-1.0, -1.0), vec2(1.0, -1.0), vec2(1.0, 1.0), vec2(-1.0, 1.0)]
  :polygon(signs.map(sign => center + sign * size / 2))
}

fn pair(text: Str, separator: Str) -> Vector {
  (x, some(y)) = text.cut_text(separator) else panic("{text} isn't a point")
  vec2(number(x), number(y))
}

// The width of a joint's name in DejaVu Sans, which is among the widest sans-serif fonts.
fn name_width(name: Str) -> F64 {
  11 * name.char_list().sum(c => match c {
    'W' | 'm' => 0.99
    'A'..='Z' => 0.77
    else => 0.636
  })
}

// A dashed line counts as solid, and a support or a name as the rectangle around it.
fn shape_of(line: Str) -> Shape? {
  if line.starts_with("<line ") {
    tooltip = between(line, "<title>", "<")
    radius = if tooltip.ends_with("removed") { 1.0 } else { 4.5 }
    outline = Outline.stroke(point(line, "x1", "y1"), point(line, "x2", "y2"), radius)
    Shape { outline, color: attribute(line, "stroke"), tooltip }
  } else if line.starts_with("<polygon ") {
    outline = Outline.polygon(attribute(line, "points").split(' ').map(text => pair(text, ",")))
    Shape { outline, color: attribute(line, "fill"), tooltip: between(line, "<title>", "<") }
  } else if line.starts_with("<circle ") {
    center = point(line, "cx", "cy")
    Shape { outline: :stroke(center, center, 7) }
  } else if line.starts_with("<path class=\"support\"") {
    tip = pair(between(line, `d="M`, "l"), " ")
    Shape { outline: rectangle(tip + vec2(0.0, 10.0), vec2(34.0, 22.0)) }
  } else if line.starts_with("<text ") {
    size = vec2(name_width(between(line, ">", "<")), 13.0)
    Shape { outline: rectangle(point(line, "x", "y") - vec2(0.0, 4.0), size) }
  } else if line.starts_with("<g ") and line.contains("<rect ") {
    center = pair(between(line, "translate(", ")"), " ")
    Shape { outline: rectangle(center, point(line, "width", "height")) }
  } else {
    none
  }
}

// The lines that draw the frame, which lie between the heading and the key.
fn frame_lines(picture: Str) -> List<Str> {
  after_heading = picture.cut_text("</g>\n").1 else panic("a picture has a heading")
  after_heading.cut_text("<linearGradient").0.lines()
}

// How many pixels have this color, and bring up this tooltip.
pub fn pixels_of(picture: Str, tooltip: Str, color: Str) -> Int {
  shapes = frame_lines(picture).filter_map(line => shape_of(line))
  var count = 0
  for at, shape in shapes {
    if shape.tooltip != tooltip or shape.color != color { continue }

    above = shapes[at + 1..].filter(other => other.outline.is_near(shape.outline))
    (low, high) = shape.outline.bounds()
    for column in 0..(high.x - low.x).to_int_clamped(0, 999) {
      for row in 0..(high.y - low.y).to_int_clamped(0, 999) {
        spot = low + vec2(F64(column), F64(row)) + 0.5
        if shape.outline.covers(spot) and not above.any(other => other.outline.covers(spot)) {
          count += 1
        }
      }
    }
  }

  count
}

// How far a spot is from the nearest part of a rectangle.
fn distance(spot: Vector, bounds: (Vector, Vector)) -> F64 {
  (spot - spot.max(bounds.0).min(bounds.1)).length()
}

// Expects each name to be nearer its own joint than any other, whether that's measured from its
// middle, its baseline or its edge, and to touch no other name, label or short member's mark.
// Returns the names that are left out, which have to be their joints' tooltips.
pub fn names_left_out(picture: Str) -> List<Text> {
  lines = frame_lines(picture)
  joints = lines.filter(line => line.starts_with("<circle ")).map(line => point(line, "cx", "cy"))
  var own = -1, left_out = List<Text>()
  var taken = lines
    .filter(line => line.starts_with("<g ") or line.starts_with("<polygon "))
    .filter_map(line => shape_of(line).map(shape => shape.outline))
  for at, line in lines {
    if not line.starts_with("<circle ") { continue }

    own += 1
    text = lines[at + 1]
    if not text.starts_with("<text ") {
      left_out.push(between(line, "<title>", "<"))
      continue
    }

    name = (shape_of(text) else panic("a name is a shape")).outline
    baseline = point(text, "x", "y")
    middle = baseline - vec2(0.0, 4.0)
    for part in [(middle, middle), (baseline, baseline), name.bounds()] {
      for other, joint in joints {
        expect other == own or distance(joints[own], part) < distance(joint, part)
      }
    }

    expect not taken.any(other => other.is_near(name))
    taken.push(name)
  }

  left_out
}
