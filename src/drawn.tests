// Compares a saved picture with the model.
import vectors { vec2 }
import ./model { Bar, Frame, Step, expect_percent, expect_worst_force, largest }

type Vector = vectors.Vec2<F64>

// The text that lies between the first `start` and the next `end`.
pub fn between(text: Str, start: Str, end: Str) -> Text {
  (_, some(rest)) = text.cut_text(start) else panic("there's no {start} in {text}")
  rest.cut_text(end).0
}

pub fn attribute(element: Str, name: Str) -> Text { between(element, " {name}=\"", "\"") }

pub fn number(text: Str) -> F64 { text.to_float() else panic("{text} isn't a number") }

pub fn point(element: Str, x: Str, y: Str) -> Vector {
  vec2(number(attribute(element, x)), number(attribute(element, y)))
}

const ramp = [
  0x2446b8, 0x1479d6, 0x12a5cf, 0x45bf9b, 0xe9c400, 0xf2a000, 0xf07400, 0xde4014, 0xb3001b,
]

fn to_light(level: Int) -> F64 {
  part = F64(level) / 255
  if part <= 0.04045 { part / 12.92 } else { ((part + 0.055) / 1.055).pow(2.4) }
}

fn to_level(light: F64) -> F64 {
  255 * if light <= 0.0031308 { light * 12.92 } else { 1.055 * light.pow(1 / 2.4) - 0.055 }
}

// Expects the ramp's color for this ratio, which is blended in linear light and then rounded.
pub fn expect_color(color: Str, ratio: F64) {
  expect color.size == 7 and color.starts_with("#")
  actual = Int(color[1..].parse_digits(16) else panic("{color} isn't a color"))
  below = (ratio * 8).floor().to_int_clamped(0, 7)
  along = ratio * 8 - F64(below)
  for shift in [16, 8, 0] {
    low = to_light((ramp[below] >> shift) & 255)
    high = to_light((ramp[below + 1] >> shift) & 255)
    expect (F64((actual >> shift) & 255) - to_level(low + (high - low) * along)).abs() <= 0.51
  }
}

// The utilization of a member, or none if it has been removed.
fn ratio_of(bars: [Bar], step: Step, at: Int) -> F64? {
  largest(bars[at].ratios(try step.loads.get(at)))
}

// The listed members that share a line with this one, from the one with the first right to its
// marks: standing ones by their use, then those removed now, and then those removed earlier.
fn sharers_of(bars: [Bar], step: Step, at: Int) -> List<Int> {
  step.listed(bars)
    .filter(other => bars[other].ends().sorted() == bars[at].ends().sorted())
    .sorted_by(other => (-(ratio_of(bars, step, other) else -1.0), not step.removed().has(other)))
}

fn expect_state(state: Str, color: Str, bars: [Bar], step: Step, at: Int) {
  if ratio_of(bars, step, at) is some(ratio) {
    expect_percent(state, ratio)
    expect_color(color, ratio)
  } else {
    expect state == "removed"
    expect color == if step.removed().has(at) { "#1c2430" } else { "#c3c9d2" }
  }
}

fn member_named(name: Str) -> Int {
  name.trim_prefix("m").to_int() else panic("no member is {name}")
}

// Each joint's center, found by the name that is drawn after it.
fn joints_of(lines: [Str]) -> Map<Text, Vector> {
  var joints = Map<Text, Vector>()
  for at, line in lines {
    if line.starts_with("<circle ") {
      joints[between(lines[at + 1], ">", "<")] = point(line, "cx", "cy")
    }
  }

  joints
}

fn ends_of(bar: Bar, joints: Map<Text, Vector>) -> (Vector, Vector) {
  (joints["j{bar.ends()[0]}"], joints["j{bar.ends()[1]}"])
}

// Each listed member is drawn once, between its own joints, and above the ones that are less used.
fn expect_members(lines: [Str], bars: [Bar], step: Step) {
  joints = joints_of(lines)
  var drawn = List<Int>(), highest = -1.0
  for line in lines.filter(line => line.starts_with("<line ")) {
    at = member_named(between(line, "<title>", ":"))
    drawn.push(at)
    expect (point(line, "x1", "y1"), point(line, "x2", "y2")) == ends_of(bars[at], joints)
    expect_state(between(line, ": ", "<"), attribute(line, "stroke"), bars, step, at)
    ratio = ratio_of(bars, step, at) else -1.0
    expect ratio >= highest - 1e-12
    highest = ratio
  }

  expect drawn.sorted() == step.listed(bars)

  // A line's color and tooltip come from the last member that is drawn on it.
  for at in step.standing() {
    sharers = sharers_of(bars, step, at)
    expect drawn.last_where(other => sharers.has(other)) == sharers[0]
  }
}

// The marks of one class on the frame itself, without the one in the key.
fn marks_of(lines: [Str], class: Str) -> List<Str> {
  lines.filter(line => line.starts_with("<path class=\"{class}\"") and line.contains(": {class}<"))
}

// Each support is marked at its joint, and a line with props has the rungs of just the foremost.
fn expect_marks(lines: [Str], frame: Frame, step: Step) {
  joints = joints_of(lines)
  tips = frame.supports.map(joint => joints["j{joint}"])
  expect marks_of(lines, "support").map(mark => between(mark, `d="M`, "l"))
    == tips.map(tip => "{tip.x} {tip.y}")

  props = step.listed(frame.bars).filter(at => {
    sharers_of(frame.bars, step, at).first_where(other => frame.bars[other].prop is not none) == at
  })

  marks = marks_of(lines, "prop")
  expect marks.map(mark => member_named(between(mark, "<title>", ":"))) == props
  for index, at in props {
    (from, to) = ends_of(frame.bars[at], joints)
    expect attribute(marks[index], "d") == "M{from.x} {from.y}L{to.x} {to.y}"
    own = lines.first_where(line => line.starts_with("<line ") and line.contains(">m{at}:"))
    expect own is some(line) and attribute(marks[index], "stroke") == attribute(line, "stroke")
  }
}

// Only the used joints are drawn, and one is faint once no standing member reaches it.
fn expect_joints(lines: [Str], bars: [Bar], step: Step) {
  circles = lines.filter(line => line.starts_with("<circle "))
  used = [0, 1, 2, 3, 4].filter(joint => bars.any(bar => bar.ends().has(joint)))
  expect circles.size == used.size
  expect joints_of(lines).keys() == used.map(joint => "j{joint}")
  for index, circle in circles {
    is_reached = step.loads.any((at, _) => bars[at].ends().has(used[index]))
    expect attribute(circle, "stroke") == if is_reached { "#1c2430" } else { "#c3c9d2" }
  }
}

// Each label lies on the member that it names. Returns the members that have one.
fn expect_labels(lines: [Str], bars: [Bar], step: Step) -> List<Int> {
  joints = joints_of(lines)
  var labeled = List<Int>()
  for line in lines.filter(line => line.starts_with("<g ") and line.contains("<rect ")) {
    at = member_named(between(line, `y="-3">`, "<"))
    labeled.push(at)
    expect_state(between(line, `"bold">`, "<"), attribute(line, "stroke"), bars, step, at)

    (x, some(y)) = between(line, "translate(", ")").cut(' ') else panic("a label has a place")
    center = vec2(number(x), number(y))
    (from, to) = ends_of(bars[at], joints)
    detour = (center - from).length() + (to - center).length() - (to - from).length()
    expect detour < 0.01
  }

  labeled
}

fn expect_peak(picture: Str, bars: [Bar], step: Step) {
  var highest = 0.0
  for at, load in step.loads { highest = max(highest, largest(bars[at].ratios(load))) }
  if highest == 0 {
    expect picture.contains(
      if step.loads.is_empty() { ">No member is left.<" } else { ">No member carries a load.<" }
    )

    return
  }

  peak = between(picture, ">Highest", "<")
  at = member_named(between(peak, ": ", ","))
  expect ratio_of(bars, step, at) is some(ratio) and ratio >= highest - 1e-12
  expect_percent(between(peak, ", at ", " "), highest)
  expect_worst_force(between(peak, " of its ", " capacity"), bars[at].ratios(step.loads[at]))
}

// `room` says how many labels the layout has room for, on each member's line.
pub fn expect_picture(picture: Str, frame: Frame, step: Step, room: [Size]) {
  bars = frame.bars
  lines = picture.lines()
  counted = "{step.title.cut(':').0}: remove {step.removals.size} members"
  expect picture.contains(">Step {if step.removals.size > 3 { counted } else { step.title }}<")
  expect_peak(picture, bars, step)
  expect_members(lines, bars, step)
  expect_marks(lines, frame, step)
  expect_joints(lines, bars, step)
  expect expect_labels(lines, bars, step) == step.listed(bars).filter(at => {
    (step.loads.has(at) or step.removed().has(at))
      and sharers_of(bars, step, at).first_items(room[at]).has(at)
  })
}
