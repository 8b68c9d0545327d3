import ./drawn { attribute, between, expect_color }
import ./plan { parse }
import ./samples {
  JointRow, MemberRow, bar_json, corbel_json, frame_json, in_one_step, loaded_portal_json,
  propped_annex, two_bays_json, with_props, with_supports,
}
import ./seen { names_left_out, pixels_of }

fn last_picture(source: Str) -> Text {
  var stage = Stage.intact(parse(source))
  while not stage.is_last() { _ = stage.advance() }
  svg(stage, Layout(stage.plan))
}

// Each member's color and tooltip, in the order that they're drawn.
fn strokes(picture: Str) -> List<Text> {
  picture.lines().filter(line => line.starts_with("<line ")).map(line => {
    (_, some(rest)) = line.cut_text("stroke=\"") else panic("a line has a color")
    rest.replace("\"><title>", " ").replace("</title></line>", "")
  })
}

test "each member has the color of its utilization, and the most used is on top" {
  picture = last_picture(two_bays_json(["east"]))
  expect strokes(picture) == [
    "#1c2430 east: removed",
    "#e9c400 left: 50.0%",
    "#e9c400 middle: 50.0%",
    "#e9c400 west: 50.0%",
    "#b3001b right: 100.0%",
  ]

  expect picture.contains(">Step 1 of 1: remove east<")
  expect picture.contains(">Highest: right, at 100.0% of its axial capacity<")
}

test "a member that came out earlier is faint" {
  source = two_bays_json(["left", "right"]).replace(`"moment": 50`, `"moment": 60`)
  expect strokes(last_picture(source))[..2] == ["#c3c9d2 left: removed", "#1c2430 right: removed"]
}

// The two bays on their feet, with members strong enough for any order.
fn strong_bays(order: [Str]) -> Text {
  with_supports(two_bays_json(order), ["A", "B", "C"])
    .replace(`"capacity": {"axial": `, `"capacity": {"axial": 9`)
    .replace(`"moment": 50`, `"moment": 950`)
}

test "all of a list is drawn as removed now, and as removed earlier after that" {
  source = in_one_step(strong_bays(["right", "left"]))
  picture = last_picture(source)
  expect strokes(picture)[..2] == ["#1c2430 right: removed", "#1c2430 left: removed"]
  expect picture.count(">removed</text>") == 2

  later = last_picture(source.replace("]]", `], "west"]`))
  expect strokes(later)[..3]
    == ["#c3c9d2 right: removed", "#c3c9d2 left: removed", "#1c2430 west: removed"]
  expect later.count(">removed</text>") == 1
}

test "a heading names up to three members, and counts any more" {
  expect last_picture(in_one_step(strong_bays(["right", "left", "west"])))
    .contains(">Step 1 of 1: remove right, left, west<")
  expect last_picture(in_one_step(strong_bays(["right", "left", "west", "east"])))
    .contains(">Step 1 of 1: remove 4 members<")
}

fn width_of(picture: Str) -> F64 {
  (_, some(rest)) = picture.cut_text(` width="`) else panic("a picture has a width")
  rest.cut('"').0.to_float() else panic("a width is a number")
}

test "every step has room for a list's heading, even in the broadest letters" {
  // Each letter's width in DejaVu Sans Bold, which is among the widest sans-serif fonts.
  (letter, ems) = each(("W", 1.103), ("m", 1.042), ("d", 0.716), ("0", 0.696), ("梁", 1.0))
  var source = in_one_step(strong_bays(["right", "left", "west"]))
  for name in ["right", "left", "west"] { source = source.replace(name, name + letter.repeat(40)) }

  first = Stage.intact(parse(source))
  width = width_of(last_picture(source))
  expect width == width_of(svg(first, Layout(first.plan)))
  expect width >= 24 + 430 + 120 * ems * 20  // That's the margin, the other words and the letters.
}

test "a survey origin that no member uses leaves the picture as it is" {
  source = two_bays_json(["left"])
  origin = `{"name": "origin", "x": -5000, "y": -2000}`
  expect last_picture(source.replace(`"joints": [`, "\"joints\": [{origin},"))
    == last_picture(source)
}

test "a name can't add markup" {
  picture = last_picture(two_bays_json(["left"]).replace("left", "<b>&"))
  expect picture.contains("&lt;b&gt;&amp;") and not picture.contains("<b>")
}

test "a frame with no load, or with nothing left, can be drawn" {
  source = `
    {"joints": [{"name": "A", "x": 0, "y": 0}, {"name": "B", "x": 0, "y": 1}],
     "members": [{"name": "post", "from": "A", "to": "B", "stiffness": 1,
                  "capacity": {"axial": 1, "shear": 1, "moment": 1}}],
     "loads": [], "order": []}
    `
  expect last_picture(source).contains("No member carries a load.")
  expect last_picture(source.replace(`"order": []`, `"order": ["post"]`))
    .contains("No member is left.")
}

test "the legend's colors and marks are where their utilizations are" {
  picture = last_picture(two_bays_json([]))
  stops = picture.split_text("<stop offset=\"").list()[1..]
  expect stops.size == 51
  for at, stop in stops {
    color = stop.strip_prefix("{2 * at}%\" stop-color=\"") else panic("{stop} is out of place")
    expect_color(color[..7], F64(at) / 50)
  }

  expect picture.contains(`<rect x="10" y="27" width="300" `)
  for (x, used) in [(10, 0), (85, 25), (160, 50), (235, 75), (310, 100)] {
    expect picture.contains("<text x=\"{x}\" y=\"54\" text-anchor=\"middle\">{used}%<")
  }
}

// The tooltips of the marks of one class, in the frame and then in the key.
fn marks(picture: Str, class: Str) -> List<Text> {
  picture.lines().filter(line => line.starts_with("<path class=\"{class}\"")).map(line => {
    (_, some(rest)) = line.cut_text("<title>") else panic("a mark has a tooltip")
    Text(rest.cut('<').0)
  })
}

test "each support is marked, even once nothing stands on it, and the key explains the mark" {
  picture = last_picture(with_supports(two_bays_json(["east"]), ["C", "A"]))
  expect marks(picture, "support") == ["C: support", "A: support", "support"]
  expect picture.contains(">support, on the ground<")
  expect not last_picture(two_bays_json(["east"])).contains("support")
}

fn pictures_of(source: Str) -> List<Text> {
  var stage = Stage.intact(parse(source))
  layout = Layout(stage.plan)
  var pictures: List<Text> = [svg(stage, layout)]
  while not stage.is_last() {
    _ = stage.advance()
    pictures.push(svg(stage, layout))
  }

  pictures
}

// Each step's picture of the loaded portal, with a prop that reaches well outside it.
fn propped_pictures(order: Str) -> List<Text> {
  portal =
    loaded_portal_json(200, ["A", "D", "F"], order).replace(`"x": 4, "y": 0`, `"x": 9, "y": -2`)
  pictures_of(with_props(portal, [bar_json("P1", "F", "C", 3, 150)]))
}

test "a prop is drawn once it's in, with rungs and the color of its utilization" {
  [before, installed, loaded, removed] = propped_pictures(`{"install": "P1"}, "east", "P1"`) else {
    panic("there are three steps")
  }

  expect not before.contains("P1") and marks(before, "prop") == ["prop"]
  expect before.contains(">temporary prop, colored as a member is<")
  for picture in [installed, loaded, removed] {
    expect marks(picture, "prop") == ["P1: prop", "prop"]
  }

  expect installed.contains(">Step 1 of 3: install P1<")
  expect strokes(installed).has("#2446b8 P1: 0.0%")
  expect strokes(loaded).has("#e9c400 P1: 50.0%")
  expect strokes(removed).has("#1c2430 P1: removed")
}

test "a prop's coming and going changes neither the scale nor the position" {
  frames = propped_pictures(`{"install": "P1"}, "east", "P1"`).map(picture => {
    lines = picture.lines()
    fixed = lines.filter(
      line => line.starts_with("<svg ")
        or (line.starts_with("<g transform") and not line.contains("<rect"))
    )
    circles = lines.filter(line => line.starts_with("<circle ")).map(line => line.cut_text(" r=").0)
    (fixed + circles).join("\n")
  })

  expect frames[0].count("<circle ") == 5
  for frame in frames { expect frame == frames[0] }
}

test "the key doesn't explain props in a plan that has none" {
  expect not last_picture(with_supports(two_bays_json([]), ["A"])).contains("prop")
}

// The propped annex, where P1 is much stronger, and has a weak twin that comes out again.
fn twin_pictures(twin: Str) -> List<Text> {
  capacity = `"shear": 100, "moment": 100}}`
  second = "\{\"name\": \"{twin}\", \"from\": \"D0\", \"to\": \"C1\", \"stiffness\": 50"
  props = "3000, {capacity}, {second}, \"capacity\": \{\"axial\": 200, {capacity}"
  order = "\{\"install\": \"{twin}\"}, \"col-C1\", \"{twin}\", \"beam-CD2\"]"
  pictures_of(propped_annex.replace("600, {capacity}", props).replace(`"col-C1"]`, order))
}

// What the props' labels say.
fn prop_labels(picture: Str) -> List<Text> {
  picture.lines().filter(line => line.contains(`y="-3">P`)).map(line => {
    "{between(line, `y="-3">`, "<")} {between(line, `"bold">`, "<")}"
  })
}

fn rung_colors(picture: Str) -> List<Text> {
  picture.lines().filter(line => line.contains(": prop<")).map(line => attribute(line, "stroke"))
}

test "a shared line has the label and the rungs of its most used standing prop" {
  pictures = twin_pictures("P2")
  expect prop_labels(pictures[5]) == ["P1 0.0%"]
  expect prop_labels(pictures[6]) == ["P2 73.7%"]
  expect strokes(pictures[6]).has("{rung_colors(pictures[6]).join(" and ")} P2: 73.7%")
  for picture in pictures[7..] {
    [label] = prop_labels(picture) else panic("the line has room for one label")
    expect strokes(picture).has("{rung_colors(picture).join(" and ")} {label.replace(" ", ": ")}")
    expect label.starts_with("P1 ")
  }
}

test "a longer name has the same right to the label, and no other stands in if it can't fit" {
  expect prop_labels(twin_pictures("P2-the-spare")[6]) == ["P2-the-spare 73.7%"]

  pictures = twin_pictures("P2" + "-far-too-long".repeat(4))
  expect prop_labels(pictures[5]) == ["P1 0.0%"]
  expect prop_labels(pictures[6]) == []
}

test "of members that tie for the highest, the heading names the last" {
  expect last_picture(two_bays_json([]).replace(`"axial": 160`, `"axial": 200`))
    .contains(">Highest: right, at 50.0%")
}

// A square of this many pixels is as wide as a member's line.
const plain_to_see = 81

const black = "#1c2430"

test "a corbel that its joints would cover shows in its color, and in black as it comes out" {
  [before, after] = pictures_of(corbel_json()) else panic("there's one step")
  expect pixels_of(before, "corbel: 90.0%", css_color(0.9)) >= plain_to_see
  expect pixels_of(after, "corbel: removed", black) >= plain_to_see
  for picture in [before, after] {
    expect picture.contains(`<circle cx="903.2" cy="211" `)
    expect picture.contains(`<circle cx="913.2" cy="211" `)
  }
}

// A member from joint "J" to a joint of its own, in pixels and degrees, and its percent of use.
data Stub { name: Text, length: F64, angle: F64, used: Int }

// Stubs at the end of a girder, which has enough spans to keep the scale at one pixel to a unit.
fn stubs_json(stubs: [Stub], order: [Str]) -> Text {
  var joints: List<JointRow> = [("J", 0, 0)], members = List<MemberRow>()
  for span in 0..stubs.size + 3 {
    joints.push(("G{span}", -200 * F64(span + 1), 0))
    members.push(("span{span}", joints[span].0, "G{span}", 0, 1000))
  }

  for at, stub in stubs {
    turn = stub.angle.to_radians()
    joints.push(("K{at}", stub.length * turn.cos(), stub.length * turn.sin()))
    members.push((stub.name, "J", "K{at}", F64(stub.used), 100))
  }

  frame_json(joints, members, order)
}

fn pixels_standing(picture: Str, stub: Stub) -> Int {
  pixels_of(picture, "{stub.name}: {stub.used}.0%", css_color(F64(stub.used) / 100))
}

test "a member of any length and slope shows past its joints, its support and its label" {
  set_time_limit(120s)
  (name, angle) = (each("stub", "a-longer-name"), each(0.0, 30.0, 90.0, 135.0, 270.0, 290.0))
  for step in 0..50 {
    stub = Stub { name, length: 0.3 + 3 * F64(step), angle, used: 90 }
    source = stubs_json([stub], [name])
    for pictures in [pictures_of(source), pictures_of(with_supports(source, ["J"]))] {
      expect pixels_standing(pictures[0], stub) >= plain_to_see
      expect pixels_of(pictures[1], "{name}: removed", black) >= 20  // Dashes are 2 pixels wide.
    }
  }
}

test "a member shows though its ends are drawn at one point" {
  joints: List<JointRow> = [("A", 0, 0), ("B", 1e30, 0), ("C", 0, 1e29), ("D", 1e-30, 1e29)]
  source = frame_json(joints, [("long", "A", "B", 0, 1), ("speck", "C", "D", 0, 1)], ["speck"])
  pictures = pictures_of(source)
  expect pixels_of(pictures[0], "speck: 0.0%", css_color(0)) >= plain_to_see
  expect pixels_of(pictures[1], "speck: removed", black) >= plain_to_see
}

test "another member's label doesn't hide a short one beside it" {
  (low, high) = (each(66.0, 70.0, 74.0, 78.0), each(120.0, 123.0, 126.0, 129.0))
  joints: List<JointRow> = [
    ("A", 0, 0),
    ("B", 0, 200),
    ("C", 200, 200),
    ("D", 400, 200),
    ("E", 600, 200),
    ("F", 15, low),
    ("G", 15, high),
  ]
  members: List<MemberRow> = [
    ("post", "A", "B", 0, 1),
    ("b1", "B", "C", 0, 1),
    ("b2", "C", "D", 0, 1),
    ("b3", "D", "E", 0, 1),
    ("pipe", "F", "G", 90, 100),
  ]
  picture = last_picture(frame_json(joints, members, []))
  expect pixels_of(picture, "pipe: 90.0%", css_color(0.9)) >= plain_to_see
}

type Tenths = Int where 5 <= it <= 590
type Degrees = Int where -150 <= it <= 150
type Percent = Int where 0 <= it <= 100
type Crowd = List<(Tenths, Degrees, Percent)> where 1 <= it.size <= 12

// A plan refuses a loose joint, so the crowd grows by the stubs that don't make one.
fn stubs_of(crowd: Crowd) -> List<Stub> {
  var stubs = List<Stub>()
  for at, (tenths, angle, used) in crowd {
    stub = Stub { name: "stub{at}", length: F64(tenths) / 10, angle: F64(angle), used }
    _ = parse(stubs_json(stubs + [stub], [])) catch :loose_joint(_, _) { continue }
    stubs.push(stub)
  }

  stubs
}

test "where short members crowd one spot, the most used shows on top" (crowd: Crowd) {
  stubs = stubs_of(crowd)
  most_used = stubs.sorted_by(stub => -stub.used)[0]
  expect pixels_standing(last_picture(stubs_json(stubs, [])), most_used) >= plain_to_see
}

test "the most used shows in a fan of shorter members" {
  stubs = stubs_of([(each(410, 500, 590), 0, 90), (380, 6, 10), (280, -9, 10), (180, 20, 10)])
  expect pixels_standing(last_picture(stubs_json(stubs, [])), stubs[0]) >= plain_to_see
}

test "a short member shows in black as it comes out, though a twin stays" {
  stubs = stubs_json([Stub { name: "stub", length: 5, angle: 0, used: 0 }], ["stub"])
  twin = bar_json("twin", "K0", "J", 1, 100)
  picture = last_picture(stubs.replace(`"members": [`, "\"members\": [{twin},"))
  expect pixels_of(picture, "twin: 0.0%", css_color(0)) >= plain_to_see
  expect pixels_of(picture, "stub: removed", black) >= plain_to_see
}

test "the key explains the mark only in a plan that has a short member" {
  expect last_picture(corbel_json()).contains(">a short member, in its color")
  picture = last_picture(two_bays_json([]))
  expect not picture.contains("short") and not picture.contains("<polygon")
}

// Two portals on their feet, whose inner columns are this far apart.
fn expansion_json(gap: F64) -> Text {
  var joints = List<JointRow>(), members = List<MemberRow>()
  for (column, x) in [("A", 0.0), ("B", 6.0), ("C", 6 + gap), ("D", 12.0)] {
    joints.extend([("{column}0", x, 0), ("{column}1", x, 4)])
    members.push(("col-{column}", "{column}0", "{column}1", 0, 100))
  }

  members.extend([("beam-AB", "A1", "B1", 40, 100), ("beam-CD", "C1", "D1", 0, 100)])
  with_supports(frame_json(joints, members, ["beam-AB"]), ["A0", "B0", "C0", "D0"])
}

test "at an expansion joint, each name is on its own side" {
  for picture in pictures_of(expansion_json(each(0.3, 0.05, 0.007))) {
    expect names_left_out(picture) == []
  }
}

test "both ends of a corbel are named, and neither name covers the other" {
  for picture in pictures_of(corbel_json()) { expect names_left_out(picture) == [] }
}

type Letters = Int where 0 <= it < 15

test "however joints crowd, no name is nearer another joint, or is covered" (
  crowd: Crowd,
  letters: List<Letters>,
) {
  var source = stubs_json(stubs_of(crowd), [])
  for at, count in letters {
    source = source.replace("\"K{at}\"", "\"K{at}{["W", "D", "e"][count % 3].repeat(count)}\"")
  }

  // The girder's own joints are far from the crowd.
  expect not names_left_out(last_picture(source)).any(name => name.starts_with("G"))
}

test "a name is nearest its own joint even if the font draws it smaller than was guessed" {
  stubs = stubs_of([(6, -1, 0), (5, 0, 0), (549, 141, 0)])
  picture = last_picture(stubs_json(stubs, []).replace(`"K0"`, `"K0D"`))
  expect names_left_out(picture) == ["K1"]
}

test "two joints both have room for their names, however they lie" {
  (length, turn) = (each(1.0, 5.0, 10.0, 20.0, 39.0, 60.0), each(-6..=6))
  source = stubs_json([Stub { name: "stub", length, angle: 25 * F64(turn), used: 0 }], ["stub"])
  for picture in pictures_of(source) { expect names_left_out(picture) == [] }
}

test "a long name isn't put nearer the next joint" {
  name = "the-corner-of-the-roof-by-the-stair"
  expect names_left_out(last_picture(two_bays_json([]).replace(each(`"D"`, `"E"`), "\"{name}\"")))
    == []
}

test "a joint that is hemmed in has its name as a tooltip" {
  stubs = stubs_of([(100, 0, 0), (100, 70, 0), (100, 140, 0), (100, -70, 0), (100, -140, 0)])
  expect names_left_out(last_picture(stubs_json(stubs, []))) == ["J"]
}
