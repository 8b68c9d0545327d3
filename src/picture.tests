import ./builder { Capacity, Sample }
import ./drawn { attribute, between, expect_color, number }
import ./plan { parse }
import ./samples { annex_with_corbel, loaded_portal, post, propped_annex, two_bays }
import ./seen { names_left_out, pixels_of }

fn pictures_of(sample: Sample) -> List<Text> {
  var stage = Stage.intact(parse(sample.json()))
  layout = Layout(stage.plan)
  var pictures: List<Text> = [svg(stage, layout)]
  while not stage.is_last() {
    _ = stage.advance()
    pictures.push(svg(stage, layout))
  }

  pictures
}

fn last_picture(sample: Sample) -> Text {
  pictures_of(sample).last() else panic("step 0 is always drawn")
}

fn elements(picture: Str, start: Str) -> List<Str> {
  from picture

  picture.lines().filter(line => line.starts_with(start))
}

fn tooltip(element: Str) -> Text { between(element, "<title>", "</title>") }

// Each member's color and tooltip, in the order that they're drawn.
fn strokes(picture: Str) -> List<Text> {
  elements(picture, "<line ").map(line => "{attribute(line, "stroke")} {tooltip(line)}")
}

// The tooltips of the marks of one class, in the frame and then in the key.
fn marks(picture: Str, class: Str) -> List<Text> {
  elements(picture, "<path class=\"{class}\"").map(mark => tooltip(mark))
}

// What the props' labels say.
fn prop_labels(picture: Str) -> List<Text> {
  picture.lines().filter(line => line.contains(`y="-3">P`)).map(line => {
    "{between(line, `y="-3">`, "<")} {between(line, `"bold">`, "<")}"
  })
}

fn rung_colors(picture: Str) -> List<Text> {
  picture.lines().filter(line => line.contains(": prop<")).map(line => attribute(line, "stroke"))
}

// The two bays on their feet, with members strong enough for any order.
fn strong_bays() -> Sample {
  var sample = two_bays().with_supports(["A", "B", "C"])
  for edit member in sample.members {
    member.capacity = Capacity { axial: 9000, shear: 900, moment: 900 }
  }

  sample
}

// Each step's picture of the loaded portal, where a prop that reaches well outside it goes in,
// takes a share of east's load, and comes out.
fn propped_pictures() -> List<Text> {
  sample = loaded_portal()
    .with_joint_moved("F", 9, -2)
    .with_supports(["A", "D", "F"])
    .with_prop("P1", "F", "C", stiffness: 3, capacity: 150)
  pictures_of(sample.with_order(`{"install": "P1"}, "east", "P1"`))
}

// The propped annex, where P1 is much stronger, and has a weak twin that comes out again.
fn twin_pictures(twin: Str) -> List<Text> {
  sample = propped_annex()
    .with_capacity("P1", axial: 3000)
    .with_prop(twin, "D0", "C1", stiffness: 50, capacity: 200)
  pictures_of(sample.with_order("""
    "brace-1", "brace-2", "col-B1", \{"install": "P1"},
    \{"install": "{twin}"}, "col-C1", "{twin}", "beam-CD2"
    """))
}

test "each member has the color of its utilization, and the most used is on top" {
  picture = last_picture(two_bays().removing(["east"]))
  expect strokes(picture) == [
    "#1c2430 east: removed",
    "#e9c400 left: 50.0%",
    "#e9c400 middle: 50.0%",
    "#e9c400 west: 50.0%",
    "#b3001b right: 100.0%",
  ]

  expect picture.contains(">Step 1 of 1: remove east<")
  expect picture.contains(">Highest: right, at 100.0% of its axial capacity<")
}

test "a member that came out earlier is faint" {
  sample = two_bays().removing(["left", "right"]).with_capacity("middle", moment: 60)
  expect strokes(last_picture(sample))[..2] == ["#c3c9d2 left: removed", "#1c2430 right: removed"]
}

test "all of a list is drawn as removed now, and as removed earlier after that" {
  picture = last_picture(strong_bays().removing_together(["right", "left"]))
  expect strokes(picture)[..2] == ["#1c2430 right: removed", "#1c2430 left: removed"]
  expect picture.count(">removed</text>") == 2

  later = last_picture(strong_bays().with_order(`["right", "left"], "west"`))
  expect strokes(later)[..3]
    == ["#c3c9d2 right: removed", "#c3c9d2 left: removed", "#1c2430 west: removed"]
  expect later.count(">removed</text>") == 1
}

test "a heading names up to three members, and counts any more" {
  expect last_picture(strong_bays().removing_together(["right", "left", "west"]))
    .contains(">Step 1 of 1: remove right, left, west<")
  expect last_picture(strong_bays().removing_together(["right", "left", "west", "east"]))
    .contains(">Step 1 of 1: remove 4 members<")
}

test "every step has room for a list's heading, even in the broadest letters" {
  // Each letter's width in DejaVu Sans Bold, which is among the widest sans-serif fonts.
  (letter, ems) = each(("W", 1.103), ("m", 1.042), ("d", 0.716), ("0", 0.696), ("梁", 1.0))
  var sample = strong_bays(), listed = List<Text>()
  for name in ["right", "left", "west"] {
    listed.push(name + letter.repeat(40))
    sample = sample.with_member_renamed(name, name + letter.repeat(40))
  }

  pictures = pictures_of(sample.removing_together(listed.map(name => name[..])))
  [first, width] =
    pictures.map(picture => number(attribute(picture, "width"))) else panic("there's one step")
  expect width == first
  expect width >= 24 + 430 + 120 * ems * 20  // That's the margin, the other words and the letters.
}

test "a survey origin that no member uses leaves the picture as it is" {
  sample = two_bays().removing(["left"])
  expect last_picture(sample.with_joint_before("A", "origin", -5000, -2000)) == last_picture(sample)
}

test "a name can't add markup" {
  picture = last_picture(two_bays().with_member_renamed("left", "<b>&").removing(["<b>&"]))
  expect picture.contains("&lt;b&gt;&amp;") and not picture.contains("<b>")
}

test "a frame with no load, or with nothing left, can be drawn" {
  expect last_picture(post()).contains("No member carries a load.")
  expect last_picture(post().removing(["post"])).contains("No member is left.")
}

test "the legend's colors and marks are where their utilizations are" {
  picture = last_picture(two_bays())
  stops = picture.split_text("<stop offset=\"").list()[1..]
  expect stops.size == 51
  for at, stop in stops {
    color = stop.strip_prefix("{2 * at}%\" stop-color=\"") else panic("{stop} is out of place")
    expect_color(color[..7], F64(at) / 50)
  }

  expect picture.contains(`<rect x="10" y="27" width="300" `)
  for (x, used) in [(10, 0), (85, 25), (160, 50), (235, 75), (310, 100)] {
    expect picture.contains("<text x=\"{x}\" y=\"54\" text-anchor=\"middle\">{used}%<")
  }
}

test "each support is marked, even once nothing stands on it, and the key explains the mark" {
  picture = last_picture(two_bays().removing(["east"]).with_supports(["C", "A"]))
  expect marks(picture, "support") == ["C: support", "A: support", "support"]
  expect picture.contains(">support, on the ground<")
  expect not last_picture(two_bays().removing(["east"])).contains("support")
}

test "a prop is drawn once it's in, with rungs and the color of its utilization" {
  [before, installed, loaded, removed] = propped_pictures() else { panic("there are three steps") }

  expect not before.contains("P1") and marks(before, "prop") == ["prop"]
  expect before.contains(">temporary prop, colored as a member is<")
  for picture in [installed, loaded, removed] {
    expect marks(picture, "prop") == ["P1: prop", "prop"]
  }

  expect installed.contains(">Step 1 of 3: install P1<")
  expect strokes(installed).has("#2446b8 P1: 0.0%")
  expect strokes(loaded).has("#e9c400 P1: 50.0%")
  expect strokes(removed).has("#1c2430 P1: removed")
}

test "a prop's coming and going changes neither the scale nor the position" {
  frames = propped_pictures().map(picture => {
    lines = picture.lines()
    fixed = lines.filter(
      line => line.starts_with("<svg ")
        or (line.starts_with("<g transform") and not line.contains("<rect"))
    )
    circles = lines.filter(line => line.starts_with("<circle ")).map(line => line.cut_text(" r=").0)
    (fixed + circles).join("\n")
  })

  expect frames[0].count("<circle ") == 5
  for frame in frames { expect frame == frames[0] }
}

test "the key doesn't explain props in a plan that has none" {
  expect not last_picture(two_bays().with_supports(["A"])).contains("prop")
}

test "a shared line has the label and the rungs of its most used standing prop" {
  pictures = twin_pictures("P2")
  expect prop_labels(pictures[5]) == ["P1 0.0%"]
  expect prop_labels(pictures[6]) == ["P2 73.7%"]
  expect strokes(pictures[6]).has("{rung_colors(pictures[6]).join(" and ")} P2: 73.7%")
  for picture in pictures[7..] {
    [label] = prop_labels(picture) else panic("the line has room for one label")
    expect strokes(picture).has("{rung_colors(picture).join(" and ")} {label.replace(" ", ": ")}")
    expect label.starts_with("P1 ")
  }
}

test "a longer name has the same right to the label, and no other stands in if it can't fit" {
  expect prop_labels(twin_pictures("P2-the-spare")[6]) == ["P2-the-spare 73.7%"]

  pictures = twin_pictures("P2" + "-far-too-long".repeat(4))
  expect prop_labels(pictures[5]) == ["P1 0.0%"]
  expect prop_labels(pictures[6]) == []
}

test "of members that tie for the highest, the heading names the last" {
  expect last_picture(two_bays().with_capacity("east", axial: 200))
    .contains(">Highest: right, at 50.0%")
}

// A square of this many pixels is as wide as a member's line.
const plain_to_see = 81

const black = "#1c2430"

test "a corbel that its joints would cover shows in its color, and in black as it comes out" {
  [before, after] = pictures_of(annex_with_corbel()) else panic("there's one step")
  expect pixels_of(before, "corbel: 90.0%", css_color(0.9)) >= plain_to_see
  expect pixels_of(after, "corbel: removed", black) >= plain_to_see
  for picture in [before, after] {
    expect picture.contains(`<circle cx="903.2" cy="211" `)
    expect picture.contains(`<circle cx="913.2" cy="211" `)
  }
}

// A member from joint "J" to a joint of its own, in pixels and degrees, and its percent of use.
data Stub { name: Text, length: F64, angle: F64, used: Int }

// Stubs at the end of a girder, which has enough spans to keep the scale at one pixel to a unit.
fn girder_with(stubs: [Stub]) -> Sample {
  var sample = Sample {}.with_joint("J", 0, 0)
  for span in 0..stubs.size + 3 {
    from: Text = if span == 0 { "J" } else { "G{span - 1}" }
    sample = sample.with_joint("G{span}", -200 * F64(span + 1), 0)
      .with_member("span{span}", from, "G{span}")
  }

  for at, stub in stubs {
    turn = stub.angle.to_radians()
    sample = sample.with_joint("K{at}", stub.length * turn.cos(), stub.length * turn.sin())
      .with_member(stub.name, "J", "K{at}")
      .with_load(stub.name, axial: F64(stub.used))
  }

  sample
}

fn pixels_standing(picture: Str, stub: Stub) -> Int {
  pixels_of(picture, "{stub.name}: {stub.used}.0%", css_color(F64(stub.used) / 100))
}

test "a member of any length and slope shows past its joints, its support and its label" {
  set_time_limit(120s)
  (name, angle) = (each("stub", "a-longer-name"), each(0.0, 30.0, 90.0, 135.0, 270.0, 290.0))
  for step in 0..50 {
    stub = Stub { name, length: 0.3 + 3 * F64(step), angle, used: 90 }
    sample = girder_with([stub]).removing([name])
    for pictures in [pictures_of(sample), pictures_of(sample.with_supports(["J"]))] {
      expect pixels_standing(pictures[0], stub) >= plain_to_see
      expect pixels_of(pictures[1], "{name}: removed", black) >= 20  // Dashes are 2 pixels wide.
    }
  }
}

test "a member shows though its ends are drawn at one point" {
  sample = Sample {}.with_joints([("A", 0, 0), ("B", 1e30, 0), ("C", 0, 1e29), ("D", 1e-30, 1e29)])
    .with_member("long", "A", "B")
    .with_member("speck", "C", "D")
    .removing(["speck"])
  pictures = pictures_of(sample)
  expect pixels_of(pictures[0], "speck: 0.0%", css_color(0)) >= plain_to_see
  expect pixels_of(pictures[1], "speck: removed", black) >= plain_to_see
}

test "another member's label doesn't hide a short one beside it" {
  (low, high) = (each(66.0, 70.0, 74.0, 78.0), each(120.0, 123.0, 126.0, 129.0))
  sample = Sample {}
    .with_joints([("A", 0, 0), ("B", 0, 200), ("C", 200, 200), ("D", 400, 200), ("E", 600, 200)])
    .with_joints([("F", 15, low), ("G", 15, high)])
    .with_member("post", "A", "B")
    .with_member("b1", "B", "C")
    .with_member("b2", "C", "D")
    .with_member("b3", "D", "E")
    .with_member("pipe", "F", "G")
    .with_load("pipe", axial: 90)
  picture = last_picture(sample)
  expect pixels_of(picture, "pipe: 90.0%", css_color(0.9)) >= plain_to_see
}

type Tenths = Int where 5 <= it <= 590
type Degrees = Int where -150 <= it <= 150
type Percent = Int where 0 <= it <= 100
type Crowd = List<(Tenths, Degrees, Percent)> where 1 <= it.size <= 12

// A plan refuses a loose joint, so the crowd grows by the stubs that don't make one.
fn stubs_of(crowd: Crowd) -> List<Stub> {
  var stubs = List<Stub>()
  for at, (tenths, angle, used) in crowd {
    stub = Stub { name: "stub{at}", length: F64(tenths) / 10, angle: F64(angle), used }
    _ = parse(girder_with(stubs + [stub]).json()) catch :loose_joint(_, _) { continue }
    stubs.push(stub)
  }

  stubs
}

test "where short members crowd one spot, the most used shows on top" (crowd: Crowd) {
  stubs = stubs_of(crowd)
  most_used = stubs.sorted_by(stub => -stub.used)[0]
  expect pixels_standing(last_picture(girder_with(stubs)), most_used) >= plain_to_see
}

test "the most used shows in a fan of shorter members" {
  stubs = stubs_of([(each(410, 500, 590), 0, 90), (380, 6, 10), (280, -9, 10), (180, 20, 10)])
  expect pixels_standing(last_picture(girder_with(stubs)), stubs[0]) >= plain_to_see
}

test "a short member shows in black as it comes out, though a twin stays" {
  stubs = girder_with([Stub { name: "stub", length: 5, angle: 0, used: 0 }]).removing(["stub"])
  picture = last_picture(stubs.with_member("twin", "K0", "J").with_member_first("twin"))
  expect pixels_of(picture, "twin: 0.0%", css_color(0)) >= plain_to_see
  expect pixels_of(picture, "stub: removed", black) >= plain_to_see
}

test "the key explains the mark only in a plan that has a short member" {
  expect last_picture(annex_with_corbel()).contains(">a short member, in its color")
  picture = last_picture(two_bays())
  expect not picture.contains("short") and not picture.contains("<polygon")
}

// Two portals on their feet, whose inner columns are this far apart.
fn parted_portals(gap: F64) -> Sample {
  var sample = Sample {}
  for (column, x) in [("A", 0.0), ("B", 6.0), ("C", 6 + gap), ("D", 12.0)] {
    sample = sample
      .with_joint("{column}0", x, 0)
      .with_joint("{column}1", x, 4)
      .with_member("col-{column}", "{column}0", "{column}1")
  }

  sample
    .with_member("beam-AB", "A1", "B1")
    .with_member("beam-CD", "C1", "D1")
    .with_supports(["A0", "B0", "C0", "D0"])
    .with_load("beam-AB", axial: 40)
    .removing(["beam-AB"])
}

test "at an expansion joint, each name is on its own side" {
  for picture in pictures_of(parted_portals(each(0.3, 0.05, 0.007))) {
    expect names_left_out(picture) == []
  }
}

test "both ends of a corbel are named, and neither name covers the other" {
  for picture in pictures_of(annex_with_corbel()) { expect names_left_out(picture) == [] }
}

type Letters = Int where 0 <= it < 15

test "however joints crowd, no name is nearer another joint, or is covered" (
  crowd: Crowd,
  letters: List<Letters>,
) {
  stubs = stubs_of(crowd)
  var sample = girder_with(stubs)
  for at, count in letters.first_items(stubs.size) {
    sample = sample.with_joint_renamed("K{at}", "K{at}{["W", "D", "e"][count % 3].repeat(count)}")
  }

  // The girder's own joints are far from the crowd.
  expect not names_left_out(last_picture(sample)).any(name => name.starts_with("G"))
}

test "a name is nearest its own joint even if the font draws it smaller than was guessed" {
  stubs = stubs_of([(6, -1, 0), (5, 0, 0), (549, 141, 0)])
  picture = last_picture(girder_with(stubs).with_joint_renamed("K0", "K0D"))
  expect names_left_out(picture) == ["K1"]
}

test "two joints both have room for their names, however they lie" {
  (length, turn) = (each(1.0, 5.0, 10.0, 20.0, 39.0, 60.0), each(-6..=6))
  sample =
    girder_with([Stub { name: "stub", length, angle: 25 * F64(turn), used: 0 }]).removing(["stub"])
  for picture in pictures_of(sample) { expect names_left_out(picture) == [] }
}

test "a long name isn't put nearer the next joint" {
  name = "the-corner-of-the-roof-by-the-stair"
  expect names_left_out(last_picture(two_bays().with_joint_renamed(each("D", "E"), name))) == []
}

test "a joint that is hemmed in has its name as a tooltip" {
  stubs = stubs_of([(100, 0, 0), (100, 70, 0), (100, 140, 0), (100, -70, 0), (100, -140, 0)])
  expect names_left_out(last_picture(girder_with(stubs))) == ["J"]
}
