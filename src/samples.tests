// Plans that several modules' tests share. Each has an empty order, unless it says otherwise.
import json
import ./builder { Sample }

// A lone post, from A up to B, with no load.
pub fn post(capacity: F64 = 1) -> Sample {
  Sample {}.with_joints([("A", 0, 0), ("B", 0, 1)])
    .with_member("post", "A", "B", capacity: capacity)
}

// Two bays, whose numbers make every share exact.
//
//     D --left-- E --right-- F
//     |          |           |
//    west      middle       east
//     |          |           |
//     A          B           C
pub fn two_bays() -> Sample {
  Sample { title: "Two bays" }.with_joints([
    ("A", 0, 0),
    ("B", 4, 0),
    ("C", 8, 0),
    ("D", 0, 3),
    ("E", 4, 3),
    ("F", 8, 3),
  ])
    .with_member("west", "A", "D", stiffness: 1)
    .with_member("middle", "B", "E", stiffness: 2)
    .with_member("east", "C", "F", stiffness: 1)
    .with_member("left", "D", "E", stiffness: 3)
    .with_member("right", "E", "F", stiffness: 1)
    .with_capacity("west", axial: 200, shear: 50, moment: 50)
    .with_capacity("middle", axial: 400, shear: 50, moment: 50)
    .with_capacity("east", axial: 160, shear: 50, moment: 50)
    .with_capacity("left", axial: 100, shear: 40, moment: 80)
    .with_capacity("right", axial: 100, shear: 40, moment: 80)
    .with_load("west", axial: -100)
    .with_load("middle", axial: -200)
    .with_load("east", axial: -100)
    .with_load("left", axial: 8, shear: 20, moment: 40)
    .with_load("right", shear: 20, moment: -40)
}

// The corners of the portal below, with no members yet.
pub fn portal_corners() -> Sample {
  Sample {}.with_joints([("A", 0, 0), ("B", 0, 3), ("C", 5, 3), ("D", 5, 0)])
}

// A portal with no loads. The stiffnesses and axial capacities are those of west, beam and east.
//
//     B ----beam---- C
//     |              |
//    west           east
//     |              |
//     A              D
pub fn portal(stiffness: [F64; 3] = [1, 1, 1], capacity: [F64; 3] = [100, 100, 100]) -> Sample {
  portal_corners()
    .with_member("west", "A", "B", stiffness[0], capacity[0])
    .with_member("beam", "B", "C", stiffness[1], capacity[1])
    .with_member("east", "C", "D", stiffness[2], capacity[2])
}

// The portal on A and D, with a load in each member. F and G lie between its feet, for props.
pub fn loaded_portal(beam_capacity: F64 = 200) -> Sample {
  var sample = portal([3, 1, 1], [400, beam_capacity, 500])
  for name in ["west", "beam", "east"] {
    sample = sample.with_capacity(name, shear: 50, moment: 80)
  }

  sample.with_joints([("F", 4, 0), ("G", 1, 0)])
    .with_supports(["A", "D"])
    .with_load("west", axial: -120)
    .with_load("beam", shear: 20, moment: 40)
    .with_load("east", axial: -100)
}

const two_bays_text = `
  {
    "title": "Two bays",
    "joints": [
      {"name": "A", "x": 0, "y": 0}, {"name": "B", "x": 4, "y": 0}, {"name": "C", "x": 8, "y": 0},
      {"name": "D", "x": 0, "y": 3}, {"name": "E", "x": 4, "y": 3}, {"name": "F", "x": 8, "y": 3}
    ],
    "members": [
      {"name": "west", "from": "A", "to": "D", "stiffness": 1,
       "capacity": {"axial": 200, "shear": 50, "moment": 50}},
      {"name": "middle", "from": "B", "to": "E", "stiffness": 2,
       "capacity": {"axial": 400, "shear": 50, "moment": 50}},
      {"name": "east", "from": "C", "to": "F", "stiffness": 1,
       "capacity": {"axial": 160, "shear": 50, "moment": 50}},
      {"name": "left", "from": "D", "to": "E", "stiffness": 3,
       "capacity": {"axial": 100, "shear": 40, "moment": 80}},
      {"name": "right", "from": "E", "to": "F", "stiffness": 1,
       "capacity": {"axial": 100, "shear": 40, "moment": 80}}
    ],
    "loads": [
      {"member": "west", "axial": -100},
      {"member": "middle", "axial": -200},
      {"member": "east", "axial": -100},
      {"member": "left", "axial": 8, "shear": 20, "moment": 40},
      {"member": "right", "shear": 20, "moment": -40}
    ],
    "order": [ORDER]
  }
  `

pub fn two_bays_json(order: [Str]) -> Text {
  two_bays_text.replace("ORDER", order.map(name => "\"{name}\"").join(", "))
}

// Makes one list of all the names in a sample's order, which has to be its last field.
pub fn in_one_step(source: Str) -> Text {
  (start, some(rest)) = source.cut_text(`"order": [`) else panic("a plan has an order")
  "{start}\"order\": [[{rest.replace("]", "]]")}"
}

// Stands a plan on these joints.
pub fn with_supports(source: Str, joints: [Str]) -> Text {
  names = joints.map(name => "\"{name}\"")
  source.replace(`"loads":`, "\"supports\": [{names.join(", ")}], \"loads\":")
}

pub fn with_props(source: Str, props: [Text]) -> Text {
  source.replace(`"loads":`, "\"props\": [{props.join(", ")}], \"loads\":")
}

// A member or a prop, with its stiffness and its axial capacity.
pub fn bar_json(name: Str, from: Str, to: Str, stiffness: Int, capacity: Int) -> Text {
  limits = "\{\"axial\": {capacity}, \"shear\": 50, \"moment\": 80}"
  ends = "\"from\": \"{from}\", \"to\": \"{to}\""
  "\{\"name\": \"{name}\", {ends}, \"stiffness\": {stiffness}, \"capacity\": {limits}}"
}

// A portal with a load in each member. `order` is the JSON between that list's brackets.
//
//     B ----beam---- C
//     |              |
//    west           east
//     |              |
//     A  G        F  D
pub fn loaded_portal_json(beam_capacity: Int, supports: [Str], order: Str) -> Text {
  members = [
    bar_json("west", "A", "B", 3, 400),
    bar_json("beam", "B", "C", 1, beam_capacity),
    bar_json("east", "C", "D", 1, 500),
  ]

  with_supports(
    """
      \{"joints": [\{"name": "A", "x": 0, "y": 0}, \{"name": "B", "x": 0, "y": 3},
                  \{"name": "C", "x": 5, "y": 3}, \{"name": "D", "x": 5, "y": 0},
                  \{"name": "F", "x": 4, "y": 0}, \{"name": "G", "x": 1, "y": 0}],
       "members": [{members.join(", ")}],
       "loads": [\{"member": "west", "axial": -120}, \{"member": "beam", "shear": 20, "moment": 40},
                 \{"member": "east", "axial": -100}],
       "order": [{order}]}
      """,
    supports,
  )
}

// A member or a prop of the frames below, which can take 100 of shear and of moment.
pub fn stout_bar_json(name: Str, from: Str, to: Str, stiffness: Int, capacity: Int) -> Text {
  bar_json(name, from, to, stiffness, capacity)
    .replace(`"shear": 50, "moment": 80`, `"shear": 100, "moment": 100`)
}

// A frame on the portal's joints, and a few beside them. `loads` and `order` are the JSON between
// those lists' brackets.
//
//        B    C
//                  H  N
//     E  A    D  F G  K
pub fn site_json(members: [Text], loads: Str, order: Str) -> Text {
  """
    \{"joints": [\{"name": "A", "x": 0, "y": 0}, \{"name": "B", "x": 0, "y": 3},
                \{"name": "C", "x": 5, "y": 3}, \{"name": "D", "x": 5, "y": 0},
                \{"name": "E", "x": -3, "y": 0}, \{"name": "F", "x": 8, "y": 0},
                \{"name": "G", "x": 10, "y": 0}, \{"name": "H", "x": 10, "y": 2},
                \{"name": "K", "x": 12, "y": 0}, \{"name": "N", "x": 12, "y": 2}],
     "members": [{members.join(", ")}], "loads": [{loads}], "order": [{order}]}
    """
}

// A portal with two braces that cross.
pub fn braced_portal_json(beam_capacity: Int, order: Str) -> Text {
  members = [
    stout_bar_json("west", "A", "B", 3, 400),
    stout_bar_json("beam", "B", "C", 2, beam_capacity),
    stout_bar_json("east", "C", "D", 5, 400),
    stout_bar_json("brace-1", "A", "C", 1, 400),
    stout_bar_json("brace-2", "D", "B", 1, 400),
  ]

  loads = `
    {"member": "west", "axial": -120}, {"member": "beam", "shear": 20, "moment": 10},
    {"member": "east", "axial": -100}, {"member": "brace-1", "axial": 80},
    {"member": "brace-2", "axial": -40, "shear": 10}
    `
  site_json(members, loads, order)
}

// A portal on its two feet, whose members can all take 100 of each force.
pub fn footed_portal_json(more_members: [Text], loads: Str, order: Str) -> Text {
  members: List<Text> = [
    stout_bar_json("west", "A", "B", 3, 100),
    stout_bar_json("beam", "B", "C", 2, 100),
    stout_bar_json("east", "C", "D", 3, 100),
  ]

  with_supports(site_json(members + more_members, loads, order), ["A", "D"])
}

// A joint's name, x and y.
pub type JointRow = (Text, F64, F64)

// A member's name, its two joints, its axial load and its axial capacity.
pub type MemberRow = (Text, Text, Text, F64, F64)

// A frame whose members are all as stiff, and carry only axial loads.
pub fn frame_json(joints: [JointRow], members: [MemberRow], order: [Str]) -> Text {
  points = joints.map(((name, x, y)) => "\{\"name\": \"{name}\", \"x\": {x}, \"y\": {y}}")
  var bars = List<Text>(), loads = List<Text>()
  for (name, from, to, load, capacity) in members {
    ends = "\"from\": \"{from}\", \"to\": \"{to}\""
    limits = "\{\"axial\": {capacity}, \"shear\": 50, \"moment\": 50}"
    bars.push("\{\"name\": \"{name}\", {ends}, \"stiffness\": 1, \"capacity\": {limits}}")
    loads.push("\{\"member\": \"{name}\", \"axial\": {load}}")
  }

  removals = order.map(name => "\"{name}\"")
  """
    \{"joints": [{points.join(",")}], "members": [{bars.join(",")}],
     "loads": [{loads.join(",")}], "order": [{removals.join(",")}]}
    """
}

// A portal whose beam, from B (0, 3) to C (5, 3), is to be removed. D is at (5, 0).
pub fn portal_json(more_joints: [JointRow], more_members: [MemberRow]) -> Text {
  joints: List<JointRow> = [("A", 0, 0), ("B", 0, 3), ("C", 5, 3), ("D", 5, 0)]
  members: List<MemberRow> = [("west", "A", "B", 50, 400), ("beam", "B", "C", 100, 150)]
  frame_json(joints + more_joints, members + more_members, ["beam"])
}

// A portal whose beam, from B (0, 3) to C (6, 3), is met at "midspan" by a post and a brace.
pub fn propped_json(beam: [MemberRow]) -> Text {
  joints: List<JointRow> = [
    ("A", 0, 0),
    ("B", 0, 3),
    ("C", 6, 3),
    ("D", 6, 0),
    ("midspan", 3, 3),
    ("N", 3, 0),
  ]
  west: List<MemberRow> = [("west", "A", "B", 0, 400)]
  rest: List<MemberRow> = [
    ("east", "C", "D", 0, 400),
    ("post", "N", "midspan", 120, 400),
    ("brace", "A", "midspan", 0, 400),
  ]

  frame_json(joints, west + beam + rest, ["post"])
}

const annex_file: Str = embed "../examples/annex.json"
pub const propped_annex_file: Str = embed "../examples/annex-propped.json"

fn example(source: Str) -> Sample {
  json.decode_strict<Sample>(source) catch e { panic("an example is a plan: {e}") }
}

// The annex on its four feet. Its order ends by installing P1, from D0 to C1, and removing col-C1.
pub fn propped_annex() -> Sample { example(propped_annex_file) }

// The annex with a corbel at 90%, which runs 0.2 from D1 to K, and is all that comes out.
pub fn annex_with_corbel() -> Sample {
  example(annex_file)
    .with_joint("K", 17.2, 4)
    .with_member("corbel", "D1", "K")
    .with_member_first("corbel")
    .with_load("corbel", shear: 90)
    .removing(["corbel"])
}
