// Plans that several modules' tests share. Each has an empty order, unless it says otherwise.
import json
import ./builder { Sample }

// A lone post, from A up to B, with no load.
pub fn post(capacity: F64 = 1) -> Sample {
  Sample {}.with_joints([("A", 0, 0), ("B", 0, 1)])
    .with_member("post", "A", "B", capacity: capacity)
}

// Two bays, whose numbers make every share exact.
//
//     D --left-- E --right-- F
//     |          |           |
//    west      middle       east
//     |          |           |
//     A          B           C
pub fn two_bays() -> Sample {
  Sample { title: "Two bays" }.with_joints([
    ("A", 0, 0),
    ("B", 4, 0),
    ("C", 8, 0),
    ("D", 0, 3),
    ("E", 4, 3),
    ("F", 8, 3),
  ])
    .with_member("west", "A", "D", stiffness: 1)
    .with_member("middle", "B", "E", stiffness: 2)
    .with_member("east", "C", "F", stiffness: 1)
    .with_member("left", "D", "E", stiffness: 3)
    .with_member("right", "E", "F", stiffness: 1)
    .with_capacity("west", axial: 200, shear: 50, moment: 50)
    .with_capacity("middle", axial: 400, shear: 50, moment: 50)
    .with_capacity("east", axial: 160, shear: 50, moment: 50)
    .with_capacity("left", axial: 100, shear: 40, moment: 80)
    .with_capacity("right", axial: 100, shear: 40, moment: 80)
    .with_load("west", axial: -100)
    .with_load("middle", axial: -200)
    .with_load("east", axial: -100)
    .with_load("left", axial: 8, shear: 20, moment: 40)
    .with_load("right", shear: 20, moment: -40)
}

// The corners of the portal below, with no members yet.
pub fn portal_corners() -> Sample {
  Sample {}.with_joints([("A", 0, 0), ("B", 0, 3), ("C", 5, 3), ("D", 5, 0)])
}

// A portal with no loads. The stiffnesses and axial capacities are those of west, beam and east.
//
//     B ----beam---- C
//     |              |
//    west           east
//     |              |
//     A              D
pub fn portal(stiffness: [F64; 3] = [1, 1, 1], capacity: [F64; 3] = [100, 100, 100]) -> Sample {
  portal_corners()
    .with_member("west", "A", "B", stiffness[0], capacity[0])
    .with_member("beam", "B", "C", stiffness[1], capacity[1])
    .with_member("east", "C", "D", stiffness[2], capacity[2])
}

// The portal on A and D, with a load in each member. F and G lie between its feet, for props.
pub fn loaded_portal(beam_capacity: F64 = 200) -> Sample {
  var sample = portal([3, 1, 1], [400, beam_capacity, 500])
  for name in ["west", "beam", "east"] {
    sample = sample.with_capacity(name, shear: 50, moment: 80)
  }

  sample.with_joints([("F", 4, 0), ("G", 1, 0)])
    .with_supports(["A", "D"])
    .with_load("west", axial: -120)
    .with_load("beam", shear: 20, moment: 40)
    .with_load("east", axial: -100)
}

// The portal with axial loads alone, whose beam is to be removed.
pub fn portal_losing_beam(east_capacity: F64 = 100) -> Sample {
  portal(capacity: [400, 150, east_capacity])
    .with_load("west", axial: 50)
    .with_load("beam", axial: 100)
    .with_load("east", axial: 65)
    .removing(["beam"])
}

const annex_file: Str = embed "../examples/annex.json"
const propped_annex_file: Str = embed "../examples/annex-propped.json"

fn example(source: Str) -> Sample {
  json.decode_strict<Sample>(source) catch e { panic("an example is a plan: {e}") }
}

// The annex on its four feet. Its order ends by installing P1, from D0 to C1, and removing col-C1.
pub fn propped_annex() -> Sample { example(propped_annex_file) }

// The annex with a corbel at 90%, which runs 0.2 from D1 to K, and is all that comes out.
pub fn annex_with_corbel() -> Sample {
  example(annex_file)
    .with_joint("K", 17.2, 4)
    .with_member("corbel", "D1", "K")
    .with_member_first("corbel")
    .with_load("corbel", shear: 90)
    .removing(["corbel"])
}
