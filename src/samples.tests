// Plans that several modules' tests share.

// Two bays, whose numbers make every share exact.
//
//     D --left-- E --right-- F
//     |          |           |
//    west      middle       east
//     |          |           |
//     A          B           C
const two_bays = `
  {
    "title": "Two bays",
    "joints": [
      {"name": "A", "x": 0, "y": 0}, {"name": "B", "x": 4, "y": 0}, {"name": "C", "x": 8, "y": 0},
      {"name": "D", "x": 0, "y": 3}, {"name": "E", "x": 4, "y": 3}, {"name": "F", "x": 8, "y": 3}
    ],
    "members": [
      {"name": "west", "from": "A", "to": "D", "stiffness": 1,
       "capacity": {"axial": 200, "shear": 50, "moment": 50}},
      {"name": "middle", "from": "B", "to": "E", "stiffness": 2,
       "capacity": {"axial": 400, "shear": 50, "moment": 50}},
      {"name": "east", "from": "C", "to": "F", "stiffness": 1,
       "capacity": {"axial": 160, "shear": 50, "moment": 50}},
      {"name": "left", "from": "D", "to": "E", "stiffness": 3,
       "capacity": {"axial": 100, "shear": 40, "moment": 80}},
      {"name": "right", "from": "E", "to": "F", "stiffness": 1,
       "capacity": {"axial": 100, "shear": 40, "moment": 80}}
    ],
    "loads": [
      {"member": "west", "axial": -100},
      {"member": "middle", "axial": -200},
      {"member": "east", "axial": -100},
      {"member": "left", "axial": 8, "shear": 20, "moment": 40},
      {"member": "right", "shear": 20, "moment": -40}
    ],
    "order": [ORDER]
  }
  `

pub fn two_bays_json(order: [Str]) -> Text {
  two_bays.replace("ORDER", order.map(name => "\"{name}\"").join(", "))
}
