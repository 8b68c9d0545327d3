{
  "title": "Annex: open up the ground floor, with both braces out at once",
  "joints": [
    {"name": "A0", "x": 0, "y": 0},
    {"name": "B0", "x": 6, "y": 0},
    {"name": "C0", "x": 12, "y": 0},
    {"name": "D0", "x": 17, "y": 0},
    {"name": "A1", "x": 0, "y": 4},
    {"name": "B1", "x": 6, "y": 4},
    {"name": "C1", "x": 12, "y": 4},
    {"name": "D1", "x": 17, "y": 4},
    {"name": "A2", "x": 0, "y": 7.5},
    {"name": "B2", "x": 6, "y": 7.5},
    {"name": "C2", "x": 12, "y": 7.5},
    {"name": "D2", "x": 17, "y": 7.5}
  ],
  "supports": ["A0", "B0", "C0", "D0"],
  "members": [
    {"name": "col-A1", "from": "A0", "to": "A1", "stiffness": 60, "capacity": {"axial": 1200, "shear": 200, "moment": 260}},
    {"name": "col-B1", "from": "B0", "to": "B1", "stiffness": 60, "capacity": {"axial": 1200, "shear": 200, "moment": 260}},
    {"name": "col-C1", "from": "C0", "to": "C1", "stiffness": 60, "capacity": {"axial": 1200, "shear": 200, "moment": 260}},
    {"name": "col-D1", "from": "D0", "to": "D1", "stiffness": 60, "capacity": {"axial": 1200, "shear": 200, "moment": 260}},
    {"name": "beam-AB1", "from": "A1", "to": "B1", "stiffness": 25, "capacity": {"axial": 320, "shear": 220, "moment": 240}},
    {"name": "beam-BC1", "from": "B1", "to": "C1", "stiffness": 25, "capacity": {"axial": 320, "shear": 220, "moment": 240}},
    {"name": "beam-CD1", "from": "C1", "to": "D1", "stiffness": 25, "capacity": {"axial": 480, "shear": 220, "moment": 240}},
    {"name": "col-A2", "from": "A1", "to": "A2", "stiffness": 40, "capacity": {"axial": 700, "shear": 140, "moment": 170}},
    {"name": "col-B2", "from": "B1", "to": "B2", "stiffness": 40, "capacity": {"axial": 700, "shear": 140, "moment": 170}},
    {"name": "col-C2", "from": "C1", "to": "C2", "stiffness": 40, "capacity": {"axial": 700, "shear": 140, "moment": 170}},
    {"name": "col-D2", "from": "D1", "to": "D2", "stiffness": 40, "capacity": {"axial": 700, "shear": 140, "moment": 170}},
    {"name": "beam-AB2", "from": "A2", "to": "B2", "stiffness": 25, "capacity": {"axial": 320, "shear": 220, "moment": 240}},
    {"name": "beam-BC2", "from": "B2", "to": "C2", "stiffness": 25, "capacity": {"axial": 320, "shear": 220, "moment": 240}},
    {"name": "beam-CD2", "from": "C2", "to": "D2", "stiffness": 25, "capacity": {"axial": 480, "shear": 220, "moment": 240}},
    {"name": "brace-1", "from": "A0", "to": "B1", "stiffness": 10, "capacity": {"axial": 300, "shear": 30, "moment": 30}},
    {"name": "brace-2", "from": "B0", "to": "A1", "stiffness": 10, "capacity": {"axial": 300, "shear": 30, "moment": 30}}
  ],
  "props": [
    {"name": "P1", "from": "D0", "to": "C1", "stiffness": 50, "capacity": {"axial": 600, "shear": 100, "moment": 100}}
  ],
  "loads": [
    {"member": "col-A1", "axial": -300, "shear": 12, "moment": 34},
    {"member": "col-B1", "axial": -560, "shear": 12, "moment": 18},
    {"member": "col-C1", "axial": -560, "shear": 12, "moment": 18},
    {"member": "col-D1", "axial": -300, "shear": 12, "moment": 34},
    {"member": "beam-AB1", "axial": 10, "shear": 70, "moment": 105},
    {"member": "beam-BC1", "axial": 10, "shear": 70, "moment": 105},
    {"member": "beam-CD1", "axial": 10, "shear": 70, "moment": 85},
    {"member": "col-A2", "axial": -150, "shear": 12, "moment": 34},
    {"member": "col-B2", "axial": -280, "shear": 12, "moment": 18},
    {"member": "col-C2", "axial": -280, "shear": 12, "moment": 18},
    {"member": "col-D2", "axial": -150, "shear": 12, "moment": 34},
    {"member": "beam-AB2", "axial": 10, "shear": 45, "moment": 70},
    {"member": "beam-BC2", "axial": 10, "shear": 45, "moment": 70},
    {"member": "beam-CD2", "axial": 10, "shear": 45, "moment": 50},
    {"member": "brace-1", "axial": 85},
    {"member": "brace-2", "axial": -85}
  ],
  "order": [["brace-1", "brace-2"], "col-B1", {"install": "P1"}, "col-C1"]
}
