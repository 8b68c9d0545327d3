{
  "title": "Portal",
  "joints": [
    {"name": "A", "x": 0, "y": 0}, {"name": "B", "x": 0, "y": 3},
    {"name": "C", "x": 5, "y": 3}, {"name": "D", "x": 5, "y": 0}
  ],
  "members": [
    {"name": "west", "from": "A", "to": "B", "stiffness": 3,
     "capacity": {"axial": 400, "shear": 60, "moment": 90}},
    {"name": "beam", "from": "B", "to": "C", "stiffness": 2,
     "capacity": {"axial": 150, "shear": 80, "moment": 120}},
    {"name": "east", "from": "C", "to": "D", "stiffness": 1,
     "capacity": {"axial": 400, "shear": 60, "moment": 90}}
  ],
  "loads": [
    {"member": "west", "axial": -120},
    {"member": "beam", "shear": 40, "moment": 80}
  ],
  "order": ["beam"]
}
