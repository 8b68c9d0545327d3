# Demolition Sequence Stress Frames

Takes the members of a plane frame out in a planned order. Each one's load goes to its neighbors (the
standing members that share a joint with it) in proportion to their stiffness. Every step is saved as
an SVG picture, colored by utilization, and printed as a table. The command halts before any step that
would put a member above capacity.

It only applies that sharing rule. It doesn't solve for equilibrium, or check stability or supports.

## Running it
    stet build
    tmp/main examples/annex.json tmp/steps
    tmp/main examples/annex-unsafe.json tmp/steps

The first plan saves step-000.svg (the intact frame) to step-004.svg. The second saves steps 0 to 3,
and ends with:

    == HALTED before step 4 of 4: remove col-C1

    beam-BC1 would be at 108.0% of its axial capacity: 345.634 > 320.000

A run first deletes the folder's step-NNN.svg files, so that an old picture can't pass for a step that
is now refused. It exits with 0 if every step was taken, 1 if it halted, 2 for a bad plan or command
line, and 3 if output couldn't be written.

## A plan
```json
{
  "title": "Portal",
  "joints": [
    {"name": "A", "x": 0, "y": 0}, {"name": "B", "x": 0, "y": 3},
    {"name": "C", "x": 5, "y": 3}, {"name": "D", "x": 5, "y": 0}
  ],
  "members": [
    {"name": "west", "from": "A", "to": "B", "stiffness": 3,
     "capacity": {"axial": 400, "shear": 60, "moment": 90}},
    {"name": "beam", "from": "B", "to": "C", "stiffness": 2,
     "capacity": {"axial": 150, "shear": 80, "moment": 120}},
    {"name": "east", "from": "C", "to": "D", "stiffness": 1,
     "capacity": {"axial": 400, "shear": 60, "moment": 90}}
  ],
  "loads": [
    {"member": "west", "axial": -120},
    {"member": "beam", "shear": 40, "moment": 80}
  ],
  "order": ["beam"]
}
```
- Use any consistent units, with y upward. Stiffnesses and capacities are from 1e-30 to 1e30, and
  other numbers are within ±1e30. The title is optional, and a force left out of a load is 0.
- `loads` are the forces in the intact frame's members. A member's entries are added up exactly,
  and then **signs are dropped**, so a share never relieves the member that takes it.
- Utilization is the largest of a member's three ratios of force to capacity. 100% is allowed.
- It also halts if a loaded member has no neighbor left to take its load.

## What's proved, checked and tested
**Proved**, of the floating-point loads that the command works out:
- Every step that is handed over to be drawn or printed has no member above capacity, and no load on
  a member that has been removed.
- After a removal, each neighbor has its old load plus the removed load times its part of the
  neighbors' total stiffness. The other standing members are unchanged. Adding up that total is only
  tested.
- A removal is refused only if it would overload a member, or leave a load with no neighbor. The
  refusal has that step's number, and each member that it lists really would be overloaded. That it
  lists all of them is only tested.
- A removal order is accepted only if it names known members, each at most once.

**Checked at every step, as it runs:** for each force, the shares add up to what the removed member
carried, within 1e-9 of that force (plus 1e-300, for underflow).

**Only tested:** reading the plan's joints, members and loads; utilizations, tables, messages and exit
codes; the pictures and their colors; and saving and replacing them. Generated demolitions are compared
with a plain model.
