# Demolition Sequence Stress Frames

This command is for an engineer who plans a partial demolition, and has to show that a plane frame stays
safe as each member comes out. It takes the members out in your order, and hands each one's load to its
neighbors in proportion to their stiffness. A neighbor is a standing member that shares a joint with it.
The command prints a table and saves a picture for every step, and halts before any step that would put a
member above capacity.

## A first plan
A plan is a JSON file that gives a frame, the loads in its members and the order of removal. This one is
examples/portal.json. It has two columns and a beam, and takes the beam out.

```json
{
  "title": "Portal",
  "joints": [
    {"name": "A", "x": 0, "y": 0}, {"name": "B", "x": 0, "y": 3},
    {"name": "C", "x": 5, "y": 3}, {"name": "D", "x": 5, "y": 0}
  ],
  "members": [
    {"name": "west", "from": "A", "to": "B", "stiffness": 3,
     "capacity": {"axial": 400, "shear": 60, "moment": 90}},
    {"name": "beam", "from": "B", "to": "C", "stiffness": 2,
     "capacity": {"axial": 150, "shear": 80, "moment": 120}},
    {"name": "east", "from": "C", "to": "D", "stiffness": 1,
     "capacity": {"axial": 400, "shear": 60, "moment": 90}}
  ],
  "loads": [
    {"member": "west", "axial": -120},
    {"member": "beam", "shear": 40, "moment": 80}
  ],
  "order": ["beam"]
}
```

Build the command, and give it the plan and a folder for the pictures:

```sh
stet build
tmp/main examples/portal.json tmp/steps
```

It prints this report:

```text
Portal
The shares of each removed load add up to it, within a relative tolerance of 1e-9.

== Step 0 of 1: intact frame

member    axial   shear  moment  utilization  set by
west    120.000   0.000   0.000        30.0%  axial
beam      0.000  40.000  80.000        66.7%  moment
east      0.000   0.000   0.000         0.0%

== Step 1 of 1: remove beam

handed to        share  axial   shear  moment
west             75.0%  0.000  30.000  60.000
east             25.0%  0.000  10.000  20.000
(sum of shares)         0.000  40.000  80.000
(removed load)          0.000  40.000  80.000

member    axial   shear  moment  utilization  set by
west    120.000  30.000  60.000        66.7%  moment
beam      0.000   0.000   0.000      removed
east      0.000  10.000  20.000        22.2%  moment

Done. No member is above capacity at any step.
```

The west column is three times as stiff as the east one, so it takes three quarters of the beam's load.
A member's utilization is the largest of its three ratios of force to capacity, and "set by" names that
force. The folder tmp/steps now has step-000.svg, which shows the intact frame, and step-001.svg. In both,
each member is colored by its utilization.

## What it doesn't check
- The command only applies its sharing rule, and doesn't solve for equilibrium.
- If the plan has supports, the command checks that every standing member has a path to the ground. **That
  doesn't show that a frame is stable,** since a whole floor that hangs from one column has such a path.
  Without supports, nothing checks that what's left stays attached to the ground.
- **A member with no entry in `loads` carries nothing, and there's no warning.** The east column above starts
  that way. An entry that is left out by mistake can make an unsafe plan end with "Done", and so can two
  entries whose signs cancel. Only the zeros in the report and the pictures show it.
- Each force is compared with its own capacity alone. A design code's combined check would be stricter.

## Running it
The command exits with 0 if every step was taken, 1 if it halted, 2 for a bad plan or command line, and 3
if its output couldn't be written.

A run first deletes the folder's step-NNN.svg files, so that an old picture can't pass for a step that is
now refused. A bad plan leaves the folder as it was, with the last run's pictures still in it.

The other plans in examples/ are for a two-story annex. In annex.json, its east bay comes down safely in
four steps. In annex-unsafe.json, the fourth step would overload a beam:

```sh
tmp/main examples/annex-unsafe.json tmp/steps
```

That run saves steps 0 to 3, and its report ends with:

```text
== HALTED before step 4 of 4: remove col-C1

beam-BC1 would be at 108.0% of its axial capacity: 345.634 > 320.000
```

## Writing a plan
Every plan has `joints`, `members`, `loads` and `order`. It may also have a `title`, `supports` and `props`.

### Numbers and loads
- Use any consistent units, with y upward. Stiffnesses and capacities are from 1e-30 to 1e30, and other
  numbers are within ±1e30.
- The `loads` are the forces in the intact frame's members, and not loads at joints. A force that is left
  out of an entry is 0.
- A member's entries are added up with their signs, and then the signs are dropped, so a share never
  relieves the member that takes it. The sum isn't rounded to zero: 1.1, 2.2 and -3.3 leave a load of
  4.44e-16.
- A utilization of 100% is allowed, and capacity has no tolerance. Numbers are kept to about 16 digits, so
  rounding may decide a tie either way. For example, a share of 11/20 of 100 halts at a capacity of 55.
- Without supports, a run also halts if a loaded member has no neighbor left to take its load, so such a
  plan can't clear a loaded frame entirely.

### Joints
- Members are joined only where they name the same joint, so a frame that only looks joined is refused.
  That's when a member's end lies on another member, and isn't one of that member's two named ends. To mend
  it, join them at one named joint, which may mean splitting a member, or move them apart.
- A joint lies on a member if it's less than a thousandth of the member's length from its nearest point,
  ends included. Rounding may decide at that very distance. The rule also refuses a member that is joined
  to one over a thousand times as long, since its other end lies on that one.
- A wider gap is taken as meant, as at an expansion joint, and no load crosses it. Members may also cross
  without being joined, as X braces do, or run between the same two joints.
- A joint that no member uses, such as a survey's origin, may be anywhere and isn't drawn. Its name must
  still be unique. A joint whose members have all been removed is still drawn.

### Supports
The `supports` are the joints that stand on the ground, as in `"supports": ["A", "D"]`, and they're drawn as
triangles. The list must name at least one, each just once, and only joints that a member or a prop uses.
- A standing member has a path to the ground if it ends at a support, or shares a joint with a member that
  has one. The run halts before any step, step 0 included, that would leave a standing member without one,
  whether it's loaded or not.
- A removed member that ends at a support, and has no neighbor that stays, hands its whole load to the
  ground, in a row named `(ground)`. The ground takes nothing from any other member.
- A neighbor takes a share even if it meets a column only at its foot. So a member between two supports,
  such as a ground beam, takes part of that column's load, though it holds nothing up. The members above
  then get less, and may look safer than they are.

### Props
A prop is a temporary member, which the order puts in and may take out again. Props are written as members
are, and are drawn with rungs. The plan annex-propped.json makes the unsafe annex safe. It stands the annex
on its four feet, and props joint C1 before the column under it comes out:

```json
"supports": ["A0", "B0", "C0", "D0"],
"props": [
  {"name": "P1", "from": "D0", "to": "C1", "stiffness": 50,
   "capacity": {"axial": 600, "shear": 100, "moment": 100}}
],
"order": ["brace-1", "brace-2", "col-B1", {"install": "P1"}, "col-C1"]
```

P1 takes 35.7% of the column's load, which leaves beam-BC1 at 90.6%. The report ends with:

```text
Done. No member is above capacity at any step.
Every standing member has a path to the ground at every step.
Props left standing: P1.
```

- A plan with props needs supports, and a prop can't have entries in `loads`.
- Installing a prop is a numbered step. The prop starts with no load, and no other load changes. Until
  then it takes no share, holds nothing, and isn't listed or drawn. It need never be installed.
- As it goes in, each end must be a support or an end of a standing member, or the run halts.
- Once in, it's a standing member like any other, and is listed after the members. A later `"P1"` in the
  order removes it. It can go in once, and come out once.
- A plan is refused if a prop has a support at both ends, installed or not, since that prop would take
  shares and hold nothing up. The message names the first one.
- The rules on names, ends, used joints and joints that lie on a member count every prop, installed or not.

### Lists
An entry in the order may be a list of members or installed props, which come out in one step. The plan
annex-listed.json takes both of the annex's braces out together:

```json
"order": [["brace-1", "brace-2"], "col-B1", {"install": "P1"}, "col-C1"]
```

The report then has a table of shares for each brace. That step begins:

```text
== Step 1 of 4: remove brace-1, brace-2

From brace-1:
handed to        share   axial  shear  moment
col-A1           28.6%  24.286  0.000   0.000
```

- Each member's load, as it was before the step, goes to its neighbors that stay. Members of one list hand
  nothing to one another, so the loads can differ from those after taking the same members out one by one.
  The order of the names changes no load, apart from rounding.
- If all of a member's neighbors are in the list, it has none. Unless it ends at a support, the run then
  halts if it has a load, as when both lengths of a cantilever are listed. Take such a member out in an
  earlier step, while it still has a neighbor. With no load, it may go with the rest.
- Only the frame that the whole list leaves is checked, and a halt comes before the whole step. If some
  loads have nothing to take them, the halt lists just those, by member.
- The picture draws them all as removed now. Its heading names up to three, and counts any more.
- A list can't be empty, or hold anything but names. A name in it is refused wherever it would be on its
  own, and a list of one is the same as that name alone.
- A list of 1,000 in a frame of 80,000 members takes about two seconds. But each neighbor of each one has a
  row, so if all 80,000 met at one joint, that step's tables would run to gigabytes.

## Reading the pictures
- A short member has a bow tie across its middle, above the joints, with its color and its tooltip. That's
  a member drawn under 40 pixels long, or a little more if it hangs from a support or meets another short
  one. One that's removed now has a larger bow tie, in black. Joints stay where they are.
- Where short members crowd one spot, the most used shows on top, and may hide the others. Go by the table
  for those.
- A joint's name is nearer that joint than any other, and clear of other names, labels and bow ties. It is
  tried in eight directions, up to 50 pixels away. Where there's no such place, the name is left out, and
  is the joint's tooltip instead. In a tight crowd, other joints and bow ties may cover that joint.
- Members between the same two joints share one line, which has the color and the tooltip of the most used
  standing one. That one also has the first right to a label. If any prop stands there, the rungs have the
  color of the most used standing prop. Ties go to the first in the table.

## What is proved, and what is only tested
The proofs cover the plan and the steps that the command works out. Turning those into tables, messages and
pictures is only tested. The proofs are about floating-point numbers, which may differ in their last digits
from the same sums done on paper. It isn't proved that the command never crashes.

### Proved of the plan, once its JSON has been decoded
- The plan that is followed is the file's. It has the file's supports and order, and just its used joints.
  Each member and prop has the name, ends, stiffness and capacity that the file gives it. A member starts
  with the sum of its own loads, without the sign. That sum relies on Stet's `math.exact_sum`.
- A plan is accepted exactly when its names are known and not repeated, each member's ends are apart, no
  joint only looks joined, its supports are used joints, and its props and order follow the rules above.
  So an order removes only known members, each at most once, alone or in a list. It installs only props,
  each at most once and before it's removed. No prop has a support at both ends.
- The search for a joint that only looks joined misses none, and finds the first such member and joint in
  the file. A joint at the very point of a member's end always counts as lying on it. That the limit is a
  thousandth of the member's length is only tested.

### Proved of every step that is shown
- The steps are the plan's, in order and once each, and a run exits with 0 only after the last.
- No member is above capacity, and no force is negative.
- A removed member carries no load, and nor does a prop that isn't yet installed.
- A list is taken whole or not at all. Every member that this step or an earlier one removes is out, and
  no other has been removed.
- In a plan with supports, every standing member has a path to the ground.
- A member's utilization is the largest of its three ratios, is from 0 to 100%, and names the force that
  sets it.

### Proved of each removed load
- It goes to the neighbors that stay standing, and to no other member. Each one's share is the load before
  the step, times its part of their total stiffness. A member that stays gains just its shares, so it never
  carries less than before.
- The shares add up to each force that the member carried, within a billionth (1e-9) of that force, however
  many neighbors there are. For a force under 1e-10, the proof allows an error of 1e-19.
- The ground takes a load only from a member that ends at a support, alone or in a list. It does so exactly
  when no neighbor of that member stays, and then takes all of it.
- The order of a list's names changes no share in that step. It does change the order in which a member's
  shares are added to its load. That this only changes the rounding is tested, not proved. At a tie with
  capacity, that can be enough for one order of the names to halt and another to pass.

### Proved of props and halts
- A prop goes in exactly when both of its ends have something to bear on, and that changes no load.
- A run halts only for a step that would overload a member, leave one with no path to the ground, install
  a prop with nothing to bear on, or remove a loaded member that has no neighbor left and doesn't end at a
  support.
- A halt has that step's number, and lists just what is at fault: every member that would be overloaded or
  have no path to the ground, or each end of the prop that has nothing to bear on. But if any loads have
  nothing to take them, it lists only those, in the list's order.

### Checked at every step, as it runs
For each force that is shared out, however small, the exact sum of the shares is within a billionth of that
force (plus 1e-300, for underflow). If it weren't, the command would crash before showing the step.

### Only tested
- Decoding the JSON is only tested. That is what refuses an unknown field, a number out of range, empty
  supports, and a list that is empty or holds anything but names.
- So is all that is printed and drawn: numbers, messages, closing lines, headings, colors, labels and
  marks, and leaving out the props that aren't yet installed. Whole runs on generated plans, with and
  without supports, props and lists, are compared with a plain model, down to each printed number and each
  member's line, color and label.
- Tests check that a member can be seen, however short it is. They paint a picture's shapes in order, and
  count the pixels that have its color and tooltip.
- Tests check that each joint's name is nearest its own joint, and clear of the others. Widths of text are
  guessed, since the viewer chooses the font.
- Tests cover the exit codes 1, 2 and 3, which of several faults is reported, and saving and replacing the
  pictures.
- Scripts check that a frame of 80,000 members takes only seconds to read, and seconds a step.
