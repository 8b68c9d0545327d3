# Reviews

## 2027-01-07, at c00dbf8
One bug, in the pictures. I found no wrong load, table or halt.

### Tried
- 4,000 random plans, with lists, props and supports, against a model of my own in exact fractions. The
  exit codes, halts, tables of members and "removed now" marks all agreed. So did the ticket's 8 cases.
- Malformed lists, repeated JSON keys, a file cut short or doubled, extreme numbers, and odd names (markup,
  other scripts, 100,000 letters). Each was refused with exit 2, or gave well-formed pictures.
- Pictures in Chromium. Long headings in capitals fit, in two fonts.
- Piped and linked plans, a linked folder, a plan inside its folder, a full output, two runs at once, a
  killed run, and a plan replaced or a folder deleted during a run. Nothing was lost or mixed.
- A grid of 80,000 members: a list of 1,000 takes 1.3 s, and a list of them all 6 s. 1,000 steps on 2,000
  members take 6 s.

### Bug: a short member can't be seen in the pictures, even when it's the most used
**Input.** examples/annex.json, with a corbel 0.2 long. Add these to `joints`, `members` and `loads`:

    {"name": "K", "x": 17.2, "y": 4}
    {"name": "corbel", "from": "D1", "to": "K", "stiffness": 1,
     "capacity": {"axial": 100, "shear": 100, "moment": 100}}
    {"member": "corbel", "shear": 90}

**Right answer.** step-000.svg shows the corbel in the red of 90%. SPEC.md has each step "colored by how
close each member is to capacity", and NOTES.md says that a member with no room for a label keeps its
tooltip.

**What it did.** It exits with 0, and the frame is all blue and green, with nothing visible above 46.7%.
The corbel's line is in the file, but the circles of its two joints cover it. It has no label, and in
Chromium no pixel brings up its tooltip. Joint D1's name is also partly covered, so the two names read
"D K". The table and the picture's "Highest:" line do give the corbel's 90.0%. At 0.3 long, only a sliver
shows, and when it comes out in a list of four, that picture neither names it nor shows its dashes.

### For the owner to decide
These are gaps that README.md or NOTES.md names. I tried each, and each could hurt a user.

1. **A list can send a load to the ground from mid-air, and so pass an unsafe plan.** This is the open
   question in NOTES.md. A post stands on a support, and has a cantilever in two lengths, `inner` and
   `outer`. Every capacity is 100, the post carries 50 and `outer` carries 60.
   - `["outer", "inner"]` as two steps halts, with the post at 110%.
   - `[["outer", "inner"]]` hands the 60 to `(ground)`, leaves the post at 50%, and ends "Done".

   Likewise in annex-propped.json, `[["col-A2", "beam-AB2", "col-B2", "beam-BC2"]]` hands the whole load of
   the roof beam beam-AB2 to the ground, past the floor that still stands under it. I'd decide this first.
2. **At a tie, the order of a list's names can decide whether the plan passes.** Members a, b and c carry
   0.1, 0.2 and 0.3, and meet at the top of an unloaded post with a capacity of 0.6. `[["a", "b", "c"]]`
   halts (0.6000000000000001 > 0.6), and `[["c", "b", "a"]]` ends "Done".
3. Earlier tickets settled these, and they still behave as README.md says:
   - With five times its capacities, the annex ends "Done" with both floors standing on col-A1 alone.
   - Without supports, a portal ends "Done" with both columns out and its beam in the air.
   - A gap of 0.006 between a beam 5 long and its column is taken as meant, though a picture can't show it.
     The plan ends "Done", where the joined frame halts at 115%.
   - A member at 99% of all three of its capacities at once passes.
   - A refused plan leaves the last run's pictures in the folder.

## 2027-01-07, at dea5780
A second look at the same code, where the review above didn't go. Two small bugs, both in the pictures. I
found no wrong load, table or halt. The short member's bug above is still open.

### Tried
- 3,000 random plans, with forces scaled by 1e-20 to 1e25, survey coordinates, and joints 1% either side of
  the limit for lying on a member. A model of my own in exact fractions agreed with each refusal, handover
  table, overload line, label, tooltip and "Highest:" line.
- 1,104 of those with no list, through the build from before lists (b1a0d78), and again with each name as a
  list of one. The reports and pictures were the same, byte for byte.
- A null, string or NaN for a force, malformed installs, deep nesting, a byte order mark, UTF-16, Latin-1,
  and invisible characters in names. Each was accepted where it's valid, or refused with exit 2.
- Folders with `..`, line breaks or bytes that aren't UTF-8, a limit on file size, and the program piped
  into itself. No partial picture was left, and nothing hung.
- In Chromium: a roof truss, an expansion joint, props beside members and beside each other, and long
  titles and single names in capitals, which fit.
- 80,000 members with 40,000 props, a million load entries, every joint a support, or a halt that names
  them all. Each took 2 to 7 s. Clearing them in 20 lists took 27 s.

### Bug 1: at an expansion joint, the picture gives two joints each other's names
**Input.** Two portals, whose inner columns are 0.3 apart:

    {"joints": [
      {"name": "A0", "x": 0, "y": 0}, {"name": "A1", "x": 0, "y": 4},
      {"name": "B0", "x": 6, "y": 0}, {"name": "B1", "x": 6, "y": 4},
      {"name": "C0", "x": 6.3, "y": 0}, {"name": "C1", "x": 6.3, "y": 4},
      {"name": "D0", "x": 12, "y": 0}, {"name": "D1", "x": 12, "y": 4}],
     "supports": ["A0", "B0", "C0", "D0"], "members": [...], "loads": [], "order": []}

The members are col-A (A0 to A1), col-B, col-C and col-D likewise, beam-AB (A1 to B1) and beam-CD (C1 to
D1). Each has a stiffness of 1 and capacities of 100.

**Right answer.** B1 is named at the top of col-B, and C1 at the top of col-C. README.md allows expansion
joints, and no load crosses one, so it matters which side a prop or a beam is said to be on.

**What it did.** In step-000.svg, "C1" is directly above B1's circle, and "B1" is directly above C1's. Both
are easy to read, and nothing shows that they're swapped. "B0" is directly above C0's circle, too. With a
gap of 0.05, the two at the top are still on the wrong sides, and "C0" is printed over "B0".

### Bug 2: a standing prop's rungs take the color of another prop, even a removed one
**Input.** examples/annex-propped.json, with a copy of P1 named P2 after it in `props`. P2 goes in first,
and P1 then replaces it:

    "order": ["brace-1", "brace-2", "col-B1", {"install": "P2"}, {"install": "P1"}, "P2", "col-C1"]

**Right answer.** In step-007.svg, P1 stands at 33.3%, so its rungs are the green of its line. NOTES.md says
that a prop between the same joints as another member "still has its rungs, in its own color".

**What it did.** The only rungs that show are in the gray of "removed earlier". So the prop that holds up C1
looks like a permanent brace, where a prop used to be. With P2 listed first in `props`, they're green.

It also happens with both standing. Leave `"P2"` out of that order and install P1 first, with axial
capacities of 200 for P1 and 3,000 for P2. P1 is at 73.7%, and its rungs are the blue of P2's 4.9%. The
line's color and the tables are right in both cases.

### For the owner to decide
These are gaps that README.md or NOTES.md names, and that the review above doesn't list.

1. **A prop that lies flat on the ground makes the unsafe annex pass.** In annex-propped.json, change P1's
   `"to"` from C1 to C0, a slip of one character. It now joins two supports, and holds nothing up. But it
   meets col-C1 at its foot, so it takes the same 35.7%, and the run ends "Done" with beam-BC1 at 90.6%.
   Without it, the plan halts at 108.0%. That follows the sharing rule. Should a prop between two supports
   be refused, or take no share? I'd decide this first.
2. **A missing or opposite load entry passes with no warning.** annex-unsafe.json ends "Done" if col-C1's
   entry is left out of `loads`. It also does if a second load case of `"axial": 560` is added for col-C1,
   which cancels its -560. Only the zeros in the report and pictures show it.
3. **Where two members share a line and one label, it can be the wrong one's.** Take bug 2's standing props,
   with their capacities exchanged. The orange line of P2, at 73.7%, is labeled "P1 4.9%", and P2 has no
   label. A prop beside a beam with a long name is likewise labeled only with the beam's "removed".
4. With 80,000 members between the same two joints, a list of 1,000 takes 56 s and 10 GB of memory. No real
   frame is like that, and README.md warns of the tables' size.
