# Reviews

## 2027-01-07, at c00dbf8
One bug, in the pictures. I found no wrong load, table or halt.

### Tried
- 4,000 random plans, with lists, props and supports, against a model of my own in exact fractions. The
  exit codes, halts, tables of members and "removed now" marks all agreed. So did the ticket's 8 cases.
- Malformed lists, repeated JSON keys, a file cut short or doubled, extreme numbers, and odd names (markup,
  other scripts, 100,000 letters). Each was refused with exit 2, or gave well-formed pictures.
- Pictures in Chromium. Long headings in capitals fit, in two fonts.
- Piped and linked plans, a linked folder, a plan inside its folder, a full output, two runs at once, a
  killed run, and a plan replaced or a folder deleted during a run. Nothing was lost or mixed.
- A grid of 80,000 members: a list of 1,000 takes 1.3 s, and a list of them all 6 s. 1,000 steps on 2,000
  members take 6 s.

### Bug: a short member can't be seen in the pictures, even when it's the most used
**Input.** examples/annex.json, with a corbel 0.2 long. Add these to `joints`, `members` and `loads`:

    {"name": "K", "x": 17.2, "y": 4}
    {"name": "corbel", "from": "D1", "to": "K", "stiffness": 1,
     "capacity": {"axial": 100, "shear": 100, "moment": 100}}
    {"member": "corbel", "shear": 90}

**Right answer.** step-000.svg shows the corbel in the red of 90%. SPEC.md has each step "colored by how
close each member is to capacity", and NOTES.md says that a member with no room for a label keeps its
tooltip.

**What it did.** It exits with 0, and the frame is all blue and green, with nothing visible above 46.7%.
The corbel's line is in the file, but the circles of its two joints cover it. It has no label, and in
Chromium no pixel brings up its tooltip. Joint D1's name is also partly covered, so the two names read
"D K". The table and the picture's "Highest:" line do give the corbel's 90.0%. At 0.3 long, only a sliver
shows, and when it comes out in a list of four, that picture neither names it nor shows its dashes.

### For the owner to decide
These are gaps that README.md or NOTES.md names. I tried each, and each could hurt a user.

1. **A list can send a load to the ground from mid-air, and so pass an unsafe plan.** This is the open
   question in NOTES.md. A post stands on a support, and has a cantilever in two lengths, `inner` and
   `outer`. Every capacity is 100, the post carries 50 and `outer` carries 60.
   - `["outer", "inner"]` as two steps halts, with the post at 110%.
   - `[["outer", "inner"]]` hands the 60 to `(ground)`, leaves the post at 50%, and ends "Done".

   Likewise in annex-propped.json, `[["col-A2", "beam-AB2", "col-B2", "beam-BC2"]]` hands the whole load of
   the roof beam beam-AB2 to the ground, past the floor that still stands under it. I'd decide this first.
2. **At a tie, the order of a list's names can decide whether the plan passes.** Members a, b and c carry
   0.1, 0.2 and 0.3, and meet at the top of an unloaded post with a capacity of 0.6. `[["a", "b", "c"]]`
   halts (0.6000000000000001 > 0.6), and `[["c", "b", "a"]]` ends "Done".
3. Earlier tickets settled these, and they still behave as README.md says:
   - With five times its capacities, the annex ends "Done" with both floors standing on col-A1 alone.
   - Without supports, a portal ends "Done" with both columns out and its beam in the air.
   - A gap of 0.006 between a beam 5 long and its column is taken as meant, though a picture can't show it.
     The plan ends "Done", where the joined frame halts at 115%.
   - A member at 99% of all three of its capacities at once passes.
   - A refused plan leaves the last run's pictures in the folder.
