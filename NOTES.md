# Notes

## Rules that must always hold
A prop that has been installed counts as a member in all of these. In 6 and 7, every prop does.

1. No step that I'm shown has a member above capacity or, in a plan with supports, a standing member with
   no path to the ground. If a step would lead to either, leave a load with nothing to take it, or install
   a prop with nothing to bear on, the command stops before that step, and names the step and the member.
   It doesn't stop a plan that is safe, except that rounding may decide a tie.
2. My order is accepted only if it removes known members, each at most once, and installs only props,
   each at most once and before it's removed. That holds whether a name is alone or in a list.
3. A member that has been removed carries no load in any later step, and a prop carries none before it's
   installed.
4. No load is lost or made up. A removed member's load goes to the neighbors that stay standing, and to no
   other member, in proportion to their stiffness. The ground takes it only if the member ends at a support
   and there's no such neighbor. The shares, with the ground's, add up to what the member carried before
   the step, within the stated tolerance. Installing a prop changes no load.
5. A list is one step, which is taken whole or not at all. Its members hand nothing to one another, and the
   order of their names changes no load, apart from rounding.
6. In a plan that is accepted, no member's end lies on another member unless they share that joint, and no
   prop has a support at both ends.
7. A joint that no member uses changes nothing that is printed or drawn.
8. No picture hides a standing member behind its joints, or puts a joint's name nearer another joint than
   its own, or over another joint's name.

## Other rules
### Plans
- A plan is refused if it has no member, a name that's blank or has control characters, two joints or two
  members of one name, or a member whose ends are at the same point. Names are compared exactly.
- `"props": []` is the same as no props, and needs no supports. A null for `props` or `supports` is refused.
- A plan that is itself one of the folder's step-NNN.svg files is refused, so that it isn't deleted.
- A refusal gives just one fault. These three come after all others, in this order: a prop with a support
  at both ends, a plan that is one of the folder's pictures, and a joint that only looks joined. For the
  last, the props count as coming after the members.

### Steps and the report
- A frame that is above capacity before any removal halts at step 0, with no picture.
- Even with no supports, a member with no load may be removed if it has no neighbor. Its table has a
  `(ground)` row, of zeros, only if it ends at a support.
- A neighbor that meets the removed member at both ends takes one share, not two.
- The report and standard error name all of a list's members, however many there are.
- Forces are printed to three places, or to three digits if they're under 0.001, so only no force
  reads as 0.000. Utilizations have one place. Limits are checked before that rounding.

### The folder
- A link named step-NNN.svg is deleted like a picture, and what it leads to is left alone. If
  something of that name can't be deleted, the rest still are, and the run exits with 3.
- A run waits for any other run that is using the same folder.

### Pictures
- If members tie for the highest utilization, the "Highest:" line names the last of them in the table.
- On a shared line, members removed now get any labels that the standing ones leave. If the name of the
  one with the first right doesn't fit, the line has no label at all.
- A long member that's removed now is hidden by one that still stands on its line, apart from any label.
- Where no prop stands, a removed prop keeps its rungs: black if one was removed now, and otherwise gray.
- A very short prop's bow tie may cover its rungs. A short member removed earlier has no bow tie.
- A member's label is left out where there's no room for it, or where it would hide nearly all of a
  member's line. Its tooltip remains.
- A joint that only a prop uses is in every picture, and is faint while no standing prop reaches it.
- The key explains supports only if the plan has some, and likewise props and short members.
