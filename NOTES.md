# Notes

## Rules that must always hold
A prop that has been installed counts as a member in all of these. In 7, 8 and 14, every prop does.

1. No step that I'm shown has a member above capacity.
2. If a step would overload a member, leave one with no path to the ground, leave a load with nothing to
   take it, or install a prop with nothing to bear on, the command stops before that step, and names the
   step and the member. It doesn't stop a plan that is safe, except that rounding may decide a tie:
   capacity has no tolerance, and a sum of loads isn't rounded to zero.
3. My order is accepted only if it removes known members, each at most once, and installs only props,
   each at most once and before it's removed. That holds whether a name is alone or in a list.
4. A member that has been removed carries no load in any later step, and a prop carries none before it's
   installed.
5. No load is lost or made up: a removed member's shares, with the ground's, add up to what it carried
   before the step, within the stated tolerance. Installing a prop changes no load.
6. A removed member's load goes to its standing neighbors alone, in proportion to their stiffness. The
   ground takes it only if the member ends at a support and there's no such neighbor. A member that comes
   out in the same step isn't standing, and takes no share.
7. A joint that no member uses changes nothing that is printed or drawn.
8. In a plan that is accepted, no member's end lies on another member unless they share that joint.
9. In a plan with supports, no step that I'm shown has a standing member without a path to the ground.
10. A plan with neither supports nor props is printed and drawn with no sign of either.
11. A list is taken whole or not at all: no step that I'm shown has only part of it removed.
12. The order of the names in a list changes no load, apart from rounding.
13. A plan with no list of two or more is printed and drawn with no sign of lists.
14. No plan that is accepted has a prop with a support at both ends.
15. No picture hides a standing member behind its joints.
16. No picture puts a joint's name nearer another joint than its own, or over another joint's name.

## Other rules
- A frame that is above capacity before any removal halts at step 0, with no picture.
- Even with no supports, a member with no load may be removed if it has no neighbor. Its table has a
  `(ground)` row, of zeros, only if it ends at a support.
- A neighbor that meets the removed member at both ends takes one share, not two.
- The report and standard error name all of a list's members, however many there are. Only a picture
  counts them.
- A plan is refused if it has no member, an unknown field, a name that's blank or has control
  characters, two joints or two members of one name, or a member whose ends are at the same point.
  Names are compared exactly.
- A plan that is itself one of the folder's step-NNN.svg files is refused, so that it isn't deleted.
- A plan with a joint that only looks joined is refused for that only if nothing else refuses it. The
  message names the first such member in the file, and the first joint in the file that lies on it.
  Props come after the members.
- A prop with a support at both ends is reported after any other fault but a joint that only looks joined.
- `"props": []` is the same as no props, and needs no supports. A null for either is refused.
- A link named step-NNN.svg is deleted like a picture, and what it leads to is left alone. If
  something of that name can't be deleted, the rest still are, and the run exits with 3.
- A run waits for any other run that is using the same folder.
- Forces are printed to three places, or to three digits if they're under 0.001, so only no force
  reads as 0.000. Utilizations have one place. Limits are checked before that rounding.
- On a shared line, members removed now get any labels that the standing ones leave. If the name of the
  one with the first right doesn't fit, the line has no label at all.
- A long member that's removed now is hidden by one that still stands on its line, apart from any label.
- Where no prop stands, a removed prop keeps its rungs: black if one was removed now, and otherwise gray.
- A very short prop's bow tie may cover its rungs. A short member removed earlier has no bow tie.
- A member's label is left out of the pictures where there's no room for it, or where it would hide
  nearly all of a member's line. Its tooltip remains.
- A joint that only a prop uses is in every picture, and is faint while no standing prop reaches it.
- The key explains supports only if the plan has some, and likewise props and short members.
