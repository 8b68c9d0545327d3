# Notes

## Rules that must always hold
1. No step that I'm shown has a member above capacity.
2. If a removal would overload a member, the command stops before that step, and names the step and
   the member. It doesn't stop a plan that is safe, except that rounding may decide a tie: capacity has
   no tolerance, and a sum of loads isn't rounded to zero.
3. My removal order is accepted only if it names known members, each at most once.
4. A member that has been removed carries no load in any later step.
5. No load is lost or made up: a step's shares add up to what the removed member carried, within the
   stated tolerance.
6. A removed member's load goes to its standing neighbors alone, in proportion to their stiffness.
7. A joint that no member uses changes nothing that is printed or drawn.
8. In a plan that is accepted, no member's end lies on another member unless they share that joint.

## Other rules
- A frame that is above capacity before any removal halts at step 0, with no picture.
- A member with no load may be removed even if it has no neighbor.
- A neighbor that meets the removed member at both ends takes one share, not two.
- A plan is refused if it has no member, an unknown field, a name that's blank or has control
  characters, two joints or two members of one name, or a member whose ends are at the same point.
  Names are compared exactly.
- A plan that is itself one of the folder's step-NNN.svg files is refused, so that it isn't deleted.
- A plan with a joint that only looks joined is refused for that only if nothing else refuses it. The
  message names the first such member in the file, and the first joint in the file that lies on it.
- A link named step-NNN.svg is deleted like a picture, and what it leads to is left alone. If
  something of that name can't be deleted, the rest still are, and the run exits with 3.
- A run waits for any other run that is using the same folder.
- Forces are printed to three places, or to three digits if they're under 0.001, so only no force
  reads as 0.000. Utilizations have one place. Limits are checked before that rounding.
- Members between the same two joints are drawn on one line, which has the color of the most used.
- A member's label is left out of the pictures where there's no room for it. Its tooltip remains.
