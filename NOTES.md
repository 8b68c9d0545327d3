# Notes

## Open questions about the spec
- **What are "the loads on it"?** The spec asks for no structural analysis, so a load is taken to be
  the axial force, shear and moment in one member of the intact frame. Loads at joints aren't read.
- **May loads cancel?** A sign depends on which way a member was drawn, so adding one member's signed
  load to another's could relieve it by accident. The safer reading is used: a member's own loads
  are added with their signs, and from then on only the size of each force counts.
- **Do the three forces interact?** Each is compared with its own capacity, and utilization is the
  largest of the three ratios. A design code's combined check would be stricter.
- **What if a loaded member has no neighbor left?** Its load would vanish, so the command stops
  before that step, as it does for an overload. A plan therefore can't clear a loaded frame entirely.
- **Must what's left stay attached to the ground?** The spec has no supports, so nothing checks that.

## Rules that must always hold
1. No step that I'm shown has a member above capacity.
2. If a removal would overload a member, the command stops before that step, and names the step and
   the member. It doesn't stop a plan that is safe.
3. My removal order is accepted only if it names known members, each at most once.
4. A member that has been removed carries no load in any later step.
5. No load is lost or made up: a step's shares add up to what the removed member carried, within the
   stated tolerance.
6. A removed member's load goes to its standing neighbors alone, in proportion to their stiffness.

## Other rules
- A frame that is above capacity before any removal halts at step 0, with no picture.
- A member with no load may be removed even if it has no neighbor.
- A neighbor that meets the removed member at both ends takes one share, not two.
- Capacity has no tolerance: a load that is over by one rounding error halts the run.
- A plan is refused if it has no member, an unknown field, a name that's blank or has control
  characters, two joints or two members of one name, or a member whose ends are at the same point.
  Names are compared exactly. A refused plan leaves the folder as it was.
- A plan that is itself one of the folder's step-NNN.svg files is refused, so that it isn't deleted.
- A link named step-NNN.svg is deleted like a picture, and what it leads to is left alone. If
  something of that name can't be deleted, the rest still are, and the run exits with 3.
- A run waits for any other run that is using the same folder.
- Forces are printed to three places, or to three digits if they're under 0.001, so only no force
  reads as 0.000. Utilizations have one place. Limits are checked before that rounding.
- A member's label is left out of the pictures where there's no room for it. Its tooltip remains.
