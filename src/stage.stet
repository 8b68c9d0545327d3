// Takes a plan's members out one at a time, for as long as the frame stays safe.
import ./load { Load, no_load }
import ./plan { Member, Plan }
import ./sharing { Share, share_out }

// The frame after some of its plan's removals. Tables and pictures are made from a Stage, so these
// claims hold for every step that is shown.
pub type Stage {
  pub readonly plan: Plan,
  // How many members have been removed. Step 0 is the intact frame.
  pub readonly step: Size,
  // These two have an item for each of the plan's members.
  pub readonly loads: List<Load>,
  pub readonly is_standing: List<Bool>,
}
  claim @step <= @plan.order.size
  claim @loads.size == @plan.members.size and @is_standing.size == @plan.members.size
  claim every at, stands in @is_standing { stands == not @plan.order[..@step].has(at) }
  // No member is above capacity.
  claim every at, load in @loads { load.is_within(@plan.members[at].capacity) }
  // A removed member carries nothing.
  claim every at in @plan.order[..@step] { identical(@loads[at], no_load) }

// What one removal did with its member's load.
pub data Handover { removed: Size, carried: Load, shares: List<Share> }

// A step that can't be taken.
pub data Halt { step: Size, danger: Danger }

pub type Danger =
  | overloaded(List<Overload>)
  | stranded(Load)  // The member carries this load, and has no neighbor left to take it.

// A member, and the load that would be too much for it.
pub data Overload { member: Size, load: Load }

fn find_overloads(members: [Member], loads: [Load]) -> List<Overload> {
  claim result.is_empty() == every at, load in loads { load.is_within(members[at].capacity) }

  var overloads = List<Overload>()
  for at, load in loads {
    if not load.is_within(members[at].capacity) { overloads.push(Overload { member: at, load }) }
  }

  overloads
}

pub fn Stage.intact(take plan: Plan) -> Stage {
  loads = plan.members.map(member => member.initial_load)
  overloads = find_overloads(plan.members, loads)
  if not overloads.is_empty() { fail Halt { step: 0, danger: :overloaded(overloads) } }

  is_standing = List.filled(loads.size, true)
  Stage { plan, step: 0, loads, is_standing }
}

pub fn Stage.is_last(self) -> Bool { @step == @plan.order.size }

// The members that are still standing and share a joint with this one.
fn Stage.neighbors(self, of: Size) -> List<Size> {
  ends = [@plan.members[of].from, @plan.members[of].to]
  var neighbors = List<Size>()
  for at, member in @plan.members {
    if at != of and @is_standing[at] and (ends.has(member.from) or ends.has(member.to)) {
      neighbors.push(at)
    }
  }

  neighbors
}

fn loads_after(loads: [Load], handover: Handover) -> List<Load> {
  claim result.size == loads.size
  claim identical(result[handover.removed], no_load)
  claim every at, load in loads {
    if at != handover.removed and not handover.shares.any(share => share.member == at) {
      identical(result[at], load)
    }
  }

  var after = copy loads
  for share in handover.shares { after[share.member] += share.load }
  after[handover.removed] = no_load
  after
}

// Removes the next member. If that isn't safe, it fails and changes nothing.
pub fn Stage.advance(edit self) -> Handover {
  require not @is_last()

  step = @step + 1
  removed = @plan.order[@step]
  carried = @loads[removed]
  neighbors = @neighbors(removed)
  if neighbors.is_empty() and carried != no_load { fail Halt { step, danger: :stranded(carried) } }

  handover = Handover { removed, carried, shares: share_out(carried, @plan.members, neighbors) }
  loads = loads_after(@loads, handover)
  overloads = find_overloads(@plan.members, loads)
  if not overloads.is_empty() { fail Halt { step, danger: :overloaded(overloads) } }

  @loads = loads
  @is_standing[removed] = false
  @step = step
  handover
}
