// Takes a plan's steps one at a time, for as long as the frame stays safe.
import ./grounding {
  adding_keeps_held, alone_is_on_support, are_unheld, ends_at_support, find_unheld, is_held,
  shares_joint,
}
import ./load { Load, Utilization, no_load, share_never_relieves }
import ./names { has_no_repeats }
import ./order { Action }
import ./plan { Member, Plan }
import ./sharing { Share, adds_up, is_conserved, share_out, total_stiffness }

// The frame after some of its plan's steps. Tables and pictures are made from a Stage, so these
// claims hold for every step that is shown.
pub type Stage {
  pub readonly plan: Plan,
  // How many steps have been taken. Step 0 is the intact frame.
  pub readonly step: Size,
  // These three have an item for each of the plan's members.
  pub readonly loads: List<Load>,
  pub readonly is_standing: List<Bool>,
  // True of a prop that hasn't been installed, which is neither standing nor removed.
  pub readonly is_waiting: List<Bool>,
}
  claim @step <= @plan.order.size
  claim @loads.size == @plan.members.size and @is_standing.size == @plan.members.size
  claim @is_waiting.size == @plan.members.size
  claim every at, waits in @is_waiting {
    waits == (@plan.members[at].is_prop and not @plan.order[..@step].has(:install(at)))
  }
  claim every at, stands in @is_standing {
    stands == not (@is_waiting[at] or @plan.order[..@step].has(:remove(at)))
  }
  // No member is above capacity.
  claim every at, load in @loads { load.is_within(@plan.members[at].capacity) }
  // If the plan has supports, every standing member has a path to the ground.
  claim if @plan.supports.size > 0 {
    every at, stands in @is_standing {
      if stands { is_held(@plan, @is_standing, at) }
    }
  }
  // No force is negative, so no share can cancel a load.
  claim every load in @loads { load.is_in_range() }
  // A removed member carries nothing, and nor does a prop that hasn't been installed.
  claim every at, stands in @is_standing { stands or identical(@loads[at], no_load) }

// What one removal did with its member's load.
pub data Handover { removed: Size, carried: Load, shares: List<Share>, to_ground: Load? = none }

// Whether the shares, with the ground's, add up to what the removed member carried.
spec fn Handover.is_complete(self) -> Bool {
  match @to_ground {
    none => is_conserved(@shares, @carried) and adds_up(@shares, @carried)
    some(load) => @shares.is_empty() and identical(load, @carried)
  }
}

// A step that can't be taken.
pub data Halt { step: Size, danger: Danger }

pub type Danger =
  | unsafe(overloads: List<Overload>, unheld: List<Size>)  // One of these may be empty.
  | stranded(Load)  // The member carries this load, and has no neighbor or ground to take it.
  | no_bearing(List<Size>)  // The prop would have nothing to bear on at these joints.

// A member, and the load that would be too much for it.
pub data Overload { member: Size, load: Load }

// Whether `overloads` has each member that `loads` puts above capacity, once, and no other.
spec fn are_overloads(overloads: [Overload], members: [Member], loads: [Load]) -> Bool {
  loads.size == members.size
    and (every overload in overloads {
      overload.member < loads.size
        and identical(overload.load, loads[overload.member])
        and not overload.load.is_within(members[overload.member].capacity)
    })
    and (every at, load in loads {
      load.is_within(members[at].capacity) or any overload in overloads { overload.member == at }
    })
    and every at in 1..overloads.size { overloads[at - 1].member < overloads[at].member }
}

fn find_overloads(members: [Member], loads: [Load]) -> List<Overload> {
  proved require loads.size == members.size
  claim result.is_empty() == every at, load in loads { load.is_within(members[at].capacity) }
  claim are_overloads(result, members, loads)

  var overloads = List<Overload>()
  for at, load in loads {
    invariant are_overloads(overloads, members[..at], loads[..at])

    if not load.is_within(members[at].capacity) { overloads.push(Overload { member: at, load }) }
  }

  overloads
}

// Fails if a step would leave the frame with a member that is above capacity, or isn't held.
fn refuse_unsafe(plan: Plan, step: Size, loads: [Load], is_standing: [Bool]) {
  proved require loads.size == plan.members.size, is_standing.size == plan.members.size

  overloads = find_overloads(plan.members, loads)
  unheld = find_unheld(plan, is_standing)
  if not overloads.is_empty() or not unheld.is_empty() {
    fail Halt { step, danger: :unsafe(overloads, unheld) }
  }
}

pub fn Stage.intact(take plan: Plan) -> Stage {
  spec standing = (old plan).members.map(member => not member.is_prop)
  claim succeeds
    == ((every member in plan.members { member.initial_load.is_within(member.capacity) })
      and are_unheld([], plan, standing))
  claim if succeeds {
    result.step == 0
      and identical(result.plan, plan)
      and every at, load in result.loads { identical(load, plan.members[at].initial_load) }
  }

  claim if fails Halt { step, danger } {
    step == 0
      and danger is :unsafe(overloads, unheld)
      and are_overloads(overloads, plan.members, plan.members.map(member => member.initial_load))
      and are_unheld(unheld, plan, standing)
  }

  loads = plan.members.map(member => member.initial_load)
  is_standing = plan.members.map(member => not member.is_prop)
  is_waiting = plan.members.map(member => member.is_prop)
  refuse_unsafe(plan, 0, loads, is_standing)
  Stage { plan, step: 0, loads, is_standing, is_waiting }
}

pub fn Stage.is_last(self) -> Bool { @step == @plan.order.size }

// How close a member is to its capacity. Tables and pictures both take it from here.
pub fn Stage.utilization(self, at: Size) -> Utilization {
  require at < @loads.size
  claim result.is_of(@loads[at], @plan.members[at].capacity)

  // It's never over 100%, so the ramp has a color for it.
  claim 0 <= result.ratio <= 1

  @loads[at].utilization(@plan.members[at].capacity)
}

// A member's neighbors are the others that are still standing and share a joint with it.
spec fn Stage.is_neighbor(self, at: Int, of: Int) -> Bool {
  a = @plan.members.get(at) else return false
  b = @plan.members.get(of) else return false
  at != of and @is_standing[at] and shares_joint(a, b)
}

// Whether `found` lists all of a member's neighbors, once each, and nothing else.
spec fn Stage.are_neighbors(self, found: [Size], of: Int) -> Bool {
  has_no_repeats(found)
    and (every at in found { @is_neighbor(at, of) })
    and every at in 0..@loads.size {
      if @is_neighbor(at, of) { found.has(at) }
    }
}

fn Stage.neighbors(self, of: Size) -> List<Size> {
  claim every at in result { @is_neighbor(at, of) }
  claim every at in 0..@loads.size {
    if @is_neighbor(at, of) { result.has(at) }
  }

  claim has_no_repeats(result)

  ends = [@plan.members[of].from, @plan.members[of].to]
  var neighbors = List<Size>()
  for at, member in @plan.members {
    invariant every found in neighbors { found < at }

    if at != of and @is_standing[at] and (ends.has(member.from) or ends.has(member.to)) {
      neighbors.push(at)
    }
  }

  neighbors
}

// What a member would carry once `removed` is out, whose neighbors' stiffnesses add up to `total`.
spec fn Stage.load_without(self, removed: Size, total: F64, at: Size) -> Load {
  if at == removed or at >= @loads.size { return no_load }
  if not @is_neighbor(at, removed) { return @loads[at] }
  @loads[at] + @loads[removed] * (@plan.members[at].stiffness / total)
}

// Whether a handover accounts for the change to `loads`: each neighbor has one share, whose
// fraction is its part of `total`, and has gained just that share. No other standing member has
// changed.
spec fn Stage.is_accounted_for(self, handover: Handover, total: F64, loads: [Load]) -> Bool {
  takers = handover.shares.map(share => share.member)
  loads.size == @loads.size
    and @are_neighbors(takers, handover.removed)
    and (every share in handover.shares {
      share.member < loads.size
        and identical(share.fraction, @plan.members[share.member].stiffness / total)
        and identical(share.load, handover.carried * share.fraction)
        and identical(loads[share.member], @loads[share.member] + share.load)
    })
    and every at, load in loads {
      at == handover.removed or takers.has(at) or identical(load, @loads[at])
    }
}

// Works out a removal, whether or not it's safe, and returns each member's load after it.
fn Stage.try_removal(self, removed: Size, neighbors: [Size]) -> (Handover, List<Load>) {
  proved require removed < @loads.size and @are_neighbors(neighbors, removed)
  proved require not neighbors.is_empty() or @plan.has_supports() or @loads[removed] == no_load
  spec total = total_stiffness(@plan.members, neighbors)
  claim result.0.removed == removed and identical(result.0.carried, @loads[removed])
  claim result.0.is_complete()
  claim (result.0.to_ground is not none) == (neighbors.is_empty() and @plan.has_supports())
  claim result.1.size == @loads.size
  claim every at, load in result.1 { identical(load, @load_without(removed, total, at)) }
  claim @is_accounted_for(result.0, total, result.1)
  claim every at, load in result.1 { at == removed or load.is_at_least(@loads[at]) }

  carried = @loads[removed]
  to_ground: Load? = if neighbors.is_empty() and @plan.has_supports() { carried } else { none }
  shares: List<Share> = if to_ground is none {
    share_out(carried, @plan.members, neighbors)
  } else {
    []
  }

  prove shares.map(share => share.member) == neighbors
  prove every share in shares {
    (@loads[share.member] + share.load).is_at_least(@loads[share.member])
  } by {
    share_never_relieves(@loads[share.member], carried, share.fraction)
  }

  var loads = copy @loads
  for done, share in shares {
    invariant every at, load in loads {
      identical(
        load,
        if neighbors[..done].has(at) { @load_without(removed, total, at) } else { @loads[at] },
      )
    }

    loads[share.member] += share.load
  }

  loads[removed] = no_load
  (Handover { removed, carried, shares, to_ground }, loads)
}

// Whether a joint is a support, or an end of a standing member.
spec fn Stage.is_bearing(self, joint: Size) -> Bool {
  @plan.supports.has(joint) or any at, member in @plan.members {
    @is_standing[at] and (member.from == joint or member.to == joint)
  }
}

fn Stage.can_bear(self, joint: Size) -> Bool {
  claim result == @is_bearing(joint)

  if @plan.supports.has(joint) { return true }
  for at, member in @plan.members {
    if @is_standing[at] and (member.from == joint or member.to == joint) { return true }
  }

  false
}

// Takes the next step, which has a handover if it's a removal. If the step isn't safe, it fails and
// changes nothing.
pub fn Stage.advance(edit self) -> Handover? {
  require not @is_last()

  spec before = old self
  spec action = before.plan.order[before.step]
  spec next = action.member()
  spec total = total_stiffness(before.plan.members, before.neighbors(next))
  spec ends = [before.plan.members[next].from, before.plan.members[next].to]
  claim if fails { identical(self, before) }
  claim if succeeds {
    identical(@plan, before.plan)
      and @step == before.step + 1
      and (result is none) == (action is :install(_))
  }

  // A prop goes in just when both of its ends have a bearing, and that changes no load.
  claim if action is :install(_) {
    succeeds == (every end in ends { before.is_bearing(end) }) and identical(@loads, before.loads)
  }

  claim if succeeds and result is some(made) {
    made.removed == next
      and identical(made.carried, before.loads[next])
      and every at, load in @loads { identical(load, before.load_without(next, total, at)) }
  }

  // The shares that it reports are the ones that the neighbors took.
  claim if succeeds and result is some(made) { before.is_accounted_for(made, total, @loads) }

  // With the ground's, they add up to what the removed member carried.
  claim if succeeds and result is some(made) { made.is_complete() }

  // The ground takes a load just when there are supports, and no neighbor takes a share.
  claim if succeeds and result is some(made) {
    (made.to_ground is not none) == (@plan.has_supports() and made.shares.is_empty())
  }

  // No load vanishes in the air: a member that hands its load to the ground stood on it.
  claim if succeeds and result is some(made) and made.to_ground is not none {
    ends_at_support(@plan, @plan.members[next])
  }

  // A step never makes a member that stays look safer than it was.
  claim if succeeds {
    every at, load in @loads { at == next or load.is_at_least(before.loads[at]) }
  }

  // It only halts for a danger that is real, and says which.
  claim if fails Halt { step, danger } {
    step == before.step + 1
      and (danger is :no_bearing(_)) == (action is :install(_))
      and match danger {
        :unsafe(overloads, unheld) => overloads.size + unheld.size > 0
          and every overload in overloads {
            overload.member < before.loads.size
              and identical(overload.load, before.load_without(next, total, overload.member))
              and not overload.load.is_within(before.plan.members[overload.member].capacity)
          }
        :stranded(load) => identical(load, before.loads[next])
          and load != no_load
          and not before.plan.has_supports()
          and every at in 0..before.loads.size { not before.is_neighbor(at, next) }
        :no_bearing(joints) => joints == ends.filter(end => not before.is_bearing(end))
      }
  }

  // It names every member that would be overloaded.
  claim if fails Halt { danger: :unsafe(overloads, _), .. } {
    every at, member in before.plan.members {
      before.load_without(next, total, at).is_within(member.capacity)
        or any overload in overloads { overload.member == at }
    }
  }

  // It names every member that would have no path to the ground, and no other.
  claim if fails Halt { danger: :unsafe(_, unheld), .. } {
    are_unheld(unheld, before.plan, before.is_standing.with_item_at(next, false))
  }

  match @plan.order[@step] {
    :remove(member) => @remove(member)
    :install(prop) => {
      @install(prop)
      none
    }
  }
}

fn Stage.remove(edit self, removed: Size) -> Handover {
  proved require @plan.order.get(@step) == Action.remove(removed)

  step = @step + 1
  neighbors = @neighbors(removed)
  if neighbors.is_empty() and not @plan.has_supports() and @loads[removed] != no_load {
    fail Halt { step, danger: :stranded(@loads[removed]) }
  }

  proof if neighbors.is_empty() and @plan.has_supports() {
    alone_is_on_support(@plan, @is_standing, removed)
  }

  (handover, loads) = @try_removal(removed, neighbors)
  var is_standing = copy @is_standing
  is_standing[removed] = false
  refuse_unsafe(@plan, step, loads, is_standing)

  @loads = loads
  @is_standing = is_standing
  @step = step
  handover
}

// A prop that has a bearing is held, and it changes no load, so nothing else needs checking.
fn Stage.install(edit self, prop: Size) {
  proved require @plan.order.get(@step) == Action.install(prop)

  step = @step + 1
  ends = [@plan.members[prop].from, @plan.members[prop].to]
  failing = ends.filter(end => not @can_bear(end))
  if not failing.is_empty() { fail Halt { step, danger: :no_bearing(failing) } }

  proof adding_keeps_held(@plan, @is_standing, @is_standing.with_item_at(prop, true), prop)
  @is_waiting[prop] = false
  @is_standing[prop] = true
  @step = step
}
