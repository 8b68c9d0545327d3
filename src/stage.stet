// Takes a plan's steps one at a time, for as long as the frame stays safe.
import ./grounding {
  adding_keeps_held, are_unheld, ends_at_support, find_unheld, is_held, shares_joint,
}
import ./load { Load, Utilization, no_load, share_never_relieves }
import ./names { has_no_repeats }
import ./order { Action, takes_out }
import ./pairwise
import ./plan { Member, Plan }
import ./sharing { Share, adds_up, is_conserved, share_out }

// Only a prop waits, until it's installed.
pub type Status = waiting | standing | removed

spec fn which_stand(statuses: [Status]) -> [Bool] { statuses.map(status => status is :standing) }

// The frame after some of its plan's steps. Tables and pictures are made from a Stage, so these
// claims hold for every step that is shown.
pub type Stage {
  pub readonly plan: Plan,
  // How many steps have been taken. Step 0 is the intact frame.
  pub readonly step: Size,
  // These two have an item for each of the plan's members.
  pub readonly loads: List<Load>,
  pub readonly statuses: List<Status>,
}
  claim @step <= @plan.order.size
  claim @loads.size == @plan.members.size and @statuses.size == @plan.members.size
  claim every at, status in @statuses {
    (status is :waiting)
      == (@plan.members[at].is_prop and not @plan.order[..@step].has(:install(at)))
  }
  // Each step so far has taken out all of its members, and no later step has taken out any.
  claim every at, status in @statuses {
    (status is :removed) == takes_out(@plan.order[..@step], at)
  }
  // No member is above capacity.
  claim every at, load in @loads { load.is_within(@plan.members[at].capacity) }
  // If the plan has supports, every standing member has a path to the ground.
  claim if @plan.supports.size > 0 {
    every at, status in @statuses {
      if status is :standing { is_held(@plan, which_stand(@statuses), at) }
    }
  }
  // No force is negative, so no share can cancel a load.
  claim every load in @loads { load.is_in_range() }
  // A removed member carries nothing, and nor does a prop that hasn't been installed.
  claim every at, status in @statuses { status is :standing or identical(@loads[at], no_load) }

// What a step did with the load of one member that it removed.
pub data Handover { removed: Size, carried: Load, shares: List<Share>, to_ground: Load? = none }

// Whether the shares, with the ground's, add up to what the removed member carried.
spec fn Handover.is_complete(self) -> Bool {
  match @to_ground {
    none => is_conserved(@shares, @carried) and adds_up(@shares, @carried)
    some(load) => @shares.is_empty() and identical(load, @carried)
  }
}

// A step that can't be taken.
pub data Halt { step: Size, danger: Danger }

pub type Danger =
  | unsafe(overloads: List<Overload>, unheld: List<Size>)  // One of these may be empty.
  | stranded(List<Stranded>)  // These are in the order that the step lists them.
  | no_bearing(List<Size>)  // The prop would have nothing to bear on at these joints.

// A member, and the load that would be too much for it.
pub data Overload { member: Size, load: Load }

// A member that is to be removed, and its load, which has no neighbor or ground to take it.
pub data Stranded { member: Size, load: Load }

// Whether `overloads` has each member that `loads` puts above capacity, once, and no other.
spec fn are_overloads(overloads: [Overload], members: [Member], loads: [Load]) -> Bool {
  loads.size == members.size
    and (every overload in overloads {
      overload.member < loads.size
        and identical(overload.load, loads[overload.member])
        and not overload.load.is_within(members[overload.member].capacity)
    })
    and (every at, load in loads {
      load.is_within(members[at].capacity) or any overload in overloads { overload.member == at }
    })
    and every at in 1..overloads.size { overloads[at - 1].member < overloads[at].member }
}

fn find_overloads(members: [Member], loads: [Load]) -> List<Overload> {
  proved require loads.size == members.size
  claim are_overloads(result, members, loads)

  var overloads = List<Overload>()
  for at, load in loads {
    if not load.is_within(members[at].capacity) { overloads.push(Overload { member: at, load }) }
  }

  overloads
}

// Fails if a step would leave the frame with a member that is above capacity, or isn't held.
fn refuse_unsafe(plan: Plan, step: Size, loads: [Load], is_standing: [Bool]) {
  proved require loads.size == plan.members.size, is_standing.size == plan.members.size

  overloads = find_overloads(plan.members, loads)
  unheld = find_unheld(plan, is_standing)
  if not overloads.is_empty() or not unheld.is_empty() {
    fail Halt { step, danger: :unsafe(overloads, unheld) }
  }
}

pub fn Stage.intact(take plan: Plan) -> Stage {
  spec standing = (old plan).members.map(member => not member.is_prop)
  claim succeeds
    == ((every member in plan.members { member.initial_load.is_within(member.capacity) })
      and are_unheld([], plan, standing))
  claim if succeeds {
    result.step == 0
      and identical(result.plan, plan)
      and every at, load in result.loads { identical(load, plan.members[at].initial_load) }
  }

  claim if fails Halt { step, danger } {
    step == 0
      and danger is :unsafe(overloads, unheld)
      and are_overloads(overloads, plan.members, plan.members.map(member => member.initial_load))
      and are_unheld(unheld, plan, standing)
  }

  loads = plan.members.map(member => member.initial_load)
  refuse_unsafe(plan, 0, loads, plan.members.map(member => not member.is_prop))
  statuses = plan.members.map(member => if member.is_prop { Status.waiting } else { :standing })
  Stage { plan, step: 0, loads, statuses }
}

pub fn Stage.is_last(self) -> Bool { @step == @plan.order.size }

// For each member, whether it's standing.
pub fn Stage.standing(self) -> List<Bool> {
  claim result == which_stand(@statuses)

  @statuses.map(status => status is :standing)
}

// How close a member is to its capacity. Tables and pictures both take it from here.
pub fn Stage.utilization(self, at: Size) -> Utilization {
  require at < @loads.size
  claim result.is_of(@loads[at], @plan.members[at].capacity)

  // It's never over 100%, so the ramp has a color for it.
  claim 0 <= result.ratio <= 1

  @loads[at].utilization(@plan.members[at].capacity)
}

// Which members would be standing once the listed ones are out.
spec fn Stage.left_by(self, listed: [Size]) -> [Bool] {
  range_list(0, @statuses.size)
    .map(at => @statuses[at] is :standing and not listed.any(out => out == at))
}

// A removed member's neighbors are those that share a joint with it, and stay standing. So members
// that come out together hand nothing to one another.
spec fn Stage.is_neighbor(self, at: Int, of: Int, stays: [Bool]) -> Bool {
  a = @plan.members.get(at) else return false
  b = @plan.members.get(of) else return false
  stays.get(at) == true and shares_joint(a, b)
}

// Whether `found` lists all of a member's neighbors, once each, and nothing else.
spec fn Stage.are_neighbors(self, found: [Size], of: Int, stays: [Bool]) -> Bool {
  has_no_repeats(found)
    and (every at in found { @is_neighbor(at, of, stays) })
    and every at in 0..@loads.size {
      if @is_neighbor(at, of, stays) { found.has(at) }
    }
}

spec fn Stage.is_alone(self, of: Int, stays: [Bool]) -> Bool {
  every at in 0..@loads.size { not @is_neighbor(at, of, stays) }
}

// The total stiffness of a member's neighbors.
spec fn Stage.stiffness_around(self, of: Int, stays: [Bool]) -> F64 {
  neighbors = range_list(0, @plan.members.size).filter(at => @is_neighbor(at, of, stays))
  pairwise.total(neighbors.map(at => F64(@plan.members[at].stiffness)))
}

fn Stage.neighbors(self, of: Size, stays: [Bool]) -> List<Size> {
  proved require of < @loads.size, stays.size == @loads.size
  claim @are_neighbors(result, of, stays)
  claim identical(
    pairwise.total(result.map(at => F64(@plan.members[at].stiffness))),
    @stiffness_around(of, stays),
  )

  ends = [@plan.members[of].from, @plan.members[of].to]
  var neighbors = List<Size>()
  for at, member in @plan.members {
    if stays[at] and (ends.has(member.from) or ends.has(member.to)) { neighbors.push(at) }
  }

  spec all = range_list(0, @plan.members.size).filter(at => @is_neighbor(at, of, stays))
  prove identical(
    neighbors.map(at => F64(@plan.members[at].stiffness)),
    all.map(at => F64(@plan.members[at].stiffness)),
  )
  neighbors
}

// The part of a removed member's load that one of its neighbors takes.
spec fn Stage.fraction_for(self, at: Int, of: Int, stays: [Bool]) -> F64 {
  member = @plan.members.get(at) else return 0
  member.stiffness / @stiffness_around(of, stays)
}

// The order of a list decides only the order in which a member's shares are added to its load.
pub proof fn Stage.order_changes_no_share(
  self,
  listed: [Size],
  reordered: [Size],
  at: Int,
  of: Int,
) {
  require is_permutation(listed, reordered)

  spec stays = @left_by(listed)
  claim @is_neighbor(at, of, @left_by(reordered)) == @is_neighbor(at, of, stays)
  claim identical(@fraction_for(at, of, @left_by(reordered)), @fraction_for(at, of, stays))

  prove @left_by(reordered) == stays
}

// What a member would carry once it has its share of each of the `removed` members' loads, as they
// are before the step.
spec fn Stage.load_with_shares(self, at: Int, removed: [Size], stays: [Bool]) -> Load {
  last = removed.last() else return @loads.get(at) else no_load
  load = @load_with_shares(at, removed[..removed.size - 1], stays)
  if not @is_neighbor(at, last, stays) { return load }
  load + @loads[last] * @fraction_for(at, last, stays)
}

proof fn Stage.only_standing_gain(self, at: Int, removed: [Size], stays: [Bool]) {
  require 0 <= at < @loads.size
  claim stays.get(at) == true or identical(@load_with_shares(at, removed, stays), @loads[at])
  decreases removed.size

  if removed.size > 0 { @only_standing_gain(at, removed[..removed.size - 1], stays) }
}

// What a member would carry once the listed ones are out.
spec fn Stage.load_without(self, listed: [Size], at: Size) -> Load {
  if listed.has(at) { no_load } else { @load_with_shares(at, listed, @left_by(listed)) }
}

// Whether a handover is of its member's load before the step, and has one share for each neighbor,
// which is the one that `load_with_shares` gives it. The ground takes the load just when the member
// ends at a support, and no neighbor takes a share.
spec fn Stage.is_by_stiffness(self, handover: Handover, stays: [Bool]) -> Bool {
  handover.removed < @loads.size
    and identical(handover.carried, @loads[handover.removed])
    and @are_neighbors(handover.shares.map(share => share.member), handover.removed, stays)
    and (every share in handover.shares {
      identical(share.fraction, @fraction_for(share.member, handover.removed, stays))
        and identical(share.load, handover.carried * share.fraction)
    })
    and (handover.to_ground is not none)
      == (ends_at_support(@plan, @plan.members[handover.removed]) and handover.shares.is_empty())
}

spec fn Stage.is_stranded(self, at: Size, stays: [Bool]) -> Bool {
  at < @loads.size
    and @loads[at] != no_load
    and not ends_at_support(@plan, @plan.members[at])
    and @is_alone(at, stays)
}

// Whether `found` has the listed members whose loads nothing can take, in that order, and no other.
spec fn Stage.are_stranded(self, found: [Stranded], listed: [Size], stays: [Bool]) -> Bool {
  found.map(stranded => stranded.member) == listed.filter(at => @is_stranded(at, stays))
    and every stranded in found {
      stranded.member < @loads.size and identical(stranded.load, @loads[stranded.member])
    }
}

fn Stage.is_on_support(self, at: Size) -> Bool {
  proved require at < @loads.size

  @plan.supports.has(@plan.members[at].from) or @plan.supports.has(@plan.members[at].to)
}

fn Stage.find_stranded(self, listed: [Size], stays: [Bool]) -> List<Stranded> {
  proved require stays.size == @loads.size, every at in listed { at < @loads.size }
  claim @are_stranded(result, listed, stays)

  reached = @plan.reached_joints(stays)
  var found = List<Stranded>()
  for member in listed {
    load = @loads[member]
    has_neighbor = reached[@plan.members[member].from] or reached[@plan.members[member].to]
    if load != no_load and not has_neighbor and not @is_on_support(member) {
      found.push(Stranded { member, load })
    }
  }

  found
}

fn Stage.hand_over(self, removed: Size, stays: [Bool]) -> Handover {
  proved require removed < @loads.size, stays.size == @loads.size, not @is_stranded(removed, stays)
  claim result.removed == removed and @is_by_stiffness(result, stays) and result.is_complete()
  claim every share in result.shares { 0 <= share.fraction <= 1 }

  carried = @loads[removed]
  neighbors = @neighbors(removed, stays)
  if neighbors.is_empty() and @is_on_support(removed) {
    return Handover { removed, carried, shares: [], to_ground: carried }
  }

  Handover { removed, carried, shares: share_out(carried, @plan.members, neighbors) }
}

// Works out a removal, whether or not it's safe, and returns each member's load after it.
fn Stage.try_removal(self, listed: [Size], stays: [Bool]) -> (List<Handover>, List<Load>) {
  proved require stays == @left_by(listed)
  proved require every at in listed { at < @loads.size and not @is_stranded(at, stays) }
  claim result.0.map(made => made.removed) == listed
  claim every made in result.0 { @is_by_stiffness(made, stays) and made.is_complete() }
  claim result.1.size == @loads.size
  claim every at, load in result.1 { identical(load, @load_without(listed, at)) }
  claim every at, load in result.1 { listed.has(at) or load.is_at_least(@loads[at]) }

  var handovers = List<Handover>(), loads = copy @loads
  for done, removed in listed {
    invariant every at, load in loads {
      identical(load, @load_with_shares(at, listed[..done], stays))
    }

    invariant every at, load in loads { load.is_at_least(@loads[at]) }

    handover = @hand_over(removed, stays)
    spec earlier = loads
    add_shares(edit loads, handover.shares)
    prove every at, load in loads {
      identical(
        load,
        if @is_neighbor(at, removed, stays) {
          earlier[at] + @loads[removed] * @fraction_for(at, removed, stays)
        } else {
          earlier[at]
        },
      )
    }

    prove every share in handover.shares {
      loads[share.member].is_at_least(@loads[share.member])
    } by {
      share_never_relieves(
        @loads[share.member],
        earlier[share.member],
        handover.carried,
        share.fraction,
      )
    }

    handovers.push(handover)
  }

  spec shared = loads
  for done, removed in listed {
    invariant every at, load in loads {
      identical(load, if listed[..done].has(at) { no_load } else { shared[at] })
    }

    loads[removed] = no_load
  }

  (handovers, loads)
}

fn add_shares(edit loads: List<Load>, shares: [Share]) {
  spec takers = shares.map(share => share.member)
  proved require has_no_repeats(shares.map(share => share.member))
  proved require every share in shares { share.member < loads.size }
  claim loads.size == (old loads).size
  claim every share in shares {
    identical(loads[share.member], (old loads)[share.member] + share.load)
  }

  claim every at, load in loads { takers.has(at) or identical(load, (old loads)[at]) }

  for done, share in shares {
    invariant every at, load in loads { takers[..done].has(at) or identical(load, (old loads)[at]) }

    loads[share.member] += share.load
  }
}

spec fn Stage.ends_of(self, at: Size) -> [Size] {
  member = @plan.members.get(at) else return []
  [member.from, member.to]
}

// Whether a joint is a support, or an end of a standing member.
spec fn Stage.is_bearing(self, joint: Size) -> Bool {
  @plan.supports.has(joint) or any at, member in @plan.members {
    @statuses[at] is :standing and (member.from == joint or member.to == joint)
  }
}

// The ends of a prop that would have nothing to bear on.
fn Stage.ends_in_the_air(self, prop: Size) -> List<Size> {
  proved require prop < @plan.members.size
  claim result == @ends_of(prop).filter(end => not @is_bearing(end))

  reached = @plan.reached_joints(@standing())
  ends = [@plan.members[prop].from, @plan.members[prop].to]
  ends.filter(end => not @plan.supports.has(end) and not reached[end])
}

// Takes the next step, which has a handover for each member that it removes. If the step isn't
// safe, it fails and changes nothing.
pub fn Stage.advance(edit self) -> List<Handover> {
  require not @is_last()

  spec before = old self
  spec action = before.plan.order[before.step]
  spec listed = action.removed()
  spec stays = before.left_by(listed)
  claim if fails { identical(self, before) }
  claim if succeeds {
    identical(@plan, before.plan)
      and @step == before.step + 1
      and result.map(made => made.removed) == listed
  }

  // A prop goes in just when both of its ends have a bearing, and that changes no load.
  claim if action is :install(prop) {
    succeeds == (every end in before.ends_of(prop) { before.is_bearing(end) })
      and identical(@loads, before.loads)
  }

  claim if succeeds {
    every at, load in @loads { identical(load, before.load_without(listed, at)) }
  }

  // The shares that it reports are the ones that the neighbors took.
  claim if succeeds {
    every made in result { before.is_by_stiffness(made, stays) }
  }

  // With the ground's, they add up to what the removed member carried.
  claim if succeeds {
    every made in result { made.is_complete() }
  }

  // No share is lost on a member that the same step takes out.
  claim if succeeds {
    every made in result {
      every share in made.shares { @statuses.get(share.member) == Status.standing }
    }
  }

  // No load drops from mid-air: the ground takes one only from a member that ends at a support.
  claim if succeeds {
    every made in result {
      if made.to_ground is not none { ends_at_support(@plan, @plan.members[made.removed]) }
    }
  }

  // A step never makes a member that stays look safer than it was.
  claim if succeeds {
    every at, load in @loads { listed.has(at) or load.is_at_least(before.loads[at]) }
  }

  // It only halts for a danger that is real, and says which.
  claim if fails Halt { step, danger } {
    step == before.step + 1
      and (danger is :no_bearing(_)) == (action is :install(_))
      and (danger is :stranded(_)) == (any at in listed { before.is_stranded(at, stays) })
      and match danger {
        :unsafe(overloads, unheld) => overloads.size + unheld.size > 0
          and every overload in overloads {
            overload.member < before.loads.size
              and identical(overload.load, before.load_without(listed, overload.member))
              and not overload.load.is_within(before.plan.members[overload.member].capacity)
          }
        :stranded(found) => before.are_stranded(found, listed, stays)
        :no_bearing(joints) => action is :install(prop)
          and joints == before.ends_of(prop).filter(end => not before.is_bearing(end))
      }
  }

  // It names every member that would be overloaded.
  claim if fails Halt { danger: :unsafe(overloads, _), .. } {
    every at, member in before.plan.members {
      before.load_without(listed, at).is_within(member.capacity)
        or any overload in overloads { overload.member == at }
    }
  }

  // It names every member that would have no path to the ground, and no other.
  claim if fails Halt { danger: :unsafe(_, unheld), .. } { are_unheld(unheld, before.plan, stays) }

  match @plan.order[@step] {
    :remove(members) => @remove(members)
    :install(prop) => {
      @install(prop)
      []
    }
  }
}

fn Stage.remove(edit self, listed: [Size]) -> List<Handover> {
  proved require @step < @plan.order.size and @plan.order[@step] is :remove(next) and next == listed

  step = @step + 1
  var stays = @standing()
  for done, removed in listed {
    invariant every at, stands in stays {
      stands == (@statuses[at] is :standing and not listed[..done].has(at))
    }

    stays[removed] = false
  }

  prove stays == @left_by(listed)
  stranded = @find_stranded(listed, stays)
  if not stranded.is_empty() { fail Halt { step, danger: :stranded(stranded) } }

  prove every at in listed { @statuses[at] is :standing }
  (handovers, loads) = @try_removal(listed, stays)
  refuse_unsafe(@plan, step, loads, stays)
  prove every at, load in loads { stays[at] or identical(load, no_load) } by {
    @only_standing_gain(at, listed, stays)
  }

  for done, removed in listed {
    invariant every at, status in @statuses {
      status == if listed[..done].has(at) { :removed } else { (old @statuses)[at] }
    }

    @statuses[removed] = :removed
  }

  prove which_stand(@statuses) == stays
  @loads = loads
  @step = step
  handovers
}

// A prop that has a bearing is held, and it changes no load, so nothing else needs checking.
fn Stage.install(edit self, prop: Size) {
  proved require @plan.order.get(@step) == Action.install(prop)

  step = @step + 1
  failing = @ends_in_the_air(prop)
  if not failing.is_empty() { fail Halt { step, danger: :no_bearing(failing) } }

  spec before = which_stand(@statuses)
  spec after = which_stand(@statuses.with_item_at(prop, :standing))
  proof adding_keeps_held(@plan, before, after, prop)
  @statuses[prop] = :standing
  @step = step
}
