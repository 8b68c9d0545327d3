// Finds the standing members that have no path to the ground.
part proofs/grounding

import graph
import ./plan { Member, Plan }

pub spec fn shares_joint(a: Member, b: Member) -> Bool {
  a.from == b.from or a.from == b.to or a.to == b.from or a.to == b.to
}

pub spec fn ends_at_support(plan: Plan, member: Member) -> Bool {
  plan.supports.has(member.from) or plan.supports.has(member.to)
}

// Whether a member is standing, and leads to a support through at most `links` others that are.
pub spec fn is_held_within(plan: Plan, is_standing: [Bool], at: Int, links: Int) -> Bool {
  decreases links

  member = plan.members.get(at) else return false
  if is_standing.get(at) != true { return false }
  if ends_at_support(plan, member) { return true }
  links > 0 and any next, other in plan.members {
    shares_joint(member, other) and is_held_within(plan, is_standing, next, links - 1)
  }
}

pub spec data Links { count: Int }

// A standing member is held if it ends at a support, or shares a joint with one that is held.
pub spec fn is_held(plan: Plan, is_standing: [Bool], at: Int) -> Bool {
  any links: Links { is_held_within(plan, is_standing, at, links.count) }
}

pub spec fn is_unheld(plan: Plan, is_standing: [Bool], at: Int) -> Bool {
  plan.has_supports() and is_standing.get(at) == true and not is_held(plan, is_standing, at)
}

// Whether `found` has each standing member that isn't held, in the plan's order, and no other.
pub spec fn are_unheld(found: [Size], plan: Plan, is_standing: [Bool]) -> Bool {
  (every at in found { is_unheld(plan, is_standing, at) })
    and (every at in 0..is_standing.size {
      if is_unheld(plan, is_standing, at) { found.has(at) }
    })
    and every place in 1..found.size { found[place - 1] < found[place] }
}

pub fn find_unheld(plan: Plan, is_standing: [Bool]) -> List<Size> {
  proved require is_standing.size == plan.members.size
  claim are_unheld(result, plan, is_standing)

  if not plan.has_supports() { return [] }

  grounded = grounded_joints(plan, is_standing)
  prove every at, member in plan.members {
    if is_standing[at] { is_held(plan, is_standing, at) == grounded.has(member.from) }
  } by {
    held_just_if_found(plan, is_standing, grounded.keys(), at)
  }

  var unheld = List<Size>()
  for at, member in plan.members {
    invariant every found in unheld { found < at and is_unheld(plan, is_standing, found) }
    invariant every done in 0..at {
      if is_unheld(plan, is_standing, done) { unheld.has(done) }
    }

    if is_standing[at] and not grounded.has(member.from) { unheld.push(at) }
  }

  unheld
}

// The supports, and the joints that standing members lead to from them.
fn grounded_joints(plan: Plan, is_standing: [Bool]) -> Set<Size> {
  proved require is_standing.size == plan.members.size
  claim is_closed(plan, is_standing, result.keys()) and is_rooted(plan, is_standing, result.keys())

  adjacent = adjacent_joints(plan, is_standing)
  reached_from(plan.supports, adjacent)
}

fn reached_from(starts: [Size], adjacent: [List<Size>]) -> Set<Size> {
  proved require every start in starts { start < adjacent.size }
  proved require every others in adjacent {
    every other in others { other < adjacent.size }
  }

  claim is_search(result.keys(), starts, adjacent)

  graph.reachable(starts, joint => adjacent[joint])
}

// For each joint, the far ends of the standing members that meet there.
fn adjacent_joints(plan: Plan, is_standing: [Bool]) -> List<List<Size>> {
  proved require is_standing.size == plan.members.size
  claim result.size == plan.joints.size
  claim every joint, others in result {
    every other in others { are_linked(plan, is_standing, joint, other) }
  }

  claim every at, member in plan.members {
    if is_standing[at] {
      result[member.from].has(member.to) and result[member.to].has(member.from)
    }
  }

  var adjacent = List.filled(plan.joints.size, List<Size>())
  for at, member in plan.members {
    if is_standing[at] {
      adjacent[member.from].push(member.to)
      adjacent[member.to].push(member.from)
    }
  }

  adjacent
}
