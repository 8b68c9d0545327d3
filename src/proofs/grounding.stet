// The proof that searching the joints finds just the members that are held. Nothing here runs.
part of grounding

// Whether a standing member runs between two joints.
spec fn are_linked(plan: Plan, is_standing: [Bool], a: Size, b: Size) -> Bool {
  any at, member in plan.members {
    is_standing.get(at) == true
      and ((member.from == a and member.to == b) or (member.from == b and member.to == a))
  }
}

// Whether `joints` has the supports, and no standing member leads out of it.
spec fn is_closed(plan: Plan, is_standing: [Bool], joints: [Size]) -> Bool {
  (every support in plan.supports { joints.has(support) }) and every at, member in plan.members {
    if is_standing.get(at) == true { joints.has(member.from) == joints.has(member.to) }
  }
}

// Whether each of `joints` is a support, or is linked to an earlier one.
spec fn is_rooted(plan: Plan, is_standing: [Bool], joints: [Size]) -> Bool {
  every place, joint in joints {
    plan.supports.has(joint)
      or any earlier in 0..place { are_linked(plan, is_standing, joints[earlier], joint) }
  }
}

// Whether `found` has the starts and all that they lead to, each after a joint that leads to it.
spec fn is_search(found: [Size], starts: [Size], adjacent: [List<Size>]) -> Bool {
  (every start in starts { found.has(start) })
    and (every joint in found { joint < adjacent.size })
    and (every joint in found {
      every next in adjacent[joint] { found.has(next) }
    })
    and every place, joint in found {
      starts.has(joint) or any earlier in 0..place { adjacent[found[earlier]].has(joint) }
    }
}

proof fn held_by(plan: Plan, is_standing: [Bool], at: Int, links: Links) {
  require is_held_within(plan, is_standing, at, links.count)
  claim is_held(plan, is_standing, at)
}

proof fn held_is_found(plan: Plan, is_standing: [Bool], joints: [Size], at: Int, links: Int) {
  require is_closed(plan, is_standing, joints), 0 <= at < plan.members.size
  require is_held_within(plan, is_standing, at, links)
  claim joints.has(plan.members[at].from) and joints.has(plan.members[at].to)
  decreases links

  if links > 0 {
    prove every next, other in plan.members {
      if is_held_within(plan, is_standing, next, links - 1) {
        joints.has(other.from) and joints.has(other.to)
      }
    } by {
      held_is_found(plan, is_standing, joints, next, links - 1)
    }
  }
}

proof fn found_is_held(
  plan: Plan,
  is_standing: [Bool],
  joints: [Size],
  place: Int,
  at: Int,
  links: Int,
) {
  require is_rooted(plan, is_standing, joints), 0 <= place < joints.size, place <= links
  require 0 <= at < plan.members.size, is_standing.get(at) == true
  require plan.members[at].from == joints[place] or plan.members[at].to == joints[place]
  claim is_held_within(plan, is_standing, at, links)
  decreases place

  prove every earlier in 0..place {
    every next, other in plan.members {
      if is_standing.get(next) == true
          and (other.from == joints[earlier] or other.to == joints[earlier]) {
        is_held_within(plan, is_standing, next, links - 1)
      }
    }
  } by {
    found_is_held(plan, is_standing, joints, earlier, next, links - 1)
  }
}

proof fn held_just_if_found(plan: Plan, is_standing: [Bool], joints: [Size], at: Int) {
  require is_closed(plan, is_standing, joints), is_rooted(plan, is_standing, joints)
  require 0 <= at < plan.members.size, is_standing.get(at) == true
  claim is_held(plan, is_standing, at) == joints.has(plan.members[at].from)

  if joints.find(plan.members[at].from) is some(place) {
    found_is_held(plan, is_standing, joints, place, at, place)
  } else {
    prove every links: Links {
      if is_held_within(plan, is_standing, at, links.count) { joints.has(plan.members[at].from) }
    } by {
      held_is_found(plan, is_standing, joints, at, links.count)
    }
  }
}

proof fn more_still_holds(plan: Plan, before: [Bool], after: [Bool], at: Int, links: Int) {
  require before.size == after.size,
    every other, stands in before {
      if stands { after[other] }
    }

  require is_held_within(plan, before, at, links)
  claim is_held_within(plan, after, at, links)
  decreases links

  if links > 0 {
    prove every next in 0..plan.members.size {
      if is_held_within(plan, before, next, links - 1) {
        is_held_within(plan, after, next, links - 1)
      }
    } by {
      more_still_holds(plan, before, after, next, links - 1)
    }
  }
}

// Standing a member at a support, or at the end of one that is held, keeps a held frame held.
pub proof fn adding_keeps_held(plan: Plan, before: [Bool], after: [Bool], added: Size) {
  require added < before.size,
    before.size == plan.members.size,
    after == before.with_item_at(added, true)
  require every at, stands in before {
    if stands { is_held(plan, before, at) }
  }

  require ends_at_support(plan, plan.members[added])
    or any at, other in plan.members { before[at] and shares_joint(plan.members[added], other) }
  claim every at, stands in after {
    if stands { is_held(plan, after, at) }
  }

  prove every at in 0..before.size {
    every links: Links {
      if is_held_within(plan, before, at, links.count) {
        is_held_within(plan, after, at, links.count)
      }
    }
  } by {
    more_still_holds(plan, before, after, at, links.count)
  }

  if ends_at_support(plan, plan.members[added]) {
    held_by(plan, after, added, Links { count: 0 })
  } else {
    prove every at, other in plan.members {
      every links: Links {
        if shares_joint(plan.members[added], other)
            and is_held_within(plan, before, at, links.count) {
          is_held(plan, after, added)
        }
      }
    } by {
      more_still_holds(plan, before, after, at, max(links.count, 0))
      held_by(plan, after, added, Links { count: max(links.count, 0) + 1 })
    }
  }
}
