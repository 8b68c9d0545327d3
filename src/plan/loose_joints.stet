// Searches for a joint that only looks joined to a member.
part of plan

fn refuse_loose_joints(entries: [MemberEntry], members: [Member], joints: [Joint]) {
  proved require has_no_repeats(joints.map(joint => Text(joint.name))), members.size == entries.size
  proved require every at, member in members { is_as_written(member, entries[at], joints) }
  claim if succeeds {
    every member in members { is_clear(member, joints) }
  }

  claim if succeeds {
    every entry in entries { has_none_loose(entry, joints) }
  }

  claim if fails :loose_joint(member, joint) { is_first_loose(member, joint, entries, joints) }

  prove every at, member in members {
    is_clear(member, joints) == has_none_loose(entries[at], joints)
  } by {
    loose_as_written(member, entries[at], joints)
  }

  (at, joint) = first_loose_joint(joints, members) else return
  proof loose_as_written(members[at], entries[at], joints)
  fail Refusal.loose_joint(members[at].name, joints[joint].name)
}

proof fn loose_as_written(member: Member, entry: MemberEntry, joints: [Joint]) {
  require has_no_repeats(joints.map(joint => Text(joint.name))),
    is_as_written(member, entry, joints)
  claim every at, joint in joints {
    is_loose_on(member, joints, at) == is_loose(joint, entry, joints)
  }

  claim is_clear(member, joints) == has_none_loose(entry, joints)

  prove every at, joint in joints { (joint.name == entry.from) == (at == member.from) }
  prove every at, joint in joints { (joint.name == entry.to) == (at == member.to) }
}

// This says what `is_loose` does, by positions in place of names.
spec fn is_loose_on(member: Member, joints: [Joint], at: Int) -> Bool {
  0 <= at < joints.size
    and member.from < joints.size
    and member.to < joints.size
    and at != member.from
    and at != member.to
    and joints[at].point().lies_on(segment(joints[member.from], joints[member.to]))
}

spec fn is_clear(member: Member, joints: [Joint]) -> Bool {
  every at in 0..joints.size { not is_loose_on(member, joints, at) }
}

// Returns the positions of the first member that has a loose joint, and of the first such joint.
fn first_loose_joint(joints: [Joint], members: [Member]) -> (Size, Size)? {
  proved require every member in members { member.from < joints.size and member.to < joints.size }
  claim match result {
    none => every member in members { is_clear(member, joints) }
    some((at, joint)) => at < members.size
      and is_loose_on(members[at], joints, joint)
      and (every earlier in 0..at { is_clear(members[earlier], joints) })
      and every earlier in 0..joint { not is_loose_on(members[at], joints, earlier) }
  }

  tree = PointTree(joints.map(joint => joint.point()))
  var searched = Set<(Size, Size)>()
  for at, member in members {
    invariant every earlier in 0..at { is_clear(members[earlier], joints) }
    invariant every ends in searched {
      any earlier in 0..at { ends == (members[earlier].from, members[earlier].to) }
    }

    // A search is slow if many joints only just miss, so it isn't repeated for the same two ends.
    if searched.has((member.from, member.to)) { continue }
    searched.add((member.from, member.to))

    touching = tree.points_on(segment(joints[member.from], joints[member.to]))
    loose = touching.filter(joint => joint != member.from and joint != member.to)
    if loose.min() is some(first) { return (at, first) }
  }

  none
}
