// Turns a file into a plan, or refuses it.
part of plan

// Only the first fault is reported, so the order of these steps decides which one the engineer
// sees. The rules on props are in two steps for that reason alone.
fn resolve(file: PlanFile) -> Plan {
  claim (fails :invalid(_)) == not file.is_consistent()
  claim if fails :loose_joint(member, joint) {
    is_first_loose(member, joint, file.entries(), file.used())
  }

  claim if succeeds {
    every entry in file.entries() { has_none_loose(entry, file.used()) }
  }

  claim if succeeds { file.describes(result) }

  entries = file.members + file.props
  (joints, joint_names) = used_joints(file, entries) catch e {
    fail name_error("joints", "joint", e)
  }

  member_names = Directory(entries.map(member => Text(member.name))) catch e {
    fail name_error("members", "member", e)
  }

  loads = loads_by_member(file.loads, member_names) catch e {
    fail name_error("loads", "member", e)
  }

  refuse_misused_props(file)  // This comes before any fault in a member's ends or the order.
  var members = List<Member>()
  for at, entry in entries {
    invariant members.size == at
    invariant every done, member in members {
      has_two_ends(entries[done], file.joints)
        and is_as_written(member, entries[done], joints)
        and member.is_prop == (done >= file.members.size)
        and starts_with_own(member, entries_for(member.name, file.loads))
    }

    is_prop = at >= file.members.size
    members.push(resolve_member(entry, is_prop, loads[at], joints, joint_names))
  }

  actions = order.resolve(file.order, member_names, file.members.size)
  supports = joint_names.find_each_once(file.support_names()) catch e {
    fail support_error(file.joints, e)
  }

  // These two come after every other fault. A prop can only be called flat once its ends and the
  // supports are known to be good.
  refuse_flat_props(file)
  refuse_loose_joints(entries, members, joints)
  Plan { title: file.title, joints, supports, members, order: actions }
}

// A prop needs supports, and starts with no load.
fn refuse_misused_props(file: PlanFile) {
  claim succeeds == file.allows_props()

  if file.supports is none and file.props.first() is some(prop) {
    fail Refusal.invalid("props: prop \"{prop.name}\" is in a plan with no supports")
  }

  props = Set.of(file.props.map(prop => Text(prop.name)))
  if file.loads.first_where(entry => props.has(entry.member)) is some(entry) {
    fail Refusal.invalid("loads: \"{entry.member}\" is a prop, which starts with no load")
  }
}

fn refuse_flat_props(file: PlanFile) {
  claim fails == file.has_flat_prop()

  supports = Set.of(file.support_names())
  flat =
    file.props.first_where(prop => supports.has(prop.from) and supports.has(prop.to)) else return
  fault = "prop \"{flat.name}\" has a support at both ends, so it holds nothing up"
  fail Refusal.invalid("props: {fault}")
}

// Returns the joints that some member has as an end, and their names.
fn used_joints(file: PlanFile, entries: [MemberEntry]) -> (List<Joint>, Directory) {
  proved require identical(entries, file.entries())
  claim succeeds == has_no_repeats(file.joints.map(joint => Text(joint.name)))
  claim if succeeds {
    identical(result.0, file.used()) and result.1.names == result.0.map(joint => Text(joint.name))
  }

  _ = Directory(file.joints.map(joint => Text(joint.name)))  // Even unused names must be unique.
  starts = Set.of(entries.map(member => Text(member.from)))
  ends = Set.of(entries.map(member => Text(member.to)))
  prove every joint in file.joints {
    file.is_used(joint) == (starts.has(joint.name) or ends.has(joint.name))
  }

  joints = file.joints.filter(joint => starts.has(joint.name) or ends.has(joint.name))
  names = Directory(joints.map(joint => Text(joint.name)))
  (joints, names)
}

// Returns each member's own entries.
fn loads_by_member(entries: [LoadEntry], member_names: Directory) -> List<List<LoadEntry>> {
  claim succeeds == every entry in entries { member_names.names.has(entry.member) }
  claim if succeeds {
    result.size == member_names.names.size and every at, group in result {
      identical(group, entries_for(member_names.names[at], entries))
    }
  }

  var groups = List.filled(member_names.names.size, List<LoadEntry>())
  for done, entry in entries {
    invariant every at, group in groups {
      identical(group, entries_for(member_names.names[at], entries[..done]))
    }

    groups[member_names.find(entry.member)].push(entry)
  }

  groups
}

// Adds up entries with their signs. The sums are exact, since a running total would lose a small
// entry between two large ones that cancel.
fn net_load(entries: [LoadEntry]) -> Load {
  Load {
    axial: math.exact_sum(entries.map(entry => F64(entry.axial))),
    shear: math.exact_sum(entries.map(entry => F64(entry.shear))),
    moment: math.exact_sum(entries.map(entry => F64(entry.moment))),
  }
}

fn resolve_member(
  entry: MemberEntry,
  is_prop: Bool,
  own_loads: [LoadEntry],
  joints: [Joint],
  joint_names: Directory,
) -> Member {
  proved require joint_names.names == joints.map(joint => Text(joint.name))
  claim succeeds == has_two_ends(entry, joints)
  claim if succeeds {
    is_as_written(result, entry, joints) and result.is_prop == is_prop
  }

  claim if succeeds { starts_with_own(result, own_loads) }

  place = "member \"{entry.name}\""
  (from, to) = (joint_names.find(entry.from), joint_names.find(entry.to)) catch e {
    fail name_error(place, "joint", e)
  }

  if joints[from].x == joints[to].x and joints[from].y == joints[to].y {
    fail Refusal.invalid("{place}: both ends are at the same point")
  }

  Capacity { axial, shear, moment } = entry.capacity
  Member {
    name: entry.name,
    from,
    to,
    stiffness: entry.stiffness,
    capacity: Load { axial, shear, moment },
    // Signs are dropped, so that one member's load can never cancel another's.
    initial_load: if is_prop { no_load } else { net_load(own_loads).abs() },
    is_prop,
  }
}

fn name_error(place: Str, noun: Str, error: NameError) -> Refusal {
  message = match error {
    :unknown(name) => "{place}: there is no {noun} named \"{name}\""
    :repeated(name) => "{place}: {noun} \"{name}\" is named more than once"
  }

  :invalid(message)
}

// Supports are looked up among the used joints, so one that isn't found may still be in the file.
fn support_error(file_joints: [Joint], error: NameError) -> Refusal {
  if error is :unknown(name) and file_joints.any(joint => joint.name == name) {
    return Refusal.invalid("supports: joint \"{name}\" is not used by any member")
  }

  name_error("supports", "joint", error)
}
