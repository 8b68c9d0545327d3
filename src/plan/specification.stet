// Which files are accepted, and which plan each one gives. Only claims use these.
part of plan

// The rules on names, ends and joints count every prop as a member.
spec fn PlanFile.entries(self) -> [MemberEntry] { @members + @props }

spec fn PlanFile.names(self) -> [Text] { @entries().map(member => Text(member.name)) }

spec fn PlanFile.has_member(self, name: Text) -> Bool {
  any member in @entries() { member.name == name }
}

// Whether any props have supports to stand on, and no loads of their own.
spec fn PlanFile.allows_props(self) -> Bool {
  every prop in @props {
    @supports is not none and every entry in @loads { entry.member != prop.name }
  }
}

spec fn PlanFile.has_flat_prop(self) -> Bool {
  any prop in @props {
    @support_names().has(prop.from) and @support_names().has(prop.to)
  }
}

spec fn PlanFile.is_used(self, joint: Joint) -> Bool {
  any member in @entries() { member.from == joint.name or member.to == joint.name }
}

spec fn PlanFile.used(self) -> [Joint] { @joints.filter(joint => @is_used(joint)) }

// Whether a member's ends are known joints, at two different points.
spec fn has_two_ends(entry: MemberEntry, joints: [Joint]) -> Bool {
  any from in joints {
    any to in joints {
      from.name == entry.from and to.name == entry.to and (from.x != to.x or from.y != to.y)
    }
  }
}

spec fn PlanFile.is_consistent(self) -> Bool {
  has_no_repeats(@joints.map(joint => Text(joint.name)))
    and has_no_repeats(@names())
    and has_no_repeats(@support_names())
    and (every name in @support_names() {
      any joint in @used() { joint.name == name }
    })
    and (every entry in @entries() { has_two_ends(entry, @joints) })
    and @allows_props()
    and not @has_flat_prop()
    and (every entry in @loads { @has_member(entry.member) })
    and order.is_acceptable(@order, @names(), @members.size)
}

// Whether a joint lies on an entry's member without being one of its named ends.
spec fn is_loose(joint: Joint, entry: MemberEntry, joints: [Joint]) -> Bool {
  joint.name != entry.from and joint.name != entry.to and any from in joints {
    any to in joints {
      from.name == entry.from and to.name == entry.to and joint.point().lies_on(segment(from, to))
    }
  }
}

spec fn has_none_loose(entry: MemberEntry, joints: [Joint]) -> Bool {
  every joint in joints { not is_loose(joint, entry, joints) }
}

// Whether these name the first member that has a loose joint, and the first such joint.
spec fn is_first_loose(
  member_name: Text,
  joint_name: Text,
  entries: [MemberEntry],
  joints: [Joint],
) -> Bool {
  any at, entry in entries {
    entry.name == member_name
      and (every earlier in 0..at { has_none_loose(entries[earlier], joints) })
      and any place, joint in joints {
        joint.name == joint_name
          and is_loose(joint, entry, joints)
          and every earlier in 0..place { not is_loose(joints[earlier], entry, joints) }
      }
  }
}

// Whether a member has its entry's name, ends, stiffness and capacity.
spec fn is_as_written(member: Member, entry: MemberEntry, joints: [Joint]) -> Bool {
  member.name == entry.name
    and member.from < joints.size
    and joints[member.from].name == entry.from
    and member.to < joints.size
    and joints[member.to].name == entry.to
    and identical(member.stiffness, entry.stiffness)
    and identical(member.capacity.axial, entry.capacity.axial)
    and identical(member.capacity.shear, entry.capacity.shear)
    and identical(member.capacity.moment, entry.capacity.moment)
}

// Whether each force is the size of the sum of these entries' forces.
spec fn is_size_of_sum(load: Load, entries: [LoadEntry]) -> Bool {
  identical(load.axial, math.exact_sum(entries.map(entry => F64(entry.axial))).abs())
    and identical(load.shear, math.exact_sum(entries.map(entry => F64(entry.shear))).abs())
    and identical(load.moment, math.exact_sum(entries.map(entry => F64(entry.moment))).abs())
}

spec fn starts_with_own(member: Member, own_loads: [LoadEntry]) -> Bool {
  if member.is_prop {
    identical(member.initial_load, no_load)
  } else {
    is_size_of_sum(member.initial_load, own_loads)
  }
}

spec fn entries_for(name: Text, entries: [LoadEntry]) -> [LoadEntry] {
  entries.filter(entry => entry.member == name)
}

spec fn PlanFile.describes(self, plan: Plan) -> Bool {
  plan.title == @title
    and identical(plan.joints, @used())
    and plan.supports.size == @support_names().size
    and (every place, at in plan.supports { plan.joints[at].name == @support_names()[place] })
    and plan.members.size == @entries().size
    and (every at, member in plan.members { is_as_written(member, @entries()[at], plan.joints) })
    and (every at, member in plan.members { member.is_prop == (at >= @members.size) })
    and (every member in plan.members { starts_with_own(member, entries_for(member.name, @loads)) })
    and plan.order.size == @order.size
    and every step, action in plan.order { action.is_as_written(@order[step], @names()) }
}
