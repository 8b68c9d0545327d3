// Reads a plan: the frame, its supports and props, its loads and the order of its steps.
import json { Json }
import math
import ./geometry { Point, Segment }
import ./load { Load, no_load }
import ./names { Directory, Name, NameError, has_no_repeats }
import ./order { Action, takes_out }
import ./point_tree { PointTree }
import ./refusal { Refusal }

// These ranges suit any system of units, and keep every sum, product and ratio finite.
pub type Signed = F64 where -1e30 <= it <= 1e30, "must be from -1e30 to 1e30"
pub type Positive = F64 where 1e-30 <= it <= 1e30, "must be positive, from 1e-30 to 1e30"

pub data Joint { name: Name, x: Signed, y: Signed }

fn Joint.point(self) -> Point { Point { x: @x, y: @y } }

fn segment(from: Joint, to: Joint) -> Segment { Segment { from: from.point(), to: to.point() } }

// The file, as the engineer writes it.
data PlanFile {
  title: Name = "Demolition sequence",
  joints: List<Joint>,
  supports: SupportNames?,
  members: MemberEntries,
  props: List<MemberEntry> = [],
  loads: List<LoadEntry>,
  order: List<order.Entry>,
}

type SupportNames = List<Name> where it.size > 0, "must name at least one joint"
type MemberEntries = List<MemberEntry> where it.size > 0, "must have at least one member"

data MemberEntry { name: Name, from: Name, to: Name, stiffness: Positive, capacity: Capacity }
data Capacity { axial: Positive, shear: Positive, moment: Positive }
data LoadEntry { member: Name, axial: Signed = 0, shear: Signed = 0, moment: Signed = 0 }

// A null mustn't pass for no supports, which would turn off the check for a path to the ground.
PlanFile is Json { null_is_none = false }

fn PlanFile.support_names(self) -> List<Text> {
  claim match @supports {
    none => result.is_empty()
    some(names) => result.size == names.size and every at, name in names { result[at] == name }
  }

  names = @supports else return []
  names.map(name => Text(name))
}

pub data Member {
  name: Text,
  // Its ends, as positions in the plan's joints.
  from: Size,
  to: Size,
  stiffness: Positive,
  capacity: Load,
  // The size of each force in the intact frame.
  initial_load: Load,
  // A prop isn't part of the intact frame, and only stands once it has been installed.
  is_prop: Bool = false,
}

pub type Plan {
  pub readonly title: Text,
  // Only the joints that are used, so that no other can affect what is shown.
  pub readonly joints: List<Joint>,
  // The joints that stand on the ground, as positions in `joints`.
  pub readonly supports: List<Size>,
  // The frame's own members, and then the props.
  pub readonly members: List<Member>,
  // What each step does, to positions in `members`.
  pub readonly order: List<Action>,
}
  // Nothing goes in or comes out twice. Only a prop is installed, and it isn't removed until then.
  claim every step, action in @order {
    match action {
      :remove(listed) => listed.size > 0 and has_no_repeats(listed) and every at in listed {
        at < @members.size
          and not takes_out(@order[..step], at)
          and (not @members[at].is_prop or @order[..step].has(:install(at)))
      }
      :install(at) =>
        at < @members.size and @members[at].is_prop and not @order[..step].has(:install(at))
    }
  }
  claim every at in @supports { at < @joints.size }
  claim every member in @members {
    if member.is_prop {
      not @supports.is_empty() and identical(member.initial_load, no_load)
    }
  }
  // No prop lies on the ground, where it would take shares and hold nothing up.
  claim every member in @members {
    not (member.is_prop and @supports.has(member.from) and @supports.has(member.to))
  }
  claim every at in 0..@joints.size {
    any member in @members { member.from == at or member.to == at }
  }
  claim every member in @members { member.from < @joints.size and member.to < @joints.size }
  // What looks joined is joined: a joint lies only on the members that have it as an end.
  claim every member in @members {
    every at, joint in @joints {
      if joint.point().lies_on(segment(@joints[member.from], @joints[member.to])) {
        at == member.from or at == member.to
      }
    }
  }
  claim every member in @members {
    member.capacity.is_capacity() and member.initial_load.has_no_negative()
  }

// A plan with no supports says nothing about the ground, so no rule about the ground applies to it.
pub fn Plan.has_supports(self) -> Bool { not @supports.is_empty() }

// The rules on names, ends and joints count every prop as a member.
spec fn PlanFile.entries(self) -> [MemberEntry] { @members + @props }

spec fn PlanFile.names(self) -> [Text] { @entries().map(member => Text(member.name)) }

spec fn PlanFile.has_member(self, name: Text) -> Bool {
  any member in @entries() { member.name == name }
}

// Whether any props have supports to stand on, and no loads of their own.
spec fn PlanFile.allows_props(self) -> Bool {
  every prop in @props {
    @supports is not none and every entry in @loads { entry.member != prop.name }
  }
}

spec fn PlanFile.has_flat_prop(self) -> Bool {
  any prop in @props {
    @support_names().has(prop.from) and @support_names().has(prop.to)
  }
}

spec fn PlanFile.is_used(self, joint: Joint) -> Bool {
  any member in @entries() { member.from == joint.name or member.to == joint.name }
}

spec fn PlanFile.used(self) -> [Joint] { @joints.filter(joint => @is_used(joint)) }

// Whether a member's ends are known joints, at two different points.
spec fn has_two_ends(entry: MemberEntry, joints: [Joint]) -> Bool {
  any from in joints {
    any to in joints {
      from.name == entry.from and to.name == entry.to and (from.x != to.x or from.y != to.y)
    }
  }
}

spec fn PlanFile.is_consistent(self) -> Bool {
  has_no_repeats(@joints.map(joint => Text(joint.name)))
    and has_no_repeats(@names())
    and has_no_repeats(@support_names())
    and (every name in @support_names() {
      any joint in @used() { joint.name == name }
    })
    and (every entry in @entries() { has_two_ends(entry, @joints) })
    and @allows_props()
    and not @has_flat_prop()
    and (every entry in @loads { @has_member(entry.member) })
    and order.is_acceptable(@order, @names(), @members.size)
}

// Whether a joint lies on an entry's member without being one of its named ends.
spec fn is_loose(joint: Joint, entry: MemberEntry, joints: [Joint]) -> Bool {
  joint.name != entry.from and joint.name != entry.to and any from in joints {
    any to in joints {
      from.name == entry.from and to.name == entry.to and joint.point().lies_on(segment(from, to))
    }
  }
}

spec fn has_none_loose(entry: MemberEntry, joints: [Joint]) -> Bool {
  every joint in joints { not is_loose(joint, entry, joints) }
}

// Whether these name the first member that has a loose joint, and the first such joint.
spec fn is_first_loose(
  member_name: Text,
  joint_name: Text,
  entries: [MemberEntry],
  joints: [Joint],
) -> Bool {
  any at, entry in entries {
    entry.name == member_name
      and (every earlier in 0..at { has_none_loose(entries[earlier], joints) })
      and any place, joint in joints {
        joint.name == joint_name
          and is_loose(joint, entry, joints)
          and every earlier in 0..place { not is_loose(joints[earlier], entry, joints) }
      }
  }
}

// Whether a member has its entry's name, ends, stiffness and capacity.
spec fn is_as_written(member: Member, entry: MemberEntry, joints: [Joint]) -> Bool {
  member.name == entry.name
    and member.from < joints.size
    and joints[member.from].name == entry.from
    and member.to < joints.size
    and joints[member.to].name == entry.to
    and identical(member.stiffness, entry.stiffness)
    and identical(member.capacity.axial, entry.capacity.axial)
    and identical(member.capacity.shear, entry.capacity.shear)
    and identical(member.capacity.moment, entry.capacity.moment)
}

// Whether each force is the size of the sum of these entries' forces.
spec fn is_size_of_sum(load: Load, entries: [LoadEntry]) -> Bool {
  identical(load.axial, math.exact_sum(entries.map(entry => F64(entry.axial))).abs())
    and identical(load.shear, math.exact_sum(entries.map(entry => F64(entry.shear))).abs())
    and identical(load.moment, math.exact_sum(entries.map(entry => F64(entry.moment))).abs())
}

spec fn starts_with_own(member: Member, own_loads: [LoadEntry]) -> Bool {
  if member.is_prop {
    identical(member.initial_load, no_load)
  } else {
    is_size_of_sum(member.initial_load, own_loads)
  }
}

spec fn entries_for(name: Text, entries: [LoadEntry]) -> [LoadEntry] {
  entries.filter(entry => entry.member == name)
}

spec fn PlanFile.describes(self, plan: Plan) -> Bool {
  plan.title == @title
    and identical(plan.joints, @used())
    and plan.supports.size == @support_names().size
    and (every place, at in plan.supports { plan.joints[at].name == @support_names()[place] })
    and plan.members.size == @entries().size
    and (every at, member in plan.members { is_as_written(member, @entries()[at], plan.joints) })
    and (every at, member in plan.members { member.is_prop == (at >= @members.size) })
    and (every member in plan.members { starts_with_own(member, entries_for(member.name, @loads)) })
    and plan.order.size == @order.size
    and every step, action in plan.order { action.is_as_written(@order[step], @names()) }
}

pub fn parse(source: [u8]) -> Plan {
  // A file is accepted exactly when its parts fit together and no joint is loose, and the plan is
  // then the one it gives. Any other fault is reported before a loose joint.
  claim if json.decode_strict<PlanFile>(source) returns file {
    if not file.is_consistent() {
      fails :invalid(_)
    } else if every entry in file.entries() { has_none_loose(entry, file.used()) } {
      succeeds and file.describes(result)
    } else {
      fails :loose_joint(member, joint)
        and is_first_loose(member, joint, file.entries(), file.used())
    }
  } else {
    fails :invalid(_)
  }

  file = json.decode_strict<PlanFile>(source) catch e { fail Refusal.invalid("{e}") }
  resolve(file)
}

fn resolve(file: PlanFile) -> Plan {
  claim (fails :invalid(_)) == not file.is_consistent()
  claim if fails :loose_joint(member, joint) {
    is_first_loose(member, joint, file.entries(), file.used())
  }

  claim if succeeds {
    every entry in file.entries() { has_none_loose(entry, file.used()) }
  }

  claim if succeeds { file.describes(result) }

  entries = file.members + file.props
  (joints, joint_names) = used_joints(file, entries) catch e {
    fail name_error("joints", "joint", e)
  }

  member_names = Directory(entries.map(member => Text(member.name))) catch e {
    fail name_error("members", "member", e)
  }

  loads = loads_by_member(file.loads, member_names) catch e {
    fail name_error("loads", "member", e)
  }

  check_props(file)
  var members = List<Member>()
  for at, entry in entries {
    invariant members.size == at
    invariant every done, member in members {
      has_two_ends(entries[done], file.joints)
        and is_as_written(member, entries[done], joints)
        and member.is_prop == (done >= file.members.size)
        and starts_with_own(member, entries_for(member.name, file.loads))
    }

    is_prop = at >= file.members.size
    members.push(resolve_member(entry, is_prop, loads[at], joints, joint_names))
  }

  actions = order.resolve(file.order, member_names, file.members.size)
  supports = joint_names.find_each_once(file.support_names()) catch e {
    fail support_error(file.joints, e)
  }

  refuse_flat_props(file)
  refuse_loose_joints(entries, members, joints)
  Plan { title: file.title, joints, supports, members, order: actions }
}

fn check_props(file: PlanFile) {
  claim succeeds == file.allows_props()

  if file.supports is none and file.props.first() is some(prop) {
    fail Refusal.invalid("props: prop \"{prop.name}\" is in a plan with no supports")
  }

  props = Set.of(file.props.map(prop => Text(prop.name)))
  if file.loads.first_where(entry => props.has(entry.member)) is some(entry) {
    fail Refusal.invalid("loads: \"{entry.member}\" is a prop, which starts with no load")
  }
}

fn refuse_flat_props(file: PlanFile) {
  claim fails == file.has_flat_prop()

  supports = Set.of(file.support_names())
  flat =
    file.props.first_where(prop => supports.has(prop.from) and supports.has(prop.to)) else return
  fault = "prop \"{flat.name}\" has a support at both ends, so it holds nothing up"
  fail Refusal.invalid("props: {fault}")
}

fn refuse_loose_joints(entries: [MemberEntry], members: [Member], joints: [Joint]) {
  proved require has_no_repeats(joints.map(joint => Text(joint.name))), members.size == entries.size
  proved require every at, member in members { is_as_written(member, entries[at], joints) }
  claim if succeeds {
    every member in members { is_clear(member, joints) }
  }

  claim if succeeds {
    every entry in entries { has_none_loose(entry, joints) }
  }

  claim if fails :loose_joint(member, joint) { is_first_loose(member, joint, entries, joints) }

  prove every at, member in members {
    is_clear(member, joints) == has_none_loose(entries[at], joints)
  } by {
    loose_as_written(member, entries[at], joints)
  }

  (at, joint) = first_loose_joint(joints, members) else return
  proof loose_as_written(members[at], entries[at], joints)
  fail Refusal.loose_joint(members[at].name, joints[joint].name)
}

proof fn loose_as_written(member: Member, entry: MemberEntry, joints: [Joint]) {
  require has_no_repeats(joints.map(joint => Text(joint.name))),
    is_as_written(member, entry, joints)
  claim every at, joint in joints {
    is_loose_on(member, joints, at) == is_loose(joint, entry, joints)
  }

  claim is_clear(member, joints) == has_none_loose(entry, joints)

  prove every at, joint in joints { (joint.name == entry.from) == (at == member.from) }
  prove every at, joint in joints { (joint.name == entry.to) == (at == member.to) }
}

// This says what `is_loose` does, by positions in place of names.
spec fn is_loose_on(member: Member, joints: [Joint], at: Int) -> Bool {
  0 <= at < joints.size
    and member.from < joints.size
    and member.to < joints.size
    and at != member.from
    and at != member.to
    and joints[at].point().lies_on(segment(joints[member.from], joints[member.to]))
}

spec fn is_clear(member: Member, joints: [Joint]) -> Bool {
  every at in 0..joints.size { not is_loose_on(member, joints, at) }
}

// Returns the positions of the first member that has a loose joint, and of the first such joint.
fn first_loose_joint(joints: [Joint], members: [Member]) -> (Size, Size)? {
  proved require every member in members { member.from < joints.size and member.to < joints.size }
  claim match result {
    none => every member in members { is_clear(member, joints) }
    some((at, joint)) => at < members.size
      and is_loose_on(members[at], joints, joint)
      and (every earlier in 0..at { is_clear(members[earlier], joints) })
      and every earlier in 0..joint { not is_loose_on(members[at], joints, earlier) }
  }

  tree = PointTree(joints.map(joint => joint.point()))
  var searched = Set<(Size, Size)>()
  for at, member in members {
    invariant every earlier in 0..at { is_clear(members[earlier], joints) }
    invariant every ends in searched {
      any earlier in 0..at { ends == (members[earlier].from, members[earlier].to) }
    }

    // A search is slow if many joints only just miss, so it isn't repeated for the same two ends.
    if searched.has((member.from, member.to)) { continue }
    searched.add((member.from, member.to))

    touching = tree.points_on(segment(joints[member.from], joints[member.to]))
    loose = touching.filter(joint => joint != member.from and joint != member.to)
    if loose.min() is some(first) { return (at, first) }
  }

  none
}

// Returns the joints that some member has as an end, and their names.
fn used_joints(file: PlanFile, entries: [MemberEntry]) -> (List<Joint>, Directory) {
  proved require identical(entries, file.entries())
  claim succeeds == has_no_repeats(file.joints.map(joint => Text(joint.name)))
  claim if succeeds {
    identical(result.0, file.used()) and result.1.names == result.0.map(joint => Text(joint.name))
  }

  _ = Directory(file.joints.map(joint => Text(joint.name)))  // Even unused names must be unique.
  starts = Set.of(entries.map(member => Text(member.from)))
  ends = Set.of(entries.map(member => Text(member.to)))
  prove every joint in file.joints {
    file.is_used(joint) == (starts.has(joint.name) or ends.has(joint.name))
  }

  joints = file.joints.filter(joint => starts.has(joint.name) or ends.has(joint.name))
  names = Directory(joints.map(joint => Text(joint.name)))
  (joints, names)
}

// Returns each member's own entries.
fn loads_by_member(entries: [LoadEntry], member_names: Directory) -> List<List<LoadEntry>> {
  claim succeeds == every entry in entries { member_names.names.has(entry.member) }
  claim if succeeds {
    result.size == member_names.names.size and every at, group in result {
      identical(group, entries_for(member_names.names[at], entries))
    }
  }

  var groups = List.filled(member_names.names.size, List<LoadEntry>())
  for done, entry in entries {
    invariant every at, group in groups {
      identical(group, entries_for(member_names.names[at], entries[..done]))
    }

    groups[member_names.find(entry.member)].push(entry)
  }

  groups
}

// Adds up entries with their signs. The sums are exact, since a running total would lose a small
// entry between two large ones that cancel.
fn net_load(entries: [LoadEntry]) -> Load {
  Load {
    axial: math.exact_sum(entries.map(entry => F64(entry.axial))),
    shear: math.exact_sum(entries.map(entry => F64(entry.shear))),
    moment: math.exact_sum(entries.map(entry => F64(entry.moment))),
  }
}

fn resolve_member(
  entry: MemberEntry,
  is_prop: Bool,
  own_loads: [LoadEntry],
  joints: [Joint],
  joint_names: Directory,
) -> Member {
  proved require joint_names.names == joints.map(joint => Text(joint.name))
  claim succeeds == has_two_ends(entry, joints)
  claim if succeeds {
    is_as_written(result, entry, joints) and result.is_prop == is_prop
  }

  claim if succeeds { starts_with_own(result, own_loads) }

  place = "member \"{entry.name}\""
  (from, to) = (joint_names.find(entry.from), joint_names.find(entry.to)) catch e {
    fail name_error(place, "joint", e)
  }

  if joints[from].x == joints[to].x and joints[from].y == joints[to].y {
    fail Refusal.invalid("{place}: both ends are at the same point")
  }

  Capacity { axial, shear, moment } = entry.capacity
  Member {
    name: entry.name,
    from,
    to,
    stiffness: entry.stiffness,
    capacity: Load { axial, shear, moment },
    // Signs are dropped, so that one member's load can never cancel another's.
    initial_load: if is_prop { no_load } else { net_load(own_loads).abs() },
    is_prop,
  }
}

fn name_error(place: Str, noun: Str, error: NameError) -> Refusal {
  message = match error {
    :unknown(name) => "{place}: there is no {noun} named \"{name}\""
    :repeated(name) => "{place}: {noun} \"{name}\" is named more than once"
  }

  :invalid(message)
}

// Supports are looked up among the used joints, so one that isn't found may still be in the file.
fn support_error(file_joints: [Joint], error: NameError) -> Refusal {
  if error is :unknown(name) and file_joints.any(joint => joint.name == name) {
    return Refusal.invalid("supports: joint \"{name}\" is not used by any member")
  }

  name_error("supports", "joint", error)
}
