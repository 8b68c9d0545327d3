// Builds plans for tests. A Sample is a plan's file as plain data, which needn't be a good plan.
// A change that names something missing panics, so that no test runs on a plan that it didn't mean.
import json { Json, RawJson }

pub data Sample {
  title: Text? = none,
  joints: List<JointEntry> = [],
  supports: List<Text>? = none,
  members: List<MemberEntry> = [],
  props: List<MemberEntry>? = none,
  loads: List<LoadEntry> = [],
  order: List<RawJson> = [],
}

pub data JointEntry { name: Text, x: F64, y: F64 }
pub data MemberEntry { name: Text, from: Text, to: Text, stiffness: F64, capacity: Capacity }
pub data Capacity { axial: F64, shear: F64 = 100, moment: F64 = 100 }
pub data LoadEntry { member: Text, axial: F64?, shear: F64?, moment: F64? }

pub Sample is Json

pub fn Sample.json(self) -> Text { json.encode(self) }

// For a file that no Sample can give, such as one with a misspelled field.
pub fn Sample.json_with(self, before: Str, after: Str) -> Text {
  source = @json()
  if source.count(before) != 1 { panic("{before} isn't in {source} just once") }
  source.replace(before, after)
}

pub fn Sample.with_joint(take self, name: Str, x: F64, y: F64) -> Sample {
  @joints.push(JointEntry { name, x, y })
  self
}

pub fn Sample.with_joints(take self, joints: [(Str, F64, F64)]) -> Sample {
  for (name, x, y) in joints { @joints.push(JointEntry { name, x, y }) }
  self
}

// `capacity` is the axial one. The member can take 100 of shear and of moment.
pub fn Sample.with_member(
  take self,
  name: Str,
  from: Str,
  to: Str,
  stiffness: F64 = 1,
  capacity: F64 = 100,
) -> Sample {
  @members.push(MemberEntry { name, from, to, stiffness, capacity: Capacity { axial: capacity } })
  self
}

pub fn Sample.with_prop(
  take self,
  name: Str,
  from: Str,
  to: Str,
  stiffness: F64 = 1,
  capacity: F64 = 100,
) -> Sample {
  prop = MemberEntry { name, from, to, stiffness, capacity: Capacity { axial: capacity } }
  Sample { ..self, props: (@props else []) + [prop] }
}

pub fn Sample.with_supports(take self, joints: [Str]) -> Sample {
  Sample { ..self, supports: joints.map(name => Text(name)) }
}

// Adds an entry, which leaves out any force that isn't given.
pub fn Sample.with_load(
  take self,
  member: Str,
  axial: F64? = none,
  shear: F64? = none,
  moment: F64? = none,
) -> Sample {
  @loads.push(LoadEntry { member, axial, shear, moment })
  self
}

// `entries` is the JSON between the order's brackets.
pub fn Sample.with_order(take self, entries: Str) -> Sample {
  order = json.try_decode<List<RawJson>>("[{entries}]") else panic("{entries} isn't JSON")
  Sample { ..self, order }
}

// An order that takes these out one by one.
pub fn Sample.removing(take self, names: [Str]) -> Sample {
  Sample { ..self, order: names.map(name => json.encode_raw(Text(name))) }
}

// An order that takes these out in one step.
pub fn Sample.removing_together(take self, names: [Str]) -> Sample {
  Sample { ..self, order: [json.encode_raw(names.map(name => Text(name)))] }
}

pub fn Sample.with_joint_before(take self, next: Str, name: Str, x: F64, y: F64) -> Sample {
  @joints.insert(@joint_at(next), JointEntry { name, x, y })
  self
}

pub fn Sample.with_member_first(take self, name: Str) -> Sample {
  member = @members.remove(@member_at(name))
  @members.insert(0, member)
  self
}

// This changes the ends of members too. Supports and props have to be added after it.
pub fn Sample.with_joint_renamed(take self, before: Str, after: Str) -> Sample {
  @joints[@joint_at(before)].name = after
  for edit member in @members {
    if member.from == before { member.from = after }
    if member.to == before { member.to = after }
  }

  self
}

// This changes its loads too. The order has to be given after it.
pub fn Sample.with_member_renamed(take self, before: Str, after: Str) -> Sample {
  @member(before).name = after
  for edit entry in @loads {
    if entry.member == before { entry.member = after }
  }

  self
}

pub fn Sample.with_joint_moved(take self, name: Str, x: F64, y: F64) -> Sample {
  @joints[@joint_at(name)] = JointEntry { name, x, y }
  self
}

pub fn Sample.with_ends(take self, name: Str, from: Str, to: Str) -> Sample {
  edit member = @member(name)
  member.from = from
  member.to = to
  self
}

// Changes the capacities that are given, of a member or a prop.
pub fn Sample.with_capacity(
  take self,
  name: Str,
  axial: F64? = none,
  shear: F64? = none,
  moment: F64? = none,
) -> Sample {
  edit capacity = @member(name).capacity
  capacity.axial = axial else capacity.axial
  capacity.shear = shear else capacity.shear
  capacity.moment = moment else capacity.moment
  self
}

pub fn Sample.without_load(take self, member: Str) -> Sample {
  if not @loads.any(entry => entry.member == member) { panic("{member} has no load") }
  @loads.retain(entry => entry.member != member)
  self
}

fn Sample.joint_at(self, name: Str) -> Size {
  @joints.find_where(joint => joint.name == name) else panic("there's no joint {name}")
}

fn Sample.member_at(self, name: Str) -> Size {
  @members.find_where(member => member.name == name) else panic("there's no member {name}")
}

fn Sample.member(self, name: Str) -> edit MemberEntry {
  if @members.find_where(member => member.name == name) is some(at) { return @members[at] }
  edit props = @props else panic("there's no member {name}")
  props.first_where(prop => prop.name == name) else panic("there's no member or prop {name}")
}

test "a sample's file has just what it was given" {
  sample = Sample {}.with_joint("A", 0, 1.5).with_load("post", shear: -2)
  expect sample.with_order(`["a"],{"install":"P"}`).json()
    == `{"joints":[{"name":"A","x":0,"y":1.5}],"members":[],`
      + `"loads":[{"member":"post","shear":-2}],"order":[["a"],{"install":"P"}]}`
}
