// Reads a plan: the frame, its loads and the order of removal.
import json { Json }
import math
import ./load { Load }
import ./names { Directory, Name, NameError, has_no_repeats }

// These ranges suit any system of units, and keep every sum, product and ratio finite.
pub type Signed = F64 where -1e30 <= it <= 1e30, "must be from -1e30 to 1e30"
pub type Positive = F64 where 1e-30 <= it <= 1e30, "must be positive, from 1e-30 to 1e30"

pub data Joint { name: Name, x: Signed, y: Signed }

// The file, as the engineer writes it.
data PlanFile {
  title: Name = "Demolition sequence",
  joints: List<Joint>,
  members: MemberEntries,
  loads: List<LoadEntry>,
  order: List<Name>,
}

type MemberEntries = List<MemberEntry> where it.size > 0, "must have at least one member"

data MemberEntry { name: Name, from: Name, to: Name, stiffness: Positive, capacity: Capacity }
data Capacity { axial: Positive, shear: Positive, moment: Positive }
data LoadEntry { member: Name, axial: Signed = 0, shear: Signed = 0, moment: Signed = 0 }

PlanFile is Json

pub data Member {
  name: Text,
  // Its ends, as positions in the plan's joints.
  from: Size,
  to: Size,
  stiffness: Positive,
  capacity: Load,
  // The size of each force in the intact frame.
  initial_load: Load,
}

pub type Plan {
  pub readonly title: Text,
  pub readonly joints: List<Joint>,
  pub readonly members: List<Member>,
  // The members to remove, as positions in `members`.
  pub readonly order: List<Size>,
}
  claim every at in @order { at < @members.size }
  claim has_no_repeats(@order)

pub data PlanError { message: Text }

pub fn parse(source: [u8]) -> Plan {
  file = json.decode_strict<PlanFile>(source) catch e { fail PlanError { message: "{e}" } }
  resolve(file)
}

fn resolve(file: PlanFile) -> Plan {
  // The members are the file's, and they come out in the order that it gives.
  claim if succeeds {
    result.members.size == file.members.size
      and result.order.size == file.order.size
      and every step, at in result.order { file.members[at].name == file.order[step] }
  }

  joint_names = Directory(file.joints.map(joint => Text(joint.name))) catch e {
    fail name_error("joints", "joint", e)
  }

  member_names = Directory(file.members.map(member => Text(member.name))) catch e {
    fail name_error("members", "member", e)
  }

  loads = loads_by_member(file.loads, member_names) catch e {
    fail name_error("loads", "member", e)
  }

  var members = List<Member>()
  for at, entry in file.members {
    members.push(resolve_member(entry, loads[at], file.joints, joint_names))
  }

  order = member_names.find_each_once(file.order.map(name => Text(name))) catch e {
    fail name_error("order", "member", e)
  }

  Plan { title: file.title, joints: file.joints, members, order }
}

// Returns each member's own entries.
fn loads_by_member(entries: [LoadEntry], member_names: Directory) -> List<List<LoadEntry>> {
  var groups = List.filled(member_names.names.size, List<LoadEntry>())
  for entry in entries { groups[member_names.find(entry.member)].push(entry) }
  groups
}

// Adds up entries with their signs. The sums are exact, since a running total would lose a small
// entry between two large ones that cancel.
fn net_load(entries: [LoadEntry]) -> Load {
  Load {
    axial: math.exact_sum(entries.map(entry => F64(entry.axial))),
    shear: math.exact_sum(entries.map(entry => F64(entry.shear))),
    moment: math.exact_sum(entries.map(entry => F64(entry.moment))),
  }
}

fn resolve_member(
  entry: MemberEntry,
  own_loads: [LoadEntry],
  joints: [Joint],
  joint_names: Directory,
) -> Member {
  place = "member \"{entry.name}\""
  (from, to) = (joint_names.find(entry.from), joint_names.find(entry.to)) catch e {
    fail name_error(place, "joint", e)
  }

  if joints[from].x == joints[to].x and joints[from].y == joints[to].y {
    fail PlanError { message: "{place}: both ends are at the same point" }
  }

  Capacity { axial, shear, moment } = entry.capacity
  Member {
    name: entry.name,
    from,
    to,
    stiffness: entry.stiffness,
    capacity: Load { axial, shear, moment },
    // Signs are dropped, so that one member's load can never cancel another's.
    initial_load: net_load(own_loads).abs(),
  }
}

fn name_error(place: Str, noun: Str, error: NameError) -> PlanError {
  message = match error {
    :unknown(name) => "{place}: there is no {noun} named \"{name}\""
    :repeated(name) => "{place}: {noun} \"{name}\" is named more than once"
  }

  PlanError { message }
}
