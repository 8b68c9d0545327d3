// The format of a plan's file, as the engineer writes it.
part of plan

data PlanFile {
  title: Name = "Demolition sequence",
  joints: List<Joint>,
  supports: SupportNames?,
  members: MemberEntries,
  props: List<MemberEntry> = [],
  loads: List<LoadEntry>,
  order: List<order.Entry>,
}

type SupportNames = List<Name> where it.size > 0, "must name at least one joint"
type MemberEntries = List<MemberEntry> where it.size > 0, "must have at least one member"

data MemberEntry { name: Name, from: Name, to: Name, stiffness: Positive, capacity: Capacity }
data Capacity { axial: Positive, shear: Positive, moment: Positive }
data LoadEntry { member: Name, axial: Signed = 0, shear: Signed = 0, moment: Signed = 0 }

// A null mustn't pass for no supports, which would turn off the check for a path to the ground.
PlanFile is Json { null_is_none = false }

fn PlanFile.support_names(self) -> List<Text> {
  claim match @supports {
    none => result.is_empty()
    some(names) => result.size == names.size and every at, name in names { result[at] == name }
  }

  names = @supports else return []
  names.map(name => Text(name))
}
