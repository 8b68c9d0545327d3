// Why a plan isn't accepted.

pub type Refusal =
  | invalid(Text)
  // A used joint lies on a member without being one of its ends, so it only looks joined to it.
  // This is a case of its own because it's reported last, even after a plan that's in the way.
  | loose_joint(member: Text, joint: Text)

pub fn Refusal.message(self) -> Text {
  match self {
    :invalid(message) => message
    :loose_joint(member, joint) => {
      fault = "member \"{member}\": joint \"{joint}\" lies on it but is not one of its ends"
      "{fault}; join them at one named joint, or move them apart"
    }
  }
}
