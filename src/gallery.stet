// The folder that a run's pictures are saved in.
import io
import ./layout { Layout }
import ./picture
import ./plan { Plan }
import ./stage { Stage }

// The lock keeps two runs from mixing their pictures.
pub type Gallery { folder: io.Folder, _lock: io.Lock, layout: Layout }

const min_digits = 3

// All of a plan's names are the same length, so that they sort in order.
fn picture_name(step: Size, step_count: Size) -> Text {
  "step-{step.zero_pad(max(min_digits, "{step_count}".size))}.svg"
}

fn is_picture_name(name: Str) -> Bool {
  rest = name.strip_prefix("step-") else return false
  digits = rest.strip_suffix(".svg") else return false
  digits.size >= min_digits and digits.bytes.all(byte => byte.is_digit())
}

// Whether opening a gallery in `folder` would remove this file.
pub fn would_remove(folder: Path, file: Path) -> Bool {
  names = io.list_names(folder) catch io.Error { reason: :missing, .. } { return false }
  names.any(name => is_picture_name(name) and io.is_same_file("{folder}/{name}", file))
}

// Removes an earlier run's pictures, which could pass for steps that this run refuses.
pub fn Gallery.open(path: Path, plan: Plan) -> Gallery {
  claim before io.Folder.remove(_, name, _) { is_picture_name(name) }

  folder = io.Folder.open_or_create(path)
  lock = io.lock("{path}/")
  for name in folder.list_names() {
    if is_picture_name(name) { folder.remove(name) }
  }

  Gallery { folder, _lock: lock, layout: Layout(plan) }
}

pub fn Gallery.save(self, stage: Stage) {
  @folder.save(picture_name(stage.step, stage.plan.order.size), picture.svg(stage, @layout))
}
