// The folder that a run's pictures are saved in.
import io
import ./layout { Layout }
import ./picture
import ./plan { Plan }
import ./stage { Stage }

// The lock keeps two runs from mixing their pictures.
pub type Gallery { folder: io.Folder, _lock: io.Lock, layout: Layout }

const min_digits = 3

// All of a plan's names are the same length, so that they sort in order.
fn picture_name(step: Size, step_count: Size) -> Text {
  "step-{step.zero_pad(max(min_digits, "{step_count}".size))}.svg"
}

fn is_picture_name(name: Str) -> Bool {
  rest = name.strip_prefix("step-") else return false
  digits = rest.strip_suffix(".svg") else return false
  digits.size >= min_digits and digits.bytes.all(byte => byte.is_digit())
}

// Whether opening a gallery at `path` would remove this file. Removing a link leaves what it leads
// to, so the folder's links aren't followed.
pub fn would_remove(path: Path, file: Path) -> Bool {
  folder = io.Folder.open_to_read(path) catch io.Error { reason: :missing, .. } { return false }
  wanted = io.stat(file) else return false
  folder.list_names().any(name => {
    is_picture_name(name) and folder.stat(name) is some(entry) and entry.is_same_file(wanted)
  })
}

// Removes an earlier run's pictures, which could pass for steps that this run refuses. If one
// can't be removed, this fails, but only after trying the rest.
fn remove_pictures(folder: io.Folder) {
  var failures = List<io.Error>()
  for name in folder.list_names() {
    if is_picture_name(name) {
      folder.remove(name) catch e { failures.push(e) }
    }
  }

  if failures.first() is some(first) { fail first }
}

pub fn Gallery.open(path: Path, plan: Plan) -> Gallery {
  claim before io.Folder.remove(_, name, _) { is_picture_name(name) }

  folder = io.Folder.open_or_create(path)
  lock = io.lock("{path}/")
  remove_pictures(folder)
  Gallery { folder, _lock: lock, layout: Layout(plan) }
}

pub fn Gallery.save(self, stage: Stage) {
  @folder.save(picture_name(stage.step, stage.plan.order.size), picture.svg(stage, @layout))
}
