// Rectangles on a coarse lattice, so that they often share an edge, or end where a cell does.
type Step = Int where -12 <= it <= 12
type Span = Int where 0 <= it <= 12
data Patch { x: Step, y: Step, width: Span, height: Span }

fn Patch.rect(self, unit: F64) -> Rect {
  size = vec2(F64(@width), F64(@height)) * unit
  Rect { center: vec2(F64(@x), F64(@y)) * unit + size / 2, size }
}

test "the grid finds an overlap just when trying each rectangle does" (
  patches: List<Patch>,
  probe: Patch,
) {
  var taken = TakenSpace()
  for patch in patches { taken.add(patch.rect(16)) }
  expect taken.overlaps(probe.rect(16)) == patches.any(patch => {
    patch.x < probe.x + probe.width
      and probe.x < patch.x + patch.width
      and patch.y < probe.y + probe.height
      and probe.y < patch.y + patch.height
  })
}

test "two blocks overlap just when they share a cell" (a: Patch, b: Patch) {
  (first, second) = (Block.under(a.rect(2), 8), Block.under(b.rect(2), 8))
  expect first.rect(8).overlaps(second.rect(8))
    == first.cells().any(cell => second.cells().has(cell))
}
