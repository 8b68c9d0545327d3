test "the ramp runs from blue through yellow to red" {
  expect css_color(0) == "#2446b8"
  expect css_color(0.5) == "#e9c400"
  expect css_color(1) == "#b3001b"
}

test "each percent has a color of its own" {
  expect Set.of(List.filled_by(101, percent => css_color(F64(percent) / 100))).size == 101
}
