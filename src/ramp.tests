import ./drawn { expect_color }

test "the ramp runs from blue through yellow to red" {
  expect css_color(0) == "#2446b8"
  expect css_color(0.5) == "#e9c400"
  expect css_color(1) == "#b3001b"
}

test "each percent has a color of its own" {
  expect Set.of(List.filled_by(101, percent => css_color(F64(percent) / 100))).size == 101
}

test "each tenth of a percent has the color that the model gives it" {
  for tenths in 0..=1000 {
    expect_color(css_color(F64(tenths) / 1000), F64(tenths) / 1000)
  }
}
