expect picture_name(7, 12) == "step-007.svg"
expect picture_name(7, 1000) == "step-0007.svg"

test "a later run knows every picture by its name" (step: Size, step_count: Size) {
  expect is_picture_name(picture_name(step, step_count))
}

test "other files aren't taken for pictures" {
  expect not is_picture_name(
    each("step-.svg", "step-1.svg", "step-001.png", "step-001-notes.svg", "my-step-001.svg")
  )
}
