import math
import ./plan { Positive }

expect sum([]) == 0
expect sum([1, 2, 4, 8, 16]) == 31

test "a sum is close to the exact one" (stiffnesses: List<Positive>) {
  items = stiffnesses.map(stiffness => F64(stiffness))
  expect (sum(items) - math.exact_sum(items)).abs() <= math.exact_sum(items) * 1e-14
}

test "many small items aren't lost beside a large one" {
  // A running total would stay at 1.
  expect (sum([1.0] + List.filled(100_000, 1e-16)) - (1 + 1e-11)).abs() <= 1e-14
}
