// Adds up floats by halves, so that each is rounded at most 48 times however long the list is.
// Unlike with math.exact_sum, a proof can follow the additions.

pub spec fn total(items: [F64]) -> F64 {
  if items.size == 0 { return 0 }
  if items.size == 1 { return items[0] }
  total(items[..items.size / 2]) + total(items[items.size / 2..])
}

pub fn sum(items: [F64]) -> F64 {
  claim identical(result, total(items))

  match items {
    [] => 0
    [only] => only
    else => {
      half = items.size / 2
      sum(items[..half]) + sum(items[half..])
    }
  }
}

// Whether `item` is the whole number `whole`, and is small enough to be added without rounding.
pub spec fn is_whole(item: F64, whole: Int) -> Bool {
  opaque
  0 <= whole <= 1 << 52 and item == F64(whole)
}

proof fn wholes_add_exactly(left: F64, right: F64, left_whole: Int, right_whole: Int) {
  require is_whole(left, left_whole), is_whole(right, right_whole)
  require left_whole + right_whole <= 1 << 52
  claim is_whole(left + right, left_whole + right_whole)

  prove F64(left_whole) + F64(right_whole) == F64(left_whole + right_whole)
}

// Where nothing is rounded, the total is the true sum. So it counts each item once.
pub proof fn total_of_wholes(items: [F64], wholes: [Size]) {
  require items.size == wholes.size, wholes.sum() <= 1 << 52
  require every at, whole in wholes { is_whole(items[at], whole) }
  claim is_whole(total(items), wholes.sum())
  decreases items.size

  if items.size > 1 {
    half = items.size / 2
    total_of_wholes(items[..half], wholes[..half])
    total_of_wholes(items[half..], wholes[half..])
    wholes_add_exactly(
      total(items[..half]),
      total(items[half..]),
      wholes[..half].sum(),
      wholes[half..].sum(),
    )
  }
}

// A total of positive items is finite, and at least as large as each. `levels` is how many times
// the list can be halved.
pub proof fn total_of_positives(items: [F64], levels: Int) {
  require 0 <= levels <= 48, 1 <= items.size <= 1 << levels
  require every item in items { 1e-30 <= item <= 1e30 }
  claim 1e-30 <= total(items) <= F64(items.size) * 1e30 * (1 + F64(levels) * 1e-14) * 1.5
  claim every item in items { item <= total(items) }
  decreases levels

  if items.size > 1 {
    total_of_positives(items[..items.size / 2], levels - 1)
    total_of_positives(items[items.size / 2..], levels - 1)
  }
}
