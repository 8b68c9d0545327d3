// The proof that rounding loses next to nothing of a force that is shared out. Nothing here runs.
//
// It follows pairwise.total. The shares of any run of neighbors add up to nearly the force times
// their part of the whole stiffness, and joining two runs adds only a little to the error.
import ./pairwise { total, total_of_positives }

// Whether `sum` is within a billionth of `force`. The prover can't follow the rounding of very
// small numbers closely, so a force under 1e-10 is allowed the same error as 1e-10.
pub spec fn is_close(sum: F64, force: F64) -> Bool {
  (sum - force).abs() <= max(force, 1e-10) * 1e-9
}

pub proof fn shares_add_up(shares: [F64], stiffnesses: [F64], force: F64) {
  require 1 <= stiffnesses.size <= 1 << 48, shares.size == stiffnesses.size, 0 <= force <= 1e30
  require every stiffness in stiffnesses { 1e-30 <= stiffness <= 1e30 }
  require every at, share in shares {
    identical(share, force * (stiffnesses[at] / total(stiffnesses)))
  }

  claim is_close(total(shares), force)

  total_of_positives(stiffnesses, 48)
  run_adds_up(shares, stiffnesses, force, total(stiffnesses), 48)
  whole_run(total(shares), force, total(stiffnesses), stiffnesses.size)
}

// What the error of `count` shares is measured against. The second term covers underflow.
spec fn scale(force: F64, part: F64, count: Int) -> F64 {
  force * part + (force + 1e-10) * (F64(count) * 1e-14)
}

// Whether `sum` is near enough to `part` of the force, for `count` shares and `levels` of
// additions.
spec fn is_near(sum: F64, force: F64, part: F64, count: Int, levels: Int) -> Bool {
  opaque
  0 <= sum <= 1e45
    and (sum - force * part).abs() <= scale(force, part, count) * (F64(levels + 1) * 1e-13)
}

proof fn run_adds_up(shares: [F64], stiffnesses: [F64], force: F64, whole: F64, levels: Int) {
  require 0 <= levels <= 48, 1 <= stiffnesses.size <= 1 << levels, shares.size == stiffnesses.size
  require 0 <= force <= 1e30, 1e-30 <= whole <= 1e46, total(stiffnesses) <= whole
  require every stiffness in stiffnesses { 1e-30 <= stiffness <= 1e30 }
  require every at, share in shares { identical(share, force * (stiffnesses[at] / whole)) }
  claim is_near(total(shares), force, total(stiffnesses) / whole, stiffnesses.size, levels)
  decreases levels

  if stiffnesses.size == 1 {
    one_share(force, stiffnesses[0], whole, levels)
  } else {
    half = stiffnesses.size / 2
    total_of_positives(stiffnesses[..half], levels - 1)
    total_of_positives(stiffnesses[half..], levels - 1)
    left = total(stiffnesses[..half])
    right = total(stiffnesses[half..])
    parts_join(left, right, whole)
    run_adds_up(shares[..half], stiffnesses[..half], force, whole, levels - 1)
    run_adds_up(shares[half..], stiffnesses[half..], force, whole, levels - 1)
    runs_join(
      Run { sum: total(shares[..half]), part: left / whole, count: half },
      Run { sum: total(shares[half..]), part: right / whole, count: stiffnesses.size - half },
      force,
      (left + right) / whole,
      levels - 1,
    )
  }
}

proof fn one_share(force: F64, stiffness: F64, whole: F64, levels: Int) {
  require 0 <= force <= 1e30, 1e-30 <= stiffness <= whole <= 1e46, 0 <= levels <= 48
  claim is_near(force * (stiffness / whole), force, stiffness / whole, 1, levels)
}

proof fn whole_run(sum: F64, force: F64, whole: F64, count: Int) {
  require 0 <= force <= 1e30, 1e-30 <= whole <= 1e46, 1 <= count <= 1 << 48
  require is_near(sum, force, whole / whole, count, 48)
  claim is_close(sum, force)

  prove whole / whole == 1
  prove (sum - force).abs() <= force * 1e-10 + 1e-20
}

// Whether two parts of the whole stiffness come to `both`, apart from rounding.
spec fn come_to(left: F64, right: F64, both: F64) -> Bool {
  0 <= left <= 1
    and 0 <= right <= 1
    and 0 <= both <= 1
    and (left + right - both).abs() <= both * 1e-15 + 1e-30
}

proof fn parts_join(left: F64, right: F64, whole: F64) {
  require 1e-30 <= whole <= 1e46, 1e-30 <= left, 1e-30 <= right, left + right <= whole
  claim left <= whole and right <= whole
  claim come_to(left / whole, right / whole, (left + right) / whole)

  prove left <= whole and right <= whole
}

// Some neighbors in a row: the sum of their shares, and their part of the whole stiffness.
spec data Run { sum: F64, part: F64, count: Int }

proof fn runs_join(left: Run, right: Run, force: F64, both: F64, levels: Int) {
  require 0 <= force <= 1e30, come_to(left.part, right.part, both), 0 <= levels < 48
  require 1 <= left.count, 1 <= right.count, left.count + right.count <= 1 << 48
  require is_near(left.sum, force, left.part, left.count, levels)
  require is_near(right.sum, force, right.part, right.count, levels)
  claim is_near(left.sum + right.sum, force, both, left.count + right.count, levels + 1)

  count = left.count + right.count
  targets_join(force, left.part, right.part, both, count)

  // Each of the three targets below is in range.
  scale_is_in_range(force, left.part, left.count)
  scale_is_in_range(force, right.part, right.count)
  scale_is_in_range(force, both, count)
  errors_join(
    left.sum,
    right.sum,
    Target { value: force * left.part, scale: scale(force, left.part, left.count) },
    Target { value: force * right.part, scale: scale(force, right.part, right.count) },
    Target { value: force * both, scale: scale(force, both, count) },
    levels + 1,
  )
}

proof fn scale_is_in_range(force: F64, part: F64, count: Int) {
  require 0 <= force <= 1e30, 0 <= part <= 1, 1 <= count <= 1 << 48
  claim 1e-25 <= scale(force, part, count) <= 1e32
  claim 0 <= force * part <= scale(force, part, count)
}

proof fn targets_join(force: F64, left: F64, right: F64, both: F64, count: Int) {
  require 0 <= force <= 1e30, come_to(left, right, both), 2 <= count <= 1 << 48
  claim (force * left + force * right - force * both).abs() <= scale(force, both, count) * 1e-14

  apart = force * left + force * right
  together = force * (left + right)
  gaps_chain(apart, together, force * both, force, scale(force, both, count))
}

// This and the next lemma take products as plain numbers, which the prover needs to get through.
proof fn gaps_chain(first: F64, middle: F64, last: F64, force: F64, size: F64) {
  require 0 <= first <= 1e31, 0 <= middle <= 1e31, 0 <= last <= 1e31, 0 <= force <= 1e30
  require (first - middle).abs() <= middle * 1e-15 + 1e-40
  require (middle - last).abs() <= last * 2e-15 + force * 2e-30 + 1e-40
  require 1e-25 <= size <= 1e32, size >= last * 0.9 + force * 1e-14 + 1e-24
  claim (first - last).abs() <= size * 1e-14
}

// What a run's shares should add up to, and what their error is measured against.
spec data Target { value: F64, scale: F64 }

spec fn Target.is_in_range(self) -> Bool { 0 <= @value <= @scale and 1e-25 <= @scale <= 1e32 }

proof fn errors_join(
  left_sum: F64,
  right_sum: F64,
  left: Target,
  right: Target,
  both: Target,
  steps: Int,
) {
  require 1 <= steps <= 50, left.is_in_range(), right.is_in_range(), both.is_in_range()
  require 0 <= left_sum <= 1e45, (left_sum - left.value).abs() <= left.scale * (F64(steps) * 1e-13)
  require 0 <= right_sum <= 1e45
  require (right_sum - right.value).abs() <= right.scale * (F64(steps) * 1e-13)
  require (left.value + right.value - both.value).abs() <= both.scale * 1e-14
  require left.scale + right.scale <= both.scale * 1.00001
  claim (left_sum + right_sum - both.value).abs() <= both.scale * (F64(steps + 1) * 1e-13)
  claim 0 <= left_sum + right_sum <= 1e45

  error = F64(steps) * 1e-13
  prove 0 <= error <= 1e-11
  prove left_sum <= left.scale * 1.1 and right_sum <= right.scale * 1.1
  prove left.scale * error + right.scale * error <= both.scale * error + both.scale * 1e-15
  prove (left_sum + right_sum - both.value).abs() <= both.scale * error + both.scale * 2e-14
  prove both.scale * error + both.scale * 2e-14 <= both.scale * (F64(steps + 1) * 1e-13)
}
