// Divides a removed member's load among its neighbors, in proportion to their stiffness.
import math
import ./load { Force, Load, no_load }
import ./pairwise
import ./plan { Member }
import ./rounding { is_close, shares_add_up }

// How far the shares of a force may be from adding up to it, as a part of that force.
pub const relative_tolerance: F64 = 1e-9

// This is allowed as well, since a share that's close to the smallest float has few digits.
const absolute_tolerance: F64 = 1e-300

// What one neighbor takes. `member` is its position in the plan's members.
pub data Share { member: Size, fraction: F64, load: Load }

pub fn total_stiffness(members: [Member], neighbors: [Size]) -> F64 {
  claim identical(result, pairwise.total(neighbors.map(at => F64(members[at].stiffness))))
  claim every at in neighbors { members[at].stiffness <= result <= 1e46 }

  stiffnesses = neighbors.map(at => F64(members[at].stiffness))
  proof if not neighbors.is_empty() { pairwise.total_of_positives(stiffnesses, 48) }
  pairwise.sum(stiffnesses)
}

// Each sum here is rounded only once, so that its error doesn't grow with the number of neighbors.
pub fn total_load(shares: [Share]) -> Load {
  Load {
    axial: math.exact_sum(shares.map(share => share.load.axial)),
    shear: math.exact_sum(shares.map(share => share.load.shear)),
    moment: math.exact_sum(shares.map(share => share.load.moment)),
  }
}

// Whether no force was lost or made up. Unlike `adds_up`, this follows from how shares are worked
// out.
pub spec fn is_conserved(shares: [Share], carried: Load) -> Bool {
  is_close(pairwise.total(shares.map(share => share.load.axial)), carried.axial)
    and is_close(pairwise.total(shares.map(share => share.load.shear)), carried.shear)
    and is_close(pairwise.total(shares.map(share => share.load.moment)), carried.moment)
}

// The check at run time, which also holds the smallest forces to the stated tolerance.
pub fn adds_up(shares: [Share], carried: Load) -> Bool {
  error = (total_load(shares) - carried).abs()
  allowed = carried.abs() * relative_tolerance
  Force.all.all(force => error.force(force) <= allowed.force(force) + absolute_tolerance)
}

proof fn part_of_total(stiffness: F64, total: F64) {
  require 1e-30 <= stiffness <= total <= 1e46
  claim 0 <= stiffness / total <= 1
}

pub fn share_out(carried: Load, members: [Member], neighbors: [Size]) -> List<Share> {
  proved require carried.is_in_range(), not neighbors.is_empty() or carried == no_load
  claim is_conserved(result, carried)
  claim adds_up(result, carried)
  claim result.size == neighbors.size
  claim every at, share in result {
    share.member == neighbors[at]
      and identical(
        share.fraction,
        members[share.member].stiffness / total_stiffness(members, neighbors),
      )
      and identical(share.load, carried * share.fraction)
  }

  claim every share in result { 0 <= share.fraction <= 1 }

  total = total_stiffness(members, neighbors)
  prove every at in neighbors { 0 <= members[at].stiffness / total <= 1 } by {
    part_of_total(members[at].stiffness, total)
  }

  shares = neighbors.map(member => {
    fraction = members[member].stiffness / total
    Share { member, fraction, load: carried * fraction }
  })

  proof if not neighbors.is_empty() {
    stiffnesses = neighbors.map(at => F64(members[at].stiffness))
    shares_add_up(shares.map(share => share.load.axial), stiffnesses, carried.axial)
    shares_add_up(shares.map(share => share.load.shear), stiffnesses, carried.shear)
    shares_add_up(shares.map(share => share.load.moment), stiffnesses, carried.moment)
  }

  // This comes before the check below, so that it can't rest on it.
  prove is_conserved(shares, carried)
  if not adds_up(shares, carried) {
    panic("the shares don't add up to the removed member's load")
  }

  shares
}
