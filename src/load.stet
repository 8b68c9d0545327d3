// The forces in a member, and how they compare with its capacity.

// A member's load or its capacity. The units are the engineer's, and are never converted.
pub data Load { axial: F64, shear: F64, moment: F64 }

pub Load is vector

pub const no_load = Load { axial: 0, shear: 0, moment: 0 }

pub type Force = axial | shear | moment

pub fn Load.force(self, force: Force) -> F64 {
  match force {
    :axial => @axial
    :shear => @shear
    :moment => @moment
  }
}

pub fn Load.abs(self) -> Load {
  Load { axial: @axial.abs(), shear: @shear.abs(), moment: @moment.abs() }
}

pub spec fn Load.has_no_negative(self) -> Bool { not (@axial < 0 or @shear < 0 or @moment < 0) }

// Whether each force is in the range that a plan allows for a capacity.
pub spec fn Load.is_capacity(self) -> Bool {
  1e-30 <= @axial <= 1e30 and 1e-30 <= @shear <= 1e30 and 1e-30 <= @moment <= 1e30
}

pub spec fn Load.is_at_least(self, other: Load) -> Bool {
  @axial >= other.axial and @shear >= other.shear and @moment >= other.moment
}

// The forces are compared directly, since a ratio of 1 could be rounded from either side.
pub fn Load.is_within(self, capacity: Load) -> Bool {
  claim result == every force: Force { @force(force).abs() <= capacity.force(force) }

  @axial.abs() <= capacity.axial
    and @shear.abs() <= capacity.shear
    and @moment.abs() <= capacity.moment
}

// Whether a member that isn't overloaded could carry this.
pub spec fn Load.is_in_range(self) -> Bool {
  0 <= @axial <= 1e30 and 0 <= @shear <= 1e30 and 0 <= @moment <= 1e30
}

// `load` may already be far above capacity, from the shares of other members in the same step.
pub proof fn share_never_relieves(start: Load, load: Load, carried: Load, fraction: F64) {
  require start.is_in_range(), load.is_at_least(start), carried.is_in_range(), 0 <= fraction <= 1
  claim (load + carried * fraction).is_at_least(start)
}

// The force that is closest to its capacity, and the part of that capacity which it uses.
pub data Utilization { force: Force, ratio: F64 }

// Whether this is the largest of a load's three ratios, and names the force that has it. In a tie,
// axial force comes before shear, and shear before moment.
pub spec fn Utilization.is_of(self, load: Load, capacity: Load) -> Bool {
  axial = load.axial.abs() / capacity.axial
  shear = load.shear.abs() / capacity.shear
  moment = load.moment.abs() / capacity.moment
  match @force {
    :axial => @ratio == axial and axial >= shear and axial >= moment
    :shear => @ratio == shear and shear > axial and shear >= moment
    :moment => @ratio == moment and moment > axial and moment > shear
  }
}

proof fn ratio_within_capacity(force: F64, capacity: F64) {
  require force.abs() <= capacity, 1e-30 <= capacity <= 1e30
  claim 0 <= force.abs() / capacity <= 1
}

pub fn Load.utilization(self, capacity: Load) -> Utilization {
  claim if capacity.is_capacity() and @is_within(capacity) {
    result.is_of(self, capacity) and 0 <= result.ratio <= 1
  }

  // None of the three ratios is NaN or over 1, so the loop finds the largest.
  proof if capacity.is_capacity() and @is_within(capacity) {
    ratio_within_capacity(@axial, capacity.axial)
    ratio_within_capacity(@shear, capacity.shear)
    ratio_within_capacity(@moment, capacity.moment)
  }

  var worst = Utilization { force: :axial, ratio: 0 }
  for force in Force.all {
    ratio = @force(force).abs() / capacity.force(force)
    if ratio > worst.ratio { worst = Utilization { force, ratio } }
  }

  worst
}
