// The forces in a member, and how they compare with its capacity.

// A member's load or its capacity. The units are the engineer's, and are never converted.
pub data Load { axial: F64, shear: F64, moment: F64 }

pub Load is vector

pub const no_load = Load { axial: 0, shear: 0, moment: 0 }

pub type Force = axial | shear | moment

pub fn Load.force(self, force: Force) -> F64 {
  match force {
    :axial => @axial
    :shear => @shear
    :moment => @moment
  }
}

pub fn Load.abs(self) -> Load {
  Load { axial: @axial.abs(), shear: @shear.abs(), moment: @moment.abs() }
}

// The forces are compared directly, since a ratio of 1 could be rounded from either side.
pub fn Load.is_within(self, capacity: Load) -> Bool {
  claim result == every force: Force { @force(force).abs() <= capacity.force(force) }

  @axial.abs() <= capacity.axial
    and @shear.abs() <= capacity.shear
    and @moment.abs() <= capacity.moment
}

// The force that is closest to its capacity, and the part of that capacity which it uses.
pub data Utilization { force: Force, ratio: F64 }

// In a tie, axial force comes before shear, and shear before moment.
pub fn Load.utilization(self, capacity: Load) -> Utilization {
  var worst = Utilization { force: :axial, ratio: 0 }
  for force in Force.all {
    ratio = @force(force).abs() / capacity.force(force)
    if ratio > worst.ratio { worst = Utilization { force, ratio } }
  }

  worst
}
