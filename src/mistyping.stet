// Finds the diameters that no gauge gave, such as one with a misplaced decimal point or in inches.
import ./heat
import ./sheet { Diameter, Hole, Limits }
import ./sizes { Reading }

const most_times_off = 5

// Returns the hole's mistyped diameters, corrected for heat and in the sheet's order.
pub fn find_mistyped(hole: Hole) -> List<Reading> {
  claim are_mistyped(result, hole)

  hole.diameters
    .filter(diameter => is_mistyped(diameter, hole.limits))
    .map(diameter => sizes.corrected(diameter))
}

pub fn without_mistyped(hole: Hole) -> Hole {
  claim is_rest(result, hole)

  Hole {
    ..hole,
    diameters: hole.diameters.filter(diameter => not is_mistyped(diameter, hole.limits)),
  }
}

// The min isn't divided, since a fifth of it needn't be a whole micrometer.
fn is_mistyped(diameter: Diameter, limits: Limits) -> Bool {
  claim result == is_beyond_bounds(diameter, limits)

  size = sizes.corrected(diameter).size
  size * most_times_off < limits.min or size > limits.max * most_times_off
}

// Its corrected size is less than a fifth of the min, or more than five times the max.
pub spec fn is_beyond_bounds(d: Diameter, limits: Limits) -> Bool {
  size = heat.corrected(d.measured, d.part, d.gauge).units
  5 * size < limits.min.units or size > 5 * limits.max.units
}

// They're exactly the hole's diameters that are beyond the bounds, in their order.
pub spec fn are_mistyped(mistyped: [Reading], hole: Hole) -> Bool {
  sizes.are_corrected(mistyped, hole.diameters.filter(d => is_beyond_bounds(d, hole.limits)))
}

// It's the same hole, with exactly the diameters that are within the bounds.
pub spec fn is_rest(rest: Hole, hole: Hole) -> Bool {
  rest == Hole { ..hole, diameters: rest.diameters }
    and rest.diameters == hole.diameters.filter(d => not is_beyond_bounds(d, hole.limits))
}
