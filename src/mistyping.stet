// Finds the diameters that no gauge gave, such as one with a misplaced decimal point or in inches.
import ./sheet { Diameter, Hole, Limits }
import ./sizes { Reading }

const most_times_off = 5

// Returns the hole's mistyped diameters, corrected for heat and in the sheet's order.
pub fn find_mistyped(hole: Hole) -> List<Reading> {
  hole.diameters
    .filter(diameter => is_mistyped(diameter, hole.limits))
    .map(diameter => sizes.corrected(diameter))
}

pub fn without_mistyped(hole: Hole) -> Hole {
  Hole {
    ..hole,
    diameters: hole.diameters.filter(diameter => not is_mistyped(diameter, hole.limits)),
  }
}

// The min isn't divided, since a fifth of it needn't be a whole micrometer.
fn is_mistyped(diameter: Diameter, limits: Limits) -> Bool {
  size = sizes.corrected(diameter).size
  size * most_times_off < limits.min or size > limits.max * most_times_off
}
