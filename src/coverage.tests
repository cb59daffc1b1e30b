import ./heat { Body }
import ./sheet { Center, Diameter, Limits }

// The hole is 90 mm long. Each diameter is a depth and an angle, and each center is a depth.
fn gaps_of(diameters: [(Coordinate, Angle)], centers: [Coordinate]) -> List<Gap> {
  steel = Body { expansion: 11.5, temperature: 20 }
  hole = Hole {
    name: "A",
    position: 0,
    length: 90,
    limits: Limits { min: 100, max: 101, taper: 1, ovality: 1 },
    diameters: diameters.map(((depth, angle)) => {
      Diameter { line: 1, depth, angle, measured: 100, part: steel, gauge: steel }
    }),
    centers: centers.map(depth => Center { line: 1, depth, x: 0, y: 0 }),
  }

  find_gaps(hole, [])
}

test "two directions and a center near each end are enough" {
  expect gaps_of([(30, 0), (30, 45), (60, 0), (60, 45)], [30, 60]).is_empty()
}

test "a hole with no readings needs everything" {
  expect gaps_of([], []) == [
    :diameters_near(:front),
    :center_near(:front),
    :diameters_near(:back),
    :center_near(:back),
    :second_direction,
  ]
}

test "the middle of a hole doesn't stand in for an end" {
  expect gaps_of([(30, 0), (30, 90), (59, 0), (59, 90)], [31, 60])
    == [:center_near(:front), :diameters_near(:back)]
}

test "directions that are nearly the same count as one" {
  angle: Angle = each(0, 44, 136, 179)
  expect gaps_of([(0, 0), (0, angle), (90, 0), (90, angle)], [0, 90]) == [:second_direction]
}

test "a reading that's struck out has to be replaced" {
  expect gaps_of([(0, 0), (0, 90), (45, 0), (90, 0), (90, 90)], [0, 90]) == [:diameter_at(45, 90)]
}
