// Finds what's still to be measured before a hole can be judged. Without these readings, a check
// could pass just because it had nothing to compare.
import ./sheet { Diameter, Hole }
import ./sizes { Reading }
import ./units { Angle, Coordinate, Degrees, Length }

// The third of a hole that's nearest to one of its faces.
pub type End = front | back

pub type Gap =
  | diameters_near(End)
  | second_direction
  | diameter_at(Coordinate, Angle)
  | center_near(End)

// Where a line of the sheet gives a diameter, even a mistyped one.
data Place { line: Int, depth: Coordinate, angle: Angle }

// The hole has only its real diameters, and `mistyped` are the others.
pub spec fn is_fully_measured(hole: Hole, mistyped: [Reading]) -> Bool {
  length = hole.length.units
  (any d in hole.diameters { 3 * d.depth.units <= length })
    and (any d in hole.diameters { 3 * d.depth.units >= 2 * length })
    and (any c in hole.centers { 3 * c.depth.units <= length })
    and (any c in hole.centers { 3 * c.depth.units >= 2 * length })
    and has_two_directions(hole.diameters)
    and is_full_grid(hole.diameters, every_place(hole, mistyped))
}

spec fn has_two_directions(diameters: [Diameter]) -> Bool {
  any a in diameters {
    any b in diameters { 4500 <= a.angle.units - b.angle.units <= 13_500 }
  }
}

// Every depth that's used has a real reading at every angle that's used.
spec fn is_full_grid(diameters: [Diameter], places: [Place]) -> Bool {
  every a in places {
    every b in places {
      any d in diameters { d.depth == a.depth and d.angle == b.angle }
    }
  }
}

spec fn every_place(hole: Hole, mistyped: [Reading]) -> [Place] {
  hole.diameters.map(d => Place { line: d.line, depth: d.depth, angle: d.angle })
    + mistyped.map(typo => Place { line: typo.line, depth: typo.depth, angle: typo.angle })
}

pub fn find_gaps(hole: Hole, mistyped: [Reading]) -> List<Gap> {
  claim result.is_empty() == is_fully_measured(hole, mistyped)

  var gaps = gaps_near(:front, hole) + gaps_near(:back, hole)
  if not spreads_around(hole.diameters) { gaps.push(:second_direction) }
  gaps + spaces_in_grid(hole.diameters, places_of(hole, mistyped))
}

fn gaps_near(end: End, hole: Hole) -> List<Gap> {
  var gaps = List<Gap>()
  if not hole.diameters.any(d => is_near(end, d.depth, hole.length)) {
    gaps.push(:diameters_near(end))
  }

  if not hole.centers.any(c => is_near(end, c.depth, hole.length)) { gaps.push(:center_near(end)) }
  gaps
}

fn is_near(end: End, depth: Coordinate, length: Length) -> Bool {
  match end {
    :front => depth * 3 <= length
    :back => depth * 3 >= length * 2
  }
}

// Angles wrap at 180°, so 170° is only 10° from 0°.
fn spreads_around(diameters: [Diameter]) -> Bool {
  claim result == has_two_directions(diameters)

  diameters.any(a => diameters.any(b => Degrees(45) <= a.angle - b.angle <= Degrees(135)))
}

// Returns them in the sheet's order.
fn places_of(hole: Hole, mistyped: [Reading]) -> List<Place> {
  claim is_permutation(result, every_place(hole, mistyped))

  real = hole.diameters.map(d => Place { line: d.line, depth: d.depth, angle: d.angle })
  typos = mistyped.map(typo => Place { line: typo.line, depth: typo.depth, angle: typo.angle })
  (real + typos).sorted_by(place => place.line)
}

fn spaces_in_grid(diameters: [Diameter], places: [Place]) -> List<Gap> {
  claim result.is_empty() == is_full_grid(diameters, places)

  depths = Set.of(places.map(place => place.depth)).keys()
  angles = Set.of(places.map(place => place.angle)).keys()
  var spaces = List<Gap>()
  for at, depth in depths {
    invariant spaces.is_empty() == every done in depths[..at] {
      every angle in angles { is_measured(diameters, done, angle) }
    }

    for next, angle in angles {
      invariant spaces.is_empty()
        == ((every done in depths[..at] {
          every other in angles { is_measured(diameters, done, other) }
        }) and every done in angles[..next] { is_measured(diameters, depth, done) })

      if not is_measured(diameters, depth, angle) { spaces.push(:diameter_at(depth, angle)) }
    }
  }

  spaces
}

fn is_measured(diameters: [Diameter], depth: Coordinate, angle: Angle) -> Bool {
  diameters.any(d => d.depth == depth and d.angle == angle)
}
