// What a crew's sheet says. Each reading keeps its line number, so that a report can point to it.
import ./heat { Body, Temperatures }
import ./units { Angle, Coordinate, Length, Limit }

// `alignment` is how far a center may be from the common axis.
pub data Sheet { alignment: Limit, bar: Bar? = none, holes: List<Hole> }

// The boring bar: where its bearings are along the row, and the least depth that it can cut.
pub data Bar { front: Coordinate, back: Coordinate, skim: Limit }

pub data Hole {
  name: Text,
  position: Coordinate,  // Where its front face is along the row. Depths run on from there.
  length: Length,
  limits: Limits,
  bushes: List<Bush> = [],  // The smallest comes first.
  temperatures: List<Temperatures> = [],
  diameters: List<Diameter> = [],
  centers: List<Center> = [],
}

pub data Limits { min: Limit, max: Limit, taper: Limit, ovality: Limit }

// Limits that a hole may be bored to instead of its own, to take a bush.
pub data Bush { line: Int, min: Limit, max: Limit }

pub data Diameter {
  line: Int,
  depth: Coordinate,
  angle: Angle,
  measured: Length,
  part: Body,
  gauge: Body,
}

// x and y are offsets from the crew's reference line, such as a laser beam or a wire.
pub data Center { line: Int, depth: Coordinate, x: Coordinate, y: Coordinate }
