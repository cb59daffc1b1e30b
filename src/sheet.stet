// What a crew's sheet says. Each reading keeps its line number, so that a report can point to it.
import ./heat { Body, Temperatures }
import ./units { Angle, Coordinate, Length, Limit }

// `alignment` is how far a center may be from the common axis.
pub data Sheet { alignment: Limit, holes: List<Hole> }

pub data Hole {
  name: Text,
  position: Coordinate,  // Where its front face is along the row. Depths run on from there.
  length: Length,
  limits: Limits,
  temperatures: List<Temperatures> = [],
  diameters: List<Diameter> = [],
  centers: List<Center> = [],
}

pub data Limits { min: Limit, max: Limit, taper: Limit, ovality: Limit }

pub data Diameter {
  line: Int,
  depth: Coordinate,
  angle: Angle,
  measured: Length,
  part: Body,
  gauge: Body,
}

// x and y are offsets from the crew's reference line, such as a laser beam or a wire.
pub data Center { line: Int, depth: Coordinate, x: Coordinate, y: Coordinate }
