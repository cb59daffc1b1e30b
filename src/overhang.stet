// Allows for diameters that were taken nearer to a face than any center. Between its outermost
// centers, a straight bore is no further from the axis than they are. Past them, it can be.
import ./sheet { Hole }
import ./sizes { Reading }
import ./units { Coordinate }

// The depths of a hole's outermost centers.
pub data Stretch { front: Coordinate, back: Coordinate } where front < back

pub fn stretch_of(hole: Hole) -> Stretch? {
  claim if result is some(stretch) {
    (any center in hole.centers { center.depth == stretch.front })
      and (any center in hole.centers { center.depth == stretch.back })
      and every center in hole.centers { stretch.front <= center.depth <= stretch.back }
  }

  front = try hole.centers.min_by(center => center.depth.units)
  back = try hole.centers.max_by(center => center.depth.units)
  if front.depth < back.depth { Stretch { front: front.depth, back: back.depth } } else { none }
}

// Returns the least size, in micrometers, that's sure to reach the wall at every reading if no
// center is further than `move` from the axis.
pub fn Stretch.sure_size(self, readings: [Reading], move: i128) -> i128 {
  claim every size: Int { (size >= result) == @is_sure(size, readings, move) }

  readings.map(reading => @sure_size_at(reading, move)).max()
    else panic("a hole isn't recut without diameters")
}

fn Stretch.sure_size_at(self, reading: Reading, move: i128) -> i128 {
  claim every size: Int { (size >= result) == @reaches_wall(size, reading, move) }

  depth = reading.depth.units
  lever = (depth - @front.units).abs() + (depth - @back.units).abs()
  length = @back.units - @front.units
  reading.size.units + (2 * move * lever + length - 1).floor_div(length)  // This rounds up.
}

pub spec fn Stretch.is_sure(self, size: Int, readings: [Reading], move: Int) -> Bool {
  every reading in readings { @reaches_wall(size, reading, move) }
}

// At worst, the outermost centers are `move` off on opposite sides, and the bore runs on from
// there.
spec fn Stretch.reaches_wall(self, size: Int, reading: Reading, move: Int) -> Bool {
  opaque
  length = @back.units - @front.units
  overhang = max(max(@front.units - reading.depth.units, reading.depth.units - @back.units), 0)
  (size - reading.size.units) * length >= 2 * move * (length + 2 * overhang)
}

// Returns where centers would have to be taken to leave no diameter beyond them.
pub fn Stretch.depths_beyond(self, readings: [Reading]) -> List<Coordinate> {
  depths = readings.map(reading => reading.depth)
  var beyond = List<Coordinate>()
  if depths.min() is some(least) and least < @front { beyond.push(least) }
  if depths.max() is some(most) and most > @back { beyond.push(most) }
  beyond
}
