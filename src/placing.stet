// Says where else a center may have been taken, if its depth was mistyped.
import ./axis { Span }
import ./sheet { Hole }
import ./units { Coordinate, Length }

// `depths` has each depth that the sheet gives for a diameter or a center, in any hole.
pub data Layout { extents: List<Extent>, depths: List<Coordinate> }

pub data Extent { position: Coordinate, length: Length }

pub fn layout_of(holes: [Hole]) -> Layout {
  claim is_layout(result, holes)

  Layout {
    extents: holes.map(hole => Extent { position: hole.position, length: hole.length }),
    depths: Set.of(depths_of(holes)).keys(),
  }
}

fn depths_of(holes: [Hole]) -> List<Coordinate> {
  claim result == every_depth(holes)

  var depths = List<Coordinate>()
  for hole in holes {
    depths.append(hole.diameters.map(d => d.depth) + hole.centers.map(center => center.depth))
  }

  depths
}

// Returns where along the row each of the depths would be, if it's within this hole.
pub fn Layout.positions_in(self, hole: Int) -> List<Span> {
  claim every position: Span { result.has(position) == @allows(hole, position) }

  extent = @extents.get(hole) else panic("each center's hole is in the layout")
  @depths.filter(depth => depth <= extent.length).map(depth => Span(extent.position + depth))
}

pub spec fn Layout.allows(self, hole: Int, position: Span) -> Bool {
  @extents.get(hole) is some(extent) and any depth in @depths {
    depth <= extent.length and position.units == extent.position.units + depth.units
  }
}

pub spec fn is_layout(layout: Layout, holes: [Hole]) -> Bool {
  layout.extents == holes.map(hole => Extent { position: hole.position, length: hole.length })
    and every depth: Coordinate { layout.depths.has(depth) == gives_depth(holes, depth) }
}

pub spec fn gives_depth(holes: [Hole], depth: Coordinate) -> Bool {
  any hole in holes {
    (any d in hole.diameters { d.depth == depth })
      or any center in hole.centers { center.depth == depth }
  }
}

spec fn every_depth(holes: [Hole]) -> [Coordinate] {
  claim every depth: Coordinate { result.has(depth) == gives_depth(holes, depth) }

  last = holes.last() else return []
  every_depth(holes[..holes.size - 1])
    + (last.diameters.map(d => d.depth) + last.centers.map(center => center.depth))
}

// The centers' x and y make no difference to a layout.
pub proof fn only_depths_matter(a: [Hole], b: [Hole]) {
  require a.size == b.size, every at, hole in a { has_same_depths(hole, b[at]) }
  claim if layout_of(a) returns first and layout_of(b) returns second { first == second }
}

pub spec fn has_same_depths(a: Hole, b: Hole) -> Bool {
  a.position == b.position
    and a.length == b.length
    and a.diameters == b.diameters
    and a.centers.map(center => center.depth) == b.centers.map(center => center.depth)
}
