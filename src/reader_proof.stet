// Proves that a draft holds what its lines say, one line at a time.
part of reader

spec fn Draft.is_from(self, lines: [Str], end: Int) -> Bool {
  require 0 <= end <= lines.size

  alignment_at = latest(:alignment, lines, end)
  expansion_at = latest(:expansion, lines, end)
  are_understood(lines, end)
    and is_bar(@bar, lines, end)
    and are_holes(@holes, lines, end)
    and (if @alignment is some(limit) {
      alignment_at >= 0 and says_alignment(values_of(lines[alignment_at]), limit)
    } else {
      alignment_at < 0
    })
    and (if @expansions is some(given) {
      expansion_at >= 0 and says_expansions(values_of(lines[expansion_at]), given.part, given.gauge)
    } else {
      expansion_at < 0
    })
    and if @conditions is some(now) { are_conditions(now.part, now.gauge, lines, end) }
}

// The draft is what this line makes of the one before.
spec fn Draft.follows(self, before: Draft, number: Int, line: Str) -> Bool {
  values = values_of(line)
  match kind_of(line) {
    :blank => self == before
    :unknown => false
    :alignment => @has_set_alignment(before, values)
    :expansion => @has_set_expansions(before, values)
    :bar => @has_set_bar(before, values)
    :bush => @has_added_bush(before, number, values)
    :temperature => @has_set_temperatures(before, number, values)
    :hole => @has_added_hole(before, values)
    :diameter => @has_added_diameter(before, number, values)
    :center => @has_added_center(before, number, values)
  }
}

spec fn Draft.has_set_alignment(self, before: Draft, values: [Str]) -> Bool {
  before.alignment is none
    and @alignment is some(limit)
    and says_alignment(values, limit)
    and self == Draft { ..before, alignment: @alignment }
}

spec fn Draft.has_set_expansions(self, before: Draft, values: [Str]) -> Bool {
  before.expansions is none
    and @expansions is some(given)
    and says_expansions(values, given.part, given.gauge)
    and self == Draft { ..before, expansions: @expansions }
}

spec fn Draft.has_set_bar(self, before: Draft, values: [Str]) -> Bool {
  before.bar is none
    and @bar is some(bar)
    and says_bar(values, bar)
    and self == Draft { ..before, bar: @bar }
}

spec fn Draft.has_set_temperatures(self, before: Draft, number: Int, values: [Str]) -> Bool {
  @conditions is some(now)
    and @expansions is some(given)
    and now.part.expansion == given.part
    and now.gauge.expansion == given.gauge
    and says_temperatures(values, now.part.temperature, now.gauge.temperature)
    and @differs_in_last_hole(Draft { ..before, conditions: @conditions })
    and @holes.last() is some(hole)
    and before.holes.last() is some(was)
    and hole.temperatures.last() is some(taken)
    and hole.temperatures == was.temperatures + [taken]
    and hole == Hole { ..was, temperatures: hole.temperatures }
    and taken.line == number
    and taken.part == now.part.temperature
    and taken.gauge == now.gauge.temperature
}

spec fn Draft.has_added_hole(self, before: Draft, values: [Str]) -> Bool {
  @holes.last() is some(hole)
    and @holes == before.holes + [hole]
    and is_new_hole(hole, values)
    and self == Draft { ..before, holes: @holes, conditions: none }
}

spec fn is_new_hole(hole: Hole, values: [Str]) -> Bool {
  says_hole(values, hole.name, hole.position, hole.length, hole.limits)
    and hole.bushes.size == 0
    and hole.temperatures.size == 0
    and hole.diameters.size == 0
    and hole.centers.size == 0
}

spec fn Draft.has_added_bush(self, before: Draft, number: Int, values: [Str]) -> Bool {
  @differs_in_last_hole(before)
    and @holes.last() is some(hole)
    and before.holes.last() is some(was)
    and hole.bushes.last() is some(bush)
    and hole.bushes == was.bushes + [bush]
    and hole == Hole { ..was, bushes: hole.bushes }
    and bush.line == number
    and says_bush(values, bush)
}

spec fn Draft.has_added_diameter(self, before: Draft, number: Int, values: [Str]) -> Bool {
  @differs_in_last_hole(before)
    and @holes.last() is some(hole)
    and before.holes.last() is some(was)
    and hole.diameters.last() is some(diameter)
    and hole.diameters == was.diameters + [diameter]
    and hole == Hole { ..was, diameters: hole.diameters }
    and diameter.line == number
    and says_diameter(values, diameter)
    and @conditions is some(now)
    and diameter.part == now.part
    and diameter.gauge == now.gauge
}

spec fn Draft.has_added_center(self, before: Draft, number: Int, values: [Str]) -> Bool {
  @differs_in_last_hole(before)
    and @holes.last() is some(hole)
    and before.holes.last() is some(was)
    and hole.centers.last() is some(center)
    and hole.centers == was.centers + [center]
    and hole == Hole { ..was, centers: hole.centers }
    and center.line == number
    and says_center(values, center)
}

spec fn Draft.differs_in_last_hole(self, before: Draft) -> Bool {
  self == Draft { ..before, holes: @holes }
    and @holes.size == before.holes.size
    and every index in 0..@holes.size - 1 { @holes[index] == before.holes[index] }
}

proof fn one_more_line(before: Draft, after: Draft, lines: [Str], at: Int) {
  require 0 <= at < lines.size, before.is_from(lines, at), after.follows(before, at + 1, lines[at])
  claim after.is_from(lines, at + 1)

  prove every index, hole in after.holes { is_hole(hole, index, lines, at + 1) } by {
    hole_after_line(before, after, lines, at, index)
  }
}

proof fn hole_after_line(before: Draft, after: Draft, lines: [Str], at: Int, index: Int) {
  require 0 <= at < lines.size, before.is_from(lines, at), after.follows(before, at + 1, lines[at])
  require 0 <= index < after.holes.size
  claim is_hole(after.holes[index], index, lines, at + 1) by { cases kind_of(lines[at]) }

  if index < before.holes.size { prove is_hole(before.holes[index], index, lines, at) }
}
