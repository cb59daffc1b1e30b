// Says what a sheet's lines mean, for the claim on reading it. A place in `lines` counts from 0.
part of reader

spec type Kind =
  | blank
  | alignment
  | expansion
  | bar
  | hole
  | bush
  | temperature
  | diameter
  | center
  | unknown

// The sheet has what its lines say and nothing else, and no line is passed over.
spec fn is_written(job: Sheet, lines: [Str]) -> Bool {
  at = latest(:alignment, lines, lines.size)
  at >= 0
    and says_alignment(values_of(lines[at]), job.alignment)
    and is_bar(job.bar, lines, lines.size)
    and are_understood(lines, lines.size)
    and are_holes(job.holes, lines, lines.size)
}

// Before `end`, each line is of a known kind, and those for the whole sheet aren't repeated.
spec fn are_understood(lines: [Str], end: Int) -> Bool {
  require 0 <= end <= lines.size

  every at in 0..end {
    kind = kind_of(lines[at])
    kind is not :unknown
      and if kind is :alignment | :expansion | :bar { latest(kind, lines, at) < 0 }
      and if kind is :bush | :temperature | :diameter | :center { holes_before(lines, at) > 0 }
  }
}

// It's from the bar line before `end`, or it's none if there isn't one.
spec fn is_bar(bar: Bar?, lines: [Str], end: Int) -> Bool {
  require 0 <= end <= lines.size

  at = latest(:bar, lines, end)
  if bar is some(given) { at >= 0 and says_bar(values_of(lines[at]), given) } else { at < 0 }
}

// There's a hole for each hole line before `end`, with the readings from there to the next one.
spec fn are_holes(holes: [Hole], lines: [Str], end: Int) -> Bool {
  require 0 <= end <= lines.size

  holes.size == holes_before(lines, end)
    and every index, hole in holes { is_hole(hole, index, lines, end) }
}

spec fn is_hole(hole: Hole, index: Int, lines: [Str], end: Int) -> Bool {
  require 0 <= end <= lines.size

  (any at in 0..end {
    kind_of(lines[at]) is :hole
      and holes_before(lines, at) == index
      and says_hole(values_of(lines[at]), hole.name, hole.position, hole.length, hole.limits)
  })
    and hole.bushes.map(bush => bush.line) == numbers_in_hole(:bush, index, lines, end)
    and hole.temperatures.map(taken => taken.line)
      == numbers_in_hole(:temperature, index, lines, end)
    and hole.diameters.map(diameter => diameter.line)
      == numbers_in_hole(:diameter, index, lines, end)
    and hole.centers.map(center => center.line) == numbers_in_hole(:center, index, lines, end)
    and (every bush in hole.bushes { is_bush(bush, lines) })
    and (every taken in hole.temperatures { are_temperatures(taken, lines) })
    and (every diameter in hole.diameters { is_diameter(diameter, lines) })
    and every center in hole.centers { is_center(center, lines) }
}

spec fn is_bush(bush: Bush, lines: [Str]) -> Bool {
  opaque
  at = bush.line - 1
  0 <= at < lines.size and says_bush(values_of(lines[at]), bush)
}

spec fn are_temperatures(taken: Temperatures, lines: [Str]) -> Bool {
  opaque
  at = taken.line - 1
  0 <= at < lines.size and says_temperatures(values_of(lines[at]), taken.part, taken.gauge)
}

spec fn is_diameter(diameter: Diameter, lines: [Str]) -> Bool {
  opaque
  at = diameter.line - 1
  0 <= at < lines.size
    and says_diameter(values_of(lines[at]), diameter)
    and are_conditions(diameter.part, diameter.gauge, lines, at)
}

spec fn is_center(center: Center, lines: [Str]) -> Bool {
  opaque
  at = center.line - 1
  0 <= at < lines.size and says_center(values_of(lines[at]), center)
}

// They're from the last temperature line before `end`, which is in the same hole.
spec fn are_conditions(part: Body, gauge: Body, lines: [Str], end: Int) -> Bool {
  require 0 <= end <= lines.size

  heat_at = latest(:temperature, lines, end)
  expansion_at = latest(:expansion, lines, end)
  heat_at > latest(:hole, lines, end)
    and expansion_at >= 0
    and says_temperatures(values_of(lines[heat_at]), part.temperature, gauge.temperature)
    and says_expansions(values_of(lines[expansion_at]), part.expansion, gauge.expansion)
}

// The place of the last line of this kind before `end`, or -1 if there's none.
spec fn latest(kind: Kind, lines: [Str], end: Int) -> Int {
  require 0 <= end <= lines.size
  claim -1 <= result < end

  if end == 0 or kind_of(lines[end - 1]) == kind { end - 1 } else { latest(kind, lines, end - 1) }
}

spec fn holes_before(lines: [Str], end: Int) -> Int {
  require 0 <= end <= lines.size
  claim result >= 0

  if end == 0 { return 0 }
  holes_before(lines, end - 1) + if kind_of(lines[end - 1]) is :hole { 1 } else { 0 }
}

// The line numbers, in order, of this kind of line in the hole with this index.
spec fn numbers_in_hole(kind: Kind, index: Int, lines: [Str], end: Int) -> [Int] {
  require 0 <= end <= lines.size
  claim if index >= holes_before(lines, end) { result.size == 0 }

  if end == 0 { return [] }
  before = numbers_in_hole(kind, index, lines, end - 1)
  if kind_of(lines[end - 1]) == kind and holes_before(lines, end) == index + 1 {
    before + [end]
  } else {
    before
  }
}

spec fn words_of(line: Str) -> List<Str> { line.cut('#').0.words().list() }

spec fn values_of(line: Str) -> [Str] {
  opaque
  if words_of(line).size == 0 { [] } else { words_of(line)[1..] }
}

spec fn kind_of(line: Str) -> Kind {
  opaque
  keyword = words_of(line).first() else return :blank
  if keyword == "alignment" { return :alignment }
  if keyword == "expansion" { return :expansion }
  if keyword == "bar" { return :bar }
  if keyword == "hole" { return :hole }
  if keyword == "bush" { return :bush }
  if keyword == "temperature" { return :temperature }
  if keyword == "diameter" { return :diameter }
  if keyword == "center" { return :center }
  :unknown
}

spec fn says_alignment(values: [Str], limit: Limit) -> Bool {
  opaque
  values is [value] and Rounded.read(value) == limit
}

spec fn says_expansions(values: [Str], part: PartsPerMillion, gauge: PartsPerMillion) -> Bool {
  opaque
  sets(values, "part", part) and sets(values, "gauge", gauge)
}

spec fn says_bar(values: [Str], bar: Bar) -> Bool {
  opaque
  sets<Millimeters>(values, "front", bar.front)
    and sets<Millimeters>(values, "back", bar.back)
    and sets<Rounded>(values, "skim", bar.skim)
}

spec fn says_bush(values: [Str], bush: Bush) -> Bool {
  opaque
  sets<Rounded>(values, "min", bush.min) and sets<Rounded>(values, "max", bush.max)
}

spec fn says_temperatures(values: [Str], part: Celsius, gauge: Celsius) -> Bool {
  opaque
  sets(values, "part", part) and sets(values, "gauge", gauge)
}

spec fn says_hole(
  values: [Str],
  name: Str,
  at: Millimeters,
  length: Millimeters,
  limits: Limits,
) -> Bool {
  opaque
  values.size > 0
    and values[0] == name
    and sets(values[1..], "at", at)
    and sets(values[1..], "length", length)
    and sets<Rounded>(values[1..], "min", limits.min)
    and sets<Rounded>(values[1..], "max", limits.max)
    and sets<Rounded>(values[1..], "taper", limits.taper)
    and sets<Rounded>(values[1..], "ovality", limits.ovality)
}

spec fn says_diameter(values: [Str], diameter: Diameter) -> Bool {
  opaque
  values is [depth, angle, size]
    and Millimeters.read(depth) == diameter.depth
    and (Degrees.read(angle) is some(degrees) and degrees.units % 18_000 == diameter.angle.units)
    and Millimeters.read(size) == diameter.measured
}

spec fn says_center(values: [Str], center: Center) -> Bool {
  opaque
  values is [depth, x, y]
    and Millimeters.read(depth) == center.depth
    and Millimeters.read(x) == center.x
    and Millimeters.read(y) == center.y
}

// One of the words is NAME=VALUE, with exactly this value.
spec fn sets<D: Decimal>(words: [Str], name: Str, value: D) -> Bool {
  any word in words {
    word.cut('=') is (key, some(text)) and key == name and D.read(text) == value
  }
}
