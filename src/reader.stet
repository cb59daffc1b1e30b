// Reads a sheet from its text. A line that can't be understood refuses the whole sheet, since
// skipping it could drop a reading.
part meaning, reader_proof

import ./fields { Field, Mistake, check_names, named }
import ./heat { Body, Temperatures }
import ./sheet { Bar, Bush, Center, Diameter, Hole, Limits, Sheet }
import ./units { Celsius, Coordinate, Degrees, Expansion, Length, Limit, Millimeters }
import ./units { PartsPerMillion, Rounded }

data Expansions { part: Expansion, gauge: Expansion }
data Conditions { part: Body, gauge: Body }

// The sheet as far as it has been read.
type Draft {
  alignment: Limit? = none,
  expansions: Expansions? = none,
  bar: Bar? = none,
  conditions: Conditions? = none,  // From the current hole's latest temperature line.
  holes: List<Hole> = [],
}

pub fn read(text: Str) -> Sheet {
  // Every reading is kept in its own hole, and each diameter has its own temperatures.
  claim if succeeds { is_written(result, text.trim_prefix("\u{feff}").lines()) }

  lines = text.trim_prefix("\u{feff}").lines()
  var draft = Draft {}
  for index, line in lines {
    invariant draft.is_from(lines, index)

    spec before = draft
    draft.add_line(index + 1, line) catch e {
      fail Mistake { message: "line {index + 1}: {e.message}" }
    }

    proof one_more_line(before, draft, lines, index)
  }

  if draft.holes.is_empty() { fail Mistake { message: "the sheet has no holes" } }
  alignment = draft.alignment else fail Mistake { message: "the sheet has no alignment line" }
  Sheet { alignment, bar: draft.bar, holes: draft.holes }
}

fn Draft.add_line(edit self, number: Int, line: Str) {
  claim if succeeds { @follows(old self, number, line) }

  // Some editors would show what follows it as a new line, even after a comment.
  if line.has('\r') {
    fail Mistake { message: "a carriage return is in the middle of the line" }
  }

  if line.cut('#').1 is some(comment) and has_line_break(comment) {
    fail Mistake { message: "a line break is inside the comment" }
  }

  words = line.cut('#').0.words().list()
  keyword = words.first() else return
  values = words[1..]
  match keyword {
    "alignment" => @set_alignment(values)
    "expansion" => @set_expansions(values)
    "bar" => @set_bar(values)
    "hole" => @add_hole(values)
    "bush" => @add_bush(number, values)
    "temperature" => @set_temperatures(number, values)
    "diameter" => @add_diameter(number, values)
    "center" => @add_center(number, values)
    else => fail Mistake {
      message: "\"{keyword}\" isn't alignment, expansion, bar, hole, bush, temperature,"
        + " diameter or center",
    }
  }
}

// These are the rest of Unicode's line breaks. Some editors write one for Shift-Return.
fn has_line_break(text: Str) -> Bool {
  text.char_list().any(c => c is '\u{b}' | '\u{c}' | '\u{85}' | '\u{2028}' | '\u{2029}')
}

fn Draft.set_alignment(edit self, values: [Str]) {
  claim if succeeds { @has_set_alignment(old self, values) }

  [limit] = values else fail Mistake { message: "expected: alignment LIMIT" }
  if @alignment is not none { fail Mistake { message: "alignment is given twice" } }
  @alignment = Field { name: "alignment", text: limit }.limit()
}

fn Draft.set_expansions(edit self, values: [Str]) {
  claim if succeeds { @has_set_expansions(old self, values) }

  check_names(values, ["part", "gauge"])
  if @expansions is not none { fail Mistake { message: "expansion is given twice" } }
  @expansions = Expansions {
    part: named(values, "part").expansion(),
    gauge: named(values, "gauge").expansion(),
  }
}

fn Draft.set_bar(edit self, values: [Str]) {
  claim if succeeds { @has_set_bar(old self, values) }

  check_names(values, ["front", "back", "skim"])
  if @bar is not none { fail Mistake { message: "bar is given twice" } }
  bar = Bar {
    front: named(values, "front").coordinate(),
    back: named(values, "back").coordinate(),
    skim: named(values, "skim").limit(),
  }

  if bar.front >= bar.back {
    fail Mistake { message: "the bar's front must be less than its back" }
  }

  @bar = bar
}

fn Draft.add_hole(edit self, values: [Str]) {
  claim if succeeds { @has_added_hole(old self, values) }

  hole = read_hole(values)
  for other in @holes {
    if other.name == hole.name {
      fail Mistake { message: "there's already a hole {hole.name}" }
    }

    if overlap(hole, other) {
      fail Mistake { message: "{hole.name} overlaps {other.name}" }
    }
  }

  @holes.push(hole)
  @conditions = none  // A freshly cut hole can be much warmer than the one before it.
}

fn read_hole(values: [Str]) -> Hole {
  claim if succeeds { is_new_hole(result, values) }

  name = values.first() else fail Mistake { message: "the hole needs a name" }
  if name.has('=') or name.char_list().any(c => c.is_unsafe_to_print()) {
    fail Mistake { message: "the hole needs a name, with no = or control character in it" }
  }

  settings = values[1..]
  check_names(settings, ["at", "length", "min", "max", "taper", "ovality"])
  position = named(settings, "at").coordinate()
  length = named(settings, "length").length()
  limits = Limits {
    min: named(settings, "min").limit(),
    max: named(settings, "max").limit(),
    taper: named(settings, "taper").limit(),
    ovality: named(settings, "ovality").limit(),
  }

  if limits.min > limits.max { fail Mistake { message: "min is above max" } }
  Hole { name, position, length, limits }
}

fn overlap(a: Hole, b: Hole) -> Bool {
  a.position < b.position + b.length and b.position < a.position + a.length
}

fn Draft.add_bush(edit self, line: Int, values: [Str]) {
  claim if succeeds { @has_added_bush(old self, line, values) }

  check_names(values, ["min", "max"])
  edit hole = @holes.last() else fail Mistake { message: "a hole line has to come first" }
  bush = Bush { line, min: named(values, "min").limit(), max: named(values, "max").limit() }
  if bush.min > bush.max { fail Mistake { message: "min is above max" } }

  largest = hole.bushes.last()?.max else hole.limits.max
  if bush.min <= largest {
    fail Mistake { message: "the bush's min must be above {largest}, the max before it" }
  }

  hole.bushes.push(bush)
}

fn Draft.set_temperatures(edit self, line: Int, values: [Str]) {
  claim if succeeds { @has_set_temperatures(old self, line, values) }

  check_names(values, ["part", "gauge"])
  edit hole = @holes.last() else fail Mistake { message: "a hole line has to come first" }
  expansions = @expansions else fail Mistake { message: "an expansion line has to come first" }
  part = named(values, "part").temperature()
  gauge = named(values, "gauge").temperature()
  hole.temperatures.push(Temperatures { line, part, gauge })
  @conditions = Conditions {
    part: Body { expansion: expansions.part, temperature: part },
    gauge: Body { expansion: expansions.gauge, temperature: gauge },
  }
}

fn Draft.add_diameter(edit self, line: Int, values: [Str]) {
  claim if succeeds { @has_added_diameter(old self, line, values) }

  [depth, angle, size] = values else fail Mistake { message: "expected: diameter DEPTH ANGLE SIZE" }
  edit hole = @holes.last() else fail Mistake { message: "a hole line has to come first" }
  conditions = @conditions
    else fail Mistake { message: "this hole's temperature line has to come first" }
  diameter = Diameter {
    line,
    depth: read_depth(depth, hole),
    angle: Field { name: "the angle", text: angle }.angle(),
    measured: Field { name: "the size", text: size }.length(),
    part: conditions.part,
    gauge: conditions.gauge,
  }

  hole.diameters.push(diameter)
}

fn Draft.add_center(edit self, line: Int, values: [Str]) {
  claim if succeeds { @has_added_center(old self, line, values) }

  [depth, x, y] = values else fail Mistake { message: "expected: center DEPTH X Y" }
  edit hole = @holes.last() else fail Mistake { message: "a hole line has to come first" }
  center = Center {
    line,
    depth: read_depth(depth, hole),
    x: Field { name: "x", text: x }.coordinate(),
    y: Field { name: "y", text: y }.coordinate(),
  }

  hole.centers.push(center)
}

fn read_depth(text: Str, hole: Hole) -> Coordinate {
  field = Field { name: "the depth", text }
  depth = field.coordinate()
  if not (0 <= depth <= hole.length) { fail field.must_be("from 0 to the hole's length") }
  depth
}
