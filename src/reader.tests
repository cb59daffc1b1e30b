import ./units { Angle, Temperature }

const start = """
  alignment 0.025
  expansion part=11.5 gauge=8
  hole A at=0 length=80 min=100 max=100.054 taper=0.02 ovality=0.015
  temperature part=31.5 gauge=22
  """

fn refusal(text: Str) -> Text {
  _ = read(text) catch e { return e.message }
  "accepted"
}

fn refusal_of_line(line: Str) -> Text { refusal("{start}\n{line}").trim_prefix("line 5: ") }

test "every kind of line is read" {
  job = read("\u{feff}{start}\r\n\r\n\tdiameter 10 270 100.0312 # again\r\ncenter 70 0.01 -0.02")
  part = Body { expansion: 11.5, temperature: 31.5 }
  gauge = Body { expansion: 8, temperature: 22 }
  hole = Hole {
    name: "A",
    position: 0,
    length: 80,
    limits: Limits { min: 100, max: 100.054, taper: 0.02, ovality: 0.015 },
    temperatures: [Temperatures { line: 4, part: 31.5, gauge: 22 }],
    diameters: [Diameter { line: 6, depth: 10, angle: 90, measured: 100.0312, part, gauge }],
    centers: [Center { line: 7, depth: 70, x: 0.01, y: -0.02 }],
  }

  expect job == Sheet { alignment: 0.025, holes: [hole] }
}

test "a temperature holds until the next one, and never into the next hole" {
  job = read("{start}\ndiameter 1 0 100\ntemperature gauge=20 part=25\ndiameter 1 0 100")
  expect job.holes[0].diameters.map(diameter => diameter.part.temperature.text())
    == ["31.50", "25.00"]
  expect refusal("{start}\nhole B at=80 length=9 min=1 max=2 taper=1 ovality=1\ndiameter 1 0 1")
    == "line 6: this hole's temperature line has to come first"
}

test "a reading that can't be understood is refused, and not skipped" {
  expect refusal_of_line("diamter 10 0 100").starts_with("\"diamter\" isn't alignment, ")
  expect refusal_of_line("diameter 10 0 100 100.1") == "expected: diameter DEPTH ANGLE SIZE"
  expect refusal_of_line("center 10 0") == "expected: center DEPTH X Y"
  expect refusal_of_line("# note\rcenter 10 0 9")
    == "a carriage return is in the middle of the line"
  expect refusal_of_line("diameter 10 0 100,02")
    == `the size must be a number with at most 6 decimal places, but it's "100,02"`
}

test "a reading that an editor shows on its own line isn't lost in the comment above it" {
  expect refusal_of_line("# again\u{2028}center 10 0 9") == "a line break is inside the comment"
}

test "wherever Unicode breaks a line, the next one is read or the sheet is refused" {
  above = each("", "# again", "center 70 0 0", "center 70 0 0 # again")
  line_break = each("\n", "\r\n", "\r", "\u{b}", "\u{c}", "\u{85}", "\u{2028}", "\u{2029}")
  job = read("{start}\n{above}{line_break}diameter 10 0 140") catch _ { return }
  expect job.holes[0].diameters.size == 1
}

test "a number outside its range is refused" {
  expect refusal_of_line("diameter 80 360 100") == "accepted"
  expect refusal_of_line("diameter 80.1 0 100").starts_with("the depth must be from 0 to the hole")
  expect refusal_of_line("center -1 0 0").starts_with("the depth must be from 0 to the hole")
  expect refusal_of_line("diameter 10 361 100").starts_with("the angle must be from 0 to 360")
  expect refusal_of_line("diameter 10 -1 100").starts_with("the angle must be from 0 to 360")
  expect refusal_of_line("diameter 10 0 0").starts_with("the size must be above 0")
  expect refusal_of_line("center 10 1e7 0").starts_with("x must be from -1000000")
  expect refusal_of_line("temperature part=-300 gauge=20").starts_with("part must be from -273")
  expect refusal("expansion part=1 gauge=501").starts_with("line 1: gauge must be from -100")
  expect refusal("alignment -1").starts_with("line 1: alignment must be from 0")
  expect refusal("alignment 0.0255").contains("at most 3 decimal places")
}

test "a hole is described in full, and only once" {
  rest = "length=80 min=1 max=2 taper=1 ovality=1"
  expect refusal_of_line("hole B at=-80 {rest}") == "accepted"
  expect refusal_of_line("hole B at=79 {rest}") == "B overlaps A"
  expect refusal_of_line("hole A at=90 {rest}") == "there's already a hole A"
  expect refusal_of_line("hole B {rest}") == "at= is missing"
  expect refusal_of_line("hole B at=90 at=91 {rest}") == "at is given twice"
  expect refusal_of_line("hole B at 90") == `expected NAME=VALUE, but found "at"`
  expect refusal_of_line("hole B to=90").starts_with(`"to" isn't one of at, length`)
  expect refusal_of_line("hole B at=90 length=9 min=2 max=1 taper=1 ovality=1")
    == "min is above max"
  expect refusal_of_line(each("hole", "hole at=90", "hole \u{1b}c")).contains("needs a name")
}

test "lines that are missing, repeated or out of order are refused" {
  hole = "hole A at=0 length=80 min=1 max=2 taper=1 ovality=1"
  expect refusal("") == "the sheet has no holes"
  expect refusal(hole) == "the sheet has no alignment line"
  expect refusal("{hole}\ntemperature part=1 gauge=1")
    == "line 2: an expansion line has to come first"
  expect refusal(each("center 1 0 0", "diameter 1 0 1", "temperature part=1 gauge=1"))
    == "line 1: a hole line has to come first"
  expect refusal_of_line("alignment 1") == "alignment is given twice"
  expect refusal_of_line("expansion part=1 gauge=1") == "expansion is given twice"
}

type Depth = Millimeters where 0 <= it <= 80

type Entry =
  | hole
  | heat(Temperature, Temperature)
  | diameter(Depth, Angle, Length)
  | center(Depth, Coordinate, Coordinate)
  | note

// The claim on `read` says nothing about which sheets it accepts.
test "any sheet that's written properly is accepted, and reads back" (entries: List<Entry>) {
  limits = Limits { min: 100, max: 100.054, taper: 0.02, ovality: 0.015 }
  var lines = start.lines().map(line => Text(line))
  var holes: List<Hole> = [Hole { name: "A", position: 0, length: 80, limits }]
  var part = Body { expansion: 11.5, temperature: 31.5 }
  var gauge = Body { expansion: 8, temperature: 22 }
  holes[0].temperatures.push(Temperatures { line: 4, part: 31.5, gauge: 22 })
  for entry in entries {
    line = lines.size + 1
    last = holes.size - 1
    match entry {
      :hole => {
        lines.push(
          "hole H{line} ovality=0.015 taper=0.02 max=100.054 min=100 length=80 at={80 * line}"
        )
        lines.push("temperature part={part.temperature} gauge={gauge.temperature}")
        holes.push(Hole { name: "H{line}", position: Coordinate(80 * line), length: 80, limits })
        holes[last + 1].temperatures.push(Temperatures {
          line: line + 1,
          part: part.temperature,
          gauge: gauge.temperature,
        })
      }
      :heat(of_part, of_gauge) => {
        lines.push("temperature gauge={of_gauge} part={of_part}")
        holes[last].temperatures.push(Temperatures { line, part: of_part, gauge: of_gauge })
        part.temperature = of_part
        gauge.temperature = of_gauge
      }
      :diameter(depth, angle, measured) => {
        lines.push("diameter {depth} {angle} {measured} # center 1 2 3")
        holes[last].diameters.push(Diameter { line, depth, angle, measured, part, gauge })
      }
      :center(depth, x, y) => {
        lines.push("\tcenter  {depth}\t{x} {y} ")
        holes[last].centers.push(Center { line, depth, x, y })
      }
      :note => lines.push("# diameter 1 0 100")
    }
  }

  expect read(lines.join(each("\n", "\r\n"))) == Sheet { alignment: 0.025, holes }
}

test "a hole is compared with every hole before it, by both their lengths" {
  rest = "min=1 max=1 taper=0 ovality=0"
  expect refusal_of_line("hole B at=70 length=5 {rest}") == "B overlaps A"
  expect refusal_of_line("hole B at=-150 length=200 {rest}") == "B overlaps A"
  expect refusal_of_line("hole B at=-5 length=5 {rest}") == "accepted"

  second = "hole B at=200 length=9 {rest}"
  expect refusal_of_line("{second}\nhole C at=9 length=9 {rest}") == "line 6: C overlaps A"
  expect refusal_of_line("{second}\nhole A at=400 length=9 {rest}")
    == "line 6: there's already a hole A"
}

test "a second value for the part or the gauge is refused, and not dropped" {
  expect refusal_of_line("temperature part=27 gauge=20 part=72") == "part is given twice"
  expect refusal("expansion part=1 gauge=1 gauge=2") == "line 1: gauge is given twice"
}

test "a bar may come anywhere, and neither it nor a bush ends a temperature" {
  var lines = "{start}\nbush max=101.05 min=101\ndiameter 1 0 100".lines()
  lines.insert(each(0..=6), "bar skim=0.02 front=-150.000001 back=1400")
  job = read(lines.join("\n"))
  expect job.bar == Bar { front: -150.000001, back: 1400, skim: 0.02 }
  expect job.holes[0].bushes.map(bush => "{bush.min} {bush.max}") == ["101.000 101.050"]
  expect job.holes[0].diameters[0].part.temperature == 31.5
}

test "a bar is described in full, and only once" {
  bar = "bar front=0 back=0.000001 skim=0"
  expect refusal_of_line(bar) == "accepted"
  expect refusal_of_line("{bar}\n{bar}") == "line 6: bar is given twice"
  expect refusal_of_line("bar front=0 back=1") == "skim= is missing"
  expect refusal_of_line("{bar} skim=1") == "skim is given twice"
  expect refusal_of_line("bar front=5 back={each(4, 5)} skim=0")
    == "the bar's front must be less than its back"
  expect refusal_of_line("bar front=0 back=1 skim=-0.001").starts_with("skim must be from 0")
  expect refusal_of_line("bar front=0 back=1 skim=0.0005").contains("at most 3 decimal places")
}

test "each bush is larger than its own hole, and than that hole's earlier bushes" {
  bush = "bush min=100.055 max=101"
  expect refusal_of_line("{bush}\nbush min=101.001 max=101.001") == "accepted"
  expect refusal_of_line("bush min=100.054 max=101")
    == "the bush's min must be above 100.054, the max before it"
  expect refusal_of_line("{bush}\nbush min=101 max=102")
    == "line 6: the bush's min must be above 101.000, the max before it"
  expect refusal_of_line("{bush}\nhole B at=90 length=9 min=1 max=2 taper=1 ovality=1\n{bush}")
    == "accepted"
}

test "a bush is described in full, below a hole" {
  expect refusal("bush min=1 max=2") == "line 1: a hole line has to come first"
  expect refusal_of_line("bush min=102 max=101.999") == "min is above max"
  expect refusal_of_line("bush min=102") == "max= is missing"
  expect refusal_of_line("bush min=102 max=103 taper=1").starts_with(`"taper" isn't one of min`)
  expect refusal_of_line("bush min=102.0005 max=103").contains("at most 3 decimal places")
}
