// Builds sheets for the tests of other modules, and gets their reports and plans.
import ./inspection { Inspection }
import ./plan_report
import ./proposal
import ./reader
import ./report
import ./sheet { Bar, Sheet }

pub const sound_holes: [Str; 4] = ["A", "B", "C", "D"]

// A sound hole with this name, 500 mm on from the one before. Its four diameters are 100.020, and
// its three centers are at 0.
fn sound_hole(index: Int, name: Str) -> Text {
  """
    hole {name} at={500 * index} length=100 min=100 max=100.054 taper=0.02 ovality=0.015
    temperature part=20 gauge=20
    diameter 10 0 100.020
    diameter 10 90 100.020
    diameter 90 0 100.020
    diameter 90 90 100.020
    center 10 0 0
    center 50 0 0
    center 90 0 0
    """
}

// Returns a sheet of the sound holes A to D, after replacing some of its lines. A's diameters are
// on lines 5 to 8 and its centers on lines 9 to 11, and each later hole is 9 lines further on.
pub fn sheet_with(changes: [(Int, Text)]) -> Text {
  var text = "alignment 0.025\nexpansion part=11.5 gauge=11.5\n"
  for index, name in sound_holes { text.add("{sound_hole(index, name)}\n") }

  var lines = text.lines().map(line => Text(line))
  for (number, line) in changes { lines[number - 1] = line }
  lines.join("\n")
}

pub fn inspect_with(changes: [(Int, Text)]) -> Inspection {
  inspection.inspect(reader.read(sheet_with(changes)))
}

// The changes that move all of B's centers to this x.
pub fn b_moved_to(x: Str) -> List<(Int, Text)> {
  [(18, "center 10 {x} 0"), (19, "center 50 {x} 0"), (20, "center 90 {x} 0")]
}

// The changes that give these sizes to the diameters of one of the sound holes.
pub fn sized(name: Str, sizes: Str) -> List<(Int, Text)> {
  index = sound_holes.find(name) else panic("the sheet has holes A to D")
  lines = diameter_lines(sizes, back: 90)
  List.filled_by(4, at => (5 + 9 * index + at, lines[at]))
}

// The diameters at depths 10 and `back`, each at 0° and 90°. `sizes` has four words, or one for
// all.
fn diameter_lines(sizes: Str, back: Int) -> List<Text> {
  words = sizes.words().list()
  places = ["10 0", "10 90", "{back} 0", "{back} 90"]
  List.filled_by(4, at => "diameter {places[at]} {if words is [size] { size } else { words[at] }}")
}

// A hole that's to be 130.000 to 130.063. It has four diameters, at depths 10 and 80, and a center
// at depths 10, 45 and 80. It takes 9 lines, and one more for each bush and further diameter.
pub fn bore(
  name: Str,
  at: Int,
  sizes: Str = "130.030",
  center: Str = "0 0",  // The x and y of all three centers.
  bushes: Int = 0,
  heat: Str = "part=20 gauge=20",
  more_diameters: [Str] = [],  // Each is a depth, an angle and a size.
  centers: [Str]? = none,      // Each is a depth, an x and a y. They replace the usual three.
) -> Text {
  var text = "hole {name} at={at} length=90 min=130.000 max=130.063 taper=0.025 ovality=0.020\n"
  for bush in 1..=bushes { text.add("bush min={130 + bush} max={130 + bush}.063\n") }
  text.add("temperature {heat}\n")
  for line in diameter_lines(sizes, back: 80) { text.add("{line}\n") }
  for diameter in more_diameters { text.add("diameter {diameter}\n") }
  if centers is some(given) {
    for one in given { text.add("center {one}\n") }
  } else {
    for depth in [10, 45, 80] { text.add("center {depth} {center}\n") }
  }

  text
}

const heading = "alignment 0.030\nexpansion part=11.7 gauge=11.5\n"
const usual_bar = "front=-150 back=1400 skim=0.020"
pub const fine_bar = "front=-150 back=1400 skim=0.005"

// The first hole is on line 4, and its centers are on lines 10 to 12.
pub fn sheet_of(holes: [Text], bar: Str = usual_bar) -> Text {
  "{heading}bar {bar}\n{holes.join("")}"
}

pub fn job_of(holes: [Text], bar: Str = usual_bar) -> Sheet { parsed(sheet_of(holes, bar)) }

// The first hole is on line 3, and its centers are on lines 9 to 11.
pub fn job_without_bar(holes: [Text]) -> Sheet { parsed("{heading}{holes.join("")}") }

pub fn parsed(text: Str) -> Sheet {
  reader.read(text) catch e { panic("a sample is a proper sheet: {e.message}") }
}

pub fn bar_of(job: Sheet) -> Bar { job.bar else panic("a sheet for a plan has a bar") }

pub fn report_on(job: Sheet) -> Text { report.write(inspection.inspect(job)) }

pub fn plan_for(job: Sheet) -> Text {
  inspected = inspection.inspect(job)
  plan_report.write(proposal.propose(inspected, bar_of(job)), inspected, bar_of(job))
}
