// Builds sheets for the tests of other modules.
import ./inspection { Inspection }
import ./reader

// A sound hole with this name, 500 mm on from the one before. Its four diameters are 100.020, and
// its three centers are at 0.
fn sound_hole(index: Int, name: Str) -> Text {
  """
    hole {name} at={500 * index} length=100 min=100 max=100.054 taper=0.02 ovality=0.015
    temperature part=20 gauge=20
    diameter 10 0 100.020
    diameter 10 90 100.020
    diameter 90 0 100.020
    diameter 90 90 100.020
    center 10 0 0
    center 50 0 0
    center 90 0 0
    """
}

// Returns a sheet of the sound holes A to D, after replacing some of its lines. A's diameters are
// on lines 5 to 8 and its centers on lines 9 to 11, and each later hole is 9 lines further on.
pub fn sheet_with(changes: [(Int, Text)]) -> Text {
  var text = "alignment 0.025\nexpansion part=11.5 gauge=11.5\n"
  for index, name in ["A", "B", "C", "D"] { text.add("{sound_hole(index, name)}\n") }

  var lines = text.lines().map(line => Text(line))
  for (number, line) in changes { lines[number - 1] = line }
  lines.join("\n")
}

pub fn inspect_with(changes: [(Int, Text)]) -> Inspection {
  inspection.inspect(reader.read(sheet_with(changes)))
}

// The changes that move all of B's centers to this x.
pub fn b_moved_to(x: Str) -> List<(Int, Text)> {
  [(18, "center 10 {x} 0"), (19, "center 50 {x} 0"), (20, "center 90 {x} 0")]
}

// Takes a size for each of a hole's four diameters, or one for them all.
fn four_sizes(sizes: Str) -> List<Text> {
  words = sizes.words().map(word => Text(word))
  if words is [size] { List.filled(4, size) } else { words }
}

// A hole that's to be 130.000 to 130.063. Its diameters are at depths 10 and 80, each at 0° and
// 90°, and its three centers are at `center`. It takes 9 lines, and one more for each bush.
pub fn bore(
  name: Str,
  at: Int,
  sizes: Str = "130.030",
  center: Str = "0 0",
  bushes: Int = 0,
) -> Text {
  var text = "hole {name} at={at} length=90 min=130.000 max=130.063 taper=0.025 ovality=0.020\n"
  for bush in 1..=bushes { text.add("bush min={130 + bush} max={130 + bush}.063\n") }
  text.add("temperature part=20 gauge=20\n")
  for index, size in four_sizes(sizes) {
    text.add("diameter {10 + index / 2 * 70} {index % 2 * 90} {size}\n")
  }

  for depth in [10, 45, 80] { text.add("center {depth} {center}\n") }
  text
}

pub const fine_bar = "front=-150 back=1400 skim=0.005"

// The first hole is on line 4.
pub fn job_of(holes: [Text], bar: Str = "front=-150 back=1400 skim=0.020") -> Text {
  "alignment 0.030\nexpansion part=11.7 gauge=11.5\nbar {bar}\n" + holes.join("")
}
