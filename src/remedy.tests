import ./reader
import ./samples { b_moved_to, inspect_with, sheet_with, sized }
import ./units { Millimeters }
import ./wording { millimeters }

fn for_b(changes: [(Int, Text)]) -> Remedy { for_b_of(4, changes) }

const rough = "99.9"

test "a hole with metal to spare is recut" {
  expect for_b(sized("B", rough)) == :recut(100)
  expect for_b(sized("B", "100.02 100.02 100.05 100.05")) == :recut(100.05)
}

test "an oversize hole is built up" {
  expect for_b(sized("B", "100.055 100.055 100.05 100.05")) == :oversize
}

test "moving a hole takes twice the move out of it" {
  expect for_b(sized("B", rough) + b_moved_to("0.077")) == :recut(100.054)
  expect for_b(sized("B", rough) + b_moved_to("0.078")) == :too_far_off(100_056)
}

test "one reading doesn't send a hole to be welded" {
  moved = sized("B", rough) + b_moved_to("0.07")
  expect for_b(moved + [(19, "center 50 0.7 0")]) == :enough_metal_without([19])
  expect for_b(moved + [(15, "diameter 10 90 99.915")]) == :enough_metal_without([15])
}

// The same, in a row that ends after this many holes.
fn for_b_of(holes: Int, changes: [(Int, Text)]) -> Remedy {
  var job = reader.read(sheet_with(changes))
  job.holes.truncate(holes)
  advise_row(inspection.inspect(job))[1] else panic("B fails")
}

test "a slip that drags the axis of two holes doesn't send its own hole to be welded" {
  askew = sized("B", rough) + [(18, "center 10 -0.06 0"), (20, "center 90 0.06 0")]
  expect for_b_of(2, askew) is :recut(_)
  expect for_b_of(2, askew + [(19, "center 50 0 0.9")]) == :enough_metal_without([19])

  // A repeat that agrees settles it, once A's centers, which it puts in doubt, are repeated too.
  repeated = askew + [(19, "center 50 0 0.9\ncenter 50 0 0.9")]
  expect for_b_of(2, repeated) == :wait_for(["A"])
  expect for_b_of(
    2,
    repeated + [(10, "center 10 0 0\ncenter 50 0 0\ncenter 50 0 0\ncenter 90 0 0")],
  ) is :too_far_off(_)
}

type Error = Millimeters where -0.1 <= it <= 0.1
type Slip = Millimeters where -9 <= it <= 9

// B's wall is at most 0.2 from where it should be, and there's 0.527 to take off that wall.
test "no slip in a hole that has the metal to be recut sends it to be welded" (
  shift: Error,
  tilt: Error,
  slip: (Slip, Slip),
) {
  set_time_limit(120s)
  var changes = sized("B", "99")
  misread = each(0..3)
  for at in 0..3 {
    (x, y) = if at == misread { slip } else { (shift + tilt * (at - 1), Millimeters(0)) }
    changes.push((18 + at, "center {10 + 40 * at} {x} {y}"))
  }

  expect for_b_of(each(2..=4), changes) is not :too_far_off(_)
}

test "another hole's center decides the cut once a repeat bears it out" {
  moved = sized("B", rough) + b_moved_to("0.078")
  expect for_b(moved + [(9, "center 10 0.02 0")]) == :too_little_metal_without([9])
  expect for_b(moved + [(9, "center 10 0.02 0\ncenter 10 0.02 0")]) is :recut(_)
}

type Displacement = Int where 150 <= it <= 400
type Misreading = Int where -45 <= it <= 45

// B is displaced, and has just the metal to be bored on the true axis, or a micrometer too little.
test "whatever one center of another hole reads, a cut that's advised is the right one" (
  displacement: Displacement,
  slip: Misreading,
) {
  set_time_limit(120s)
  spare = each(-1, 0)
  size = millimeters(100_054 - 2 * displacement - spare)
  (line, depth) = each((9, 10), (10, 50), (11, 90), (27, 10), (28, 50), (29, 90))
  changes = sized("B", size) + b_moved_to(millimeters(displacement))

  // A small slip stays in the axis, and a large one is doubted.
  x = millimeters(slip * each(1, 20))
  remedy = for_b_of(each(3, 4), changes + [(line, "center {depth} {x} 0")])
  if remedy is :recut(_) { expect spare >= 0 }
  if remedy is :too_far_off(_) { expect spare < 0 }
}

// B's diameters are at depths 10 and 90, where it's 0.094 from the axis.
const askew_near_middle: List<(Int, Text)> = [
  (18, "center 33 -0.04 0"),
  (19, ""),
  (20, "center 67 0.04 0"),
]

test "an askew hole isn't recut if it wouldn't clean up at a diameter beyond its centers" {
  askew = sized("B", rough) + askew_near_middle
  expect for_b(askew) == :needs_centers([10, 90])
  expect for_b(askew + [(19, "center 10 -0.094 0\ncenter 90 0.094 0")]) == :too_far_off(100_088)
}

test "a hole with metal to spare is recut without centers as far out as its diameters" {
  expect for_b(sized("B", "99.865") + askew_near_middle) == :recut(100.054)
}

type Inset = Int where 0 <= it <= 33
type Micrometers = Int where -100 <= it <= 100

// B is a straight bore, so it's known how far off it is at every depth, and not just at its
// centers.
test "a recut on the axis reaches the wall at every diameter, wherever the centers were taken" (
  insets: (Inset, Inset),
  shift: Micrometers,
) {
  set_time_limit(120s)
  tilt = each(-3..=3)  // In micrometers for each millimeter.
  var changes = sized("B", "99.7") + [(20, "")]
  for at, depth in [insets.0, 100 - insets.1] {
    x = Millimeters.units(1000 * (shift + tilt * (depth - 50)))
    changes.push((18 + at, "center {depth} {x} 0"))
  }

  findings = inspect_with(changes).holes[1]
  if findings.standing is :out_of_line(_) and for_b(changes) is :recut(size) {
    for depth in [10, 90] {
      expect 99_700 + 2 * (shift + tilt * (depth - 50)).abs() <= size.units
    }
  }
}

test "a hole isn't recut while a reading is in doubt or missing" {
  change: (Int, Text) =
    each((14, "diameter 10 0 100.9"), (14, "diameter 10 0 99"), (14, ""), (19, "center 50 1 0"))
  expect for_b(sized("B", rough) + [change]) == :measure_first
}

test "one mistyped temperature neither condemns a good hole nor passes a bad one" {
  expect inspect_with([(13, "temperature part=27 gauge=20")]).verdict() == :passed
  expect inspect_with([(13, "temperature part=72 gauge=20")]).verdict() == :recheck

  doubted =
    inspect_with([(13, each("temperature part=72 gauge=20", "temperature part=20 gauge=72"))])
  expect own_remedy(doubted.holes[1]) == :measure_first and advise_row(doubted)[1] is none

  large = sized("B", "100.09")
  expect for_b(large + [(13, "temperature part=27 gauge=20")]) == :oversize
  expect inspect_with(large + [(13, "temperature part=72 gauge=20")]).verdict() == :recheck
}
