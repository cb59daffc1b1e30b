import random
import ./samples { b_moved_to, inspect_with, sheet_with, sized }
import ./units { Celsius, Millimeters }
import ./wording { millimeters }

// The row's verdict comes first, and then each hole's.
fn verdicts(changes: [(Int, Text)]) -> Text {
  inspected = inspect_with(changes)
  holes = inspected.holes.map(findings => findings.verdict().label)
  "{inspected.verdict().label}: {holes.join(" ")}"
}

test "a sound row passes" { expect verdicts([]) == "PASS: PASS PASS PASS PASS" }

test "heat decides whether the same readings pass" {
  // 100.020 on a part at 37.8 °C is 99.99953 at 20 °C, and at 37.9 °C it's 99.99942.
  expect verdicts([(4, "temperature part=37.8 gauge=20")]) == "PASS: PASS PASS PASS PASS"
  expect verdicts([(4, "temperature part=37.9 gauge=20")]) == "FAIL: FAIL PASS PASS PASS"
}

test "taper is the difference between rounded sizes" {
  front: List<(Int, Text)> = [(5, "diameter 10 0 100.0195"), (6, "diameter 10 90 100.0195")]
  back: List<(Int, Text)> = [(7, "diameter 90 0 100.0404"), (8, "diameter 90 90 100.0404")]
  expect verdicts(front + back) == "PASS: PASS PASS PASS PASS"
}

test "a hole with a reading missing doesn't pass" {
  expect verdicts([(each(5, 6, 7, 8, 9, 11), "")]) == "RECHECK: RECHECK PASS PASS PASS"
}

test "a failed hole outweighs a doubtful one" {
  expect verdicts(b_moved_to("0.05") + [(32, "diameter 10 0 101.02")])
    == "FAIL: PASS FAIL PASS RECHECK"
}

type Error = Millimeters where 0.06 <= it <= 99
type Place = Int where 0 <= it < 4

test "one wrong diameter neither passes nor fails" (hole: Place, place: Place, error: Error) {
  size = 100.02 + error * each(1, -1)
  line = "diameter {10 + place / 2 * 80} {place % 2 * 90} {size}"
  inspected = inspect_with([(5 + 9 * hole + place, line)])
  for index, findings in inspected.holes {
    expect findings.verdict() == if index == hole { :recheck } else { :passed }
  }
}

test "one wrong center neither passes nor fails" (hole: Place, error: Error) {
  place = each(0..3)
  number = 9 + 9 * hole + place
  inspected = inspect_with([(number, "center {10 + 40 * place} 0 {error}")])
  expect inspected.verdict() == :recheck
  expect inspected.holes[hole].standing is :doubtful([suspect]) and suspect.line == number
}

// The change that gives one of the twelve centers these offsets, in micrometers.
fn center_at(at: Int, x: Int, y: Int) -> (Int, Text) {
  (9 + at / 3 * 9 + at % 3, "center {10 + at % 3 * 40} {millimeters(x)} {millimeters(y)}")
}

// The changes that give the twelve centers these x offsets.
fn centers_at(offsets: [Int]) -> List<(Int, Text)> {
  List.filled_by(12, at => center_at(at, offsets[at], 0))
}

type Scatter = Int where -10 <= it <= 10
type Slip = Int where -99_000 <= it <= 99_000

test "one wrong center fails no hole of a row that's well within its limit" (
  scatter: [Scatter; 12],
  slip: Slip,
) {
  set_time_limit(120s)
  var offsets = scatter.map(offset => Int(offset))
  expect verdicts(centers_at(offsets)) == "PASS: PASS PASS PASS PASS"

  offsets[each(0..12)] = slip
  expect inspect_with(centers_at(offsets)).verdict() != :failed
}

// The limit is the least that lets the row pass, so it often needs every center to line up.
test "one wrong center fails no hole of a row that only just passes" (
  seed: u64,
  slip: (Slip, Slip),
) {
  set_time_limit(120s)
  var rng = random.new(seed)  // Generated numbers would mostly be small.
  var changes = List.filled_by(12, at => center_at(at, rng.below(101) - 50, rng.below(101) - 50))
  furthest = inspect_with(changes).alignment.offsets.map(offset => offset.distance).max() else 0
  changes.push((1, "alignment {millimeters(furthest)}"))
  expect verdicts(changes) == "PASS: PASS PASS PASS PASS"

  expect inspect_with(changes + [center_at(each(0..12), slip.0, slip.1)]).verdict() != :failed
}

test "one wrong center fails no hole of a row that only lines up with that center" {
  good = centers_at([19, -7, 17, -14, -19, 19, 2, 20, 10, -2, 15, 11])
  expect verdicts(good) == "PASS: PASS PASS PASS PASS"
  expect verdicts(good + [(18, "center 10 -0.3 0")]) == "RECHECK: RECHECK RECHECK RECHECK PASS"

  // Without that center, B's next one is beyond the limit, so leaving it out doesn't clear B.
  expect inspect_with(good + [(18, "")]).holes[1].standing is :doubtful(suspects)
    and suspects.any(suspect => suspect.line == 19)
}

type Apart = Celsius where 20 < it <= 250
type Bore = Millimeters where 99 <= it <= 101

test "a hole is only rechecked, whatever its size, if one temperature is far from the other" (
  apart: Apart,
  size: Bore,
) {
  set_time_limit(120s)
  wrong = Celsius(22) + apart * each(1, -1)
  figures = each("part={wrong} gauge=22", "part=22 gauge={wrong}")
  var changes = sized("B", "{size}")

  // The line is above all of B's diameters, some of them or none.
  above = each(14, 16, 18)
  text = sheet_with(changes)
  changes.push((above, "temperature {figures}\n{text.lines()[above - 1]}"))
  expect verdicts(changes) == "RECHECK: PASS RECHECK PASS PASS"
}
