import ./samples { b_moved_to, inspect_with }
import ./units { Millimeters }

// The row's verdict comes first, and then each hole's.
fn verdicts(changes: [(Int, Text)]) -> Text {
  inspected = inspect_with(changes)
  holes = inspected.holes.map(findings => findings.verdict().label)
  "{inspected.verdict().label}: {holes.join(" ")}"
}

test "a sound row passes" { expect verdicts([]) == "PASS: PASS PASS PASS PASS" }

test "heat decides whether the same readings pass" {
  // 100.020 on a part at 37.8 °C is 99.99953 at 20 °C, and at 37.9 °C it's 99.99942.
  expect verdicts([(4, "temperature part=37.8 gauge=20")]) == "PASS: PASS PASS PASS PASS"
  expect verdicts([(4, "temperature part=37.9 gauge=20")]) == "FAIL: FAIL PASS PASS PASS"
}

test "taper is the difference between rounded sizes" {
  front: List<(Int, Text)> = [(5, "diameter 10 0 100.0195"), (6, "diameter 10 90 100.0195")]
  back: List<(Int, Text)> = [(7, "diameter 90 0 100.0404"), (8, "diameter 90 90 100.0404")]
  expect verdicts(front + back) == "PASS: PASS PASS PASS PASS"
}

test "a hole with a reading missing doesn't pass" {
  expect verdicts([(each(5, 6, 7, 8, 9, 11), "")]) == "RECHECK: RECHECK PASS PASS PASS"
}

test "a failed hole outweighs a doubtful one" {
  expect verdicts(b_moved_to("0.05") + [(32, "diameter 10 0 101.02")])
    == "FAIL: PASS FAIL PASS RECHECK"
}

type Error = Millimeters where 0.06 <= it <= 99
type Place = Int where 0 <= it < 4

test "one wrong diameter neither passes nor fails" (hole: Place, place: Place, error: Error) {
  size = 100.02 + error * each(1, -1)
  line = "diameter {10 + place / 2 * 80} {place % 2 * 90} {size}"
  inspected = inspect_with([(5 + 9 * hole + place, line)])
  for index, findings in inspected.holes {
    expect findings.verdict() == if index == hole { :recheck } else { :passed }
  }
}

test "one wrong center neither passes nor fails" (hole: Place, error: Error) {
  place = each(0..3)
  number = 9 + 9 * hole + place
  inspected = inspect_with([(number, "center {10 + 40 * place} 0 {error}")])
  expect inspected.verdict() == :recheck
  expect inspected.holes[hole].standing is :doubtful([suspect]) and suspect.line == number
}
