// How numbers, places and lists are written in a report.
import ./axis { Axis, Span }
import ./sizes { Reading }
import ./units { Degrees, Millimeters }

// Writes whole micrometers as millimeters, which is the sheet's unit.
pub fn millimeters(micrometers: i128) -> Text {
  sign = if micrometers < 0 { "-" } else { "" }
  "{sign}{micrometers.abs() / 1000}.{Int(micrometers.abs() % 1000).zero_pad(3)}"
}

pub fn plain(length: Millimeters) -> Text { length.text().without_trailing_zeros() }

pub fn place(depth: Millimeters, angle: Degrees) -> Text {
  "depth {plain(depth)}, {angle.text().without_trailing_zeros()}°"
}

pub fn located(reading: Reading) -> Text {
  "{reading.size} at {place(reading.depth, reading.angle)} (line {reading.line})"
}

// Says where an axis is at two positions along the row.
pub fn course(fitted: Axis, start: Span, end: Span) -> Text {
  "from {coordinates(fitted, start)} to {coordinates(fitted, end)}"
}

pub fn coordinates(fitted: Axis, position: Span) -> Text {
  (x, y) = fitted.at(position)
  "x={millimeters(x)} y={millimeters(y)} at {plain(position)}"
}

pub fn listed(items: [Text], conjunction: Str) -> Text {
  if items.size < 2 { return items.join("") }
  "{items[..items.size - 1].join(", ")} {conjunction} {items[items.size - 1]}"
}

expect millimeters(-5) == "-0.005"
expect millimeters(100_020) == "100.020"
expect place(100, 22.5) == "depth 100, 22.5°"
expect listed(["A"], "and") == "A"
expect listed(["A", "B", "C"], "or") == "A, B or C"
