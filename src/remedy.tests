import ./samples { b_moved_to, inspect_with }

fn for_b(changes: [(Int, Text)]) -> Remedy { advise(inspect_with(changes).holes[1]) }

// The changes that set B's four diameters.
fn b_sized(sizes: [Str]) -> List<(Int, Text)> {
  places = ["10 0", "10 90", "90 0", "90 90"]
  [0, 1, 2, 3].map(at => (14 + at, "diameter {places[at]} {sizes[at]}"))
}

const rough: [Str; 4] = ["99.9", "99.9", "99.9", "99.9"]

test "a hole with metal to spare is recut" {
  expect for_b(b_sized(rough)) == :recut(100)
  expect for_b(b_sized(["100.02", "100.02", "100.05", "100.05"])) == :recut(100.05)
}

test "an oversize hole is built up" {
  expect for_b(b_sized(["100.055", "100.055", "100.05", "100.05"])) == :oversize
}

test "moving a hole takes twice the move out of it" {
  expect for_b(b_sized(rough) + b_moved_to("0.077")) == :recut(100.054)
  expect for_b(b_sized(rough) + b_moved_to("0.078")) == :too_far_off(100_056)
}

test "one reading doesn't send a hole to be welded" {
  moved = b_sized(rough) + b_moved_to("0.07")
  expect for_b(moved + [(19, "center 50 0.7 0")]) == :check_stock([19])
  expect for_b(moved + [(15, "diameter 10 90 99.915")]) == :check_stock([15])
}

test "a hole isn't recut while a reading is in doubt or missing" {
  change: (Int, Text) =
    each((14, "diameter 10 0 100.9"), (14, "diameter 10 0 99"), (14, ""), (19, "center 50 1 0"))
  expect for_b(b_sized(rough) + [change]) == :measure_first
}

// This is a limit of rule 4, and an open question in NOTES.md.
test "one mistyped temperature can condemn a good hole, or pass a bad one" {
  expect inspect_with([(13, "temperature part=27 gauge=20")]).verdict() == :passed
  expect inspect_with([(13, "temperature part=72 gauge=20")]).verdict() == :failed
  expect for_b([(13, "temperature part=72 gauge=20")]) == :recut(100)
  expect for_b([(13, "temperature part=20 gauge=72")]) == :oversize

  large = b_sized(["100.09", "100.09", "100.09", "100.09"])
  expect for_b(large + [(13, "temperature part=27 gauge=20")]) == :oversize
  expect inspect_with(large + [(13, "temperature part=72 gauge=20")]).verdict() == :passed
}
