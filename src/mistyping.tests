import ./samples { bore, job_of }

// The hole's limits are 130.000 and 130.063, and its first diameter has this size.
fn hole_with(size: Str, bushes: Int = 0) -> Text {
  bore("A", 0, bushes: bushes).replace("10 0 130.030", "10 0 {size}")
}

fn mistyped_in(hole: Text) -> Text {
  find_mistyped(job_of([hole]).holes[0]).map(reading => "{reading.size}").join(" ")
}

test "a size exactly on either bound isn't mistyped" {
  expect mistyped_in(hole_with(each("26.000", "650.315"))) == ""
  expect mistyped_in(hole_with("25.999")) == "25.999"
  expect mistyped_in(hole_with("650.316")) == "650.316"
}

test "a size is rounded before it's compared with the bounds" {
  expect mistyped_in(hole_with(each("25.9995", "650.315499"))) == ""
  expect mistyped_in(hole_with("25.999499")) == "25.999"
  expect mistyped_in(hole_with("650.3155")) == "650.316"
  expect mistyped_in(hole_with("0.000001")) == "0.000"
}

test "a fifth of the min isn't rounded" {
  limits = each("min=130.001", "min=130.004")
  expect mistyped_in(hole_with("26.000").replace("min=130.000", limits)) == "26.000"
  expect mistyped_in(hole_with("26.001").replace("min=130.000", limits)) == ""
}

test "it's the corrected size that counts, even at a doubtful temperature" {
  expect mistyped_in(hole_with("26.001").replace("part=20", "part=26")) == "25.999"
  expect mistyped_in(hole_with("650.400").replace("part=20", "part=72")) == ""
  expect mistyped_in(hole_with("26.010").replace("part=20", "part=72")) == "25.994"
}

test "bushes don't move the bounds" {
  expect mistyped_in(hole_with("650.316", bushes: 2)) == "650.316"
  expect mistyped_in(hole_with("26.000", bushes: 2)) == ""
}

test "without its mistyped diameter, a hole is as if that line were blank" {
  typed = job_of([hole_with(each("5.1193", "1300.30"), bushes: 1)])
  blank = job_of([hole_with("1", bushes: 1).replace("diameter 10 0 1\n", "\n")])
  expect without_mistyped(typed.holes[0]) == blank.holes[0]
}
