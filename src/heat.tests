fn steel(temperature: Temperature) -> Body { Body { expansion: 11.5, temperature } }

test "a warm part is smaller than it measures, and a warm gauge reads small" {
  expect corrected(200, steel(40), steel(20)) == 199.954
  expect corrected(200, steel(20), steel(40)) == 200.046
  expect corrected(200, steel(-20), steel(20)) == 200.092
}

test "a part and a gauge that are alike cancel out" (measured: Length, body: Body) {
  expect corrected(measured, body, body).units == (measured.units + 500) / 1000
}

test "half a micrometer rounds up" {
  expect corrected(100.0005, steel(20), steel(20)) == 100.001
  expect corrected(100.000499, steel(20), steel(20)) == 100.000
}

test "a size is rounded only once" {
  // The gauge adds 0.345 µm to 0.4 µm. Either would vanish if it were rounded by itself.
  expect corrected(100.0004, steel(20), steel(20.3)) == 100.001
}

test "matches the formula in floating point" (measured: Length, part: Body, gauge: Body) {
  part_growth = 1.0 + F64(part.expansion) * 1e-6 * (F64(part.temperature) - 20.0)
  gauge_growth = 1.0 + F64(gauge.expansion) * 1e-6 * (F64(gauge.temperature) - 20.0)
  exact = F64(measured) * gauge_growth / part_growth
  expect (F64(corrected(measured, part, gauge)) - exact).abs() < 0.000_500_01
}
