fn steel(temperature: Temperature) -> Body { Body { expansion: 11.5, temperature } }

test "a warm part is smaller than it measures, and a warm gauge reads small" {
  expect corrected(200, steel(40), steel(20)) == 199.954
  expect corrected(200, steel(20), steel(40)) == 200.046
  expect corrected(200, steel(-20), steel(20)) == 200.092
}

test "a part and a gauge that are alike cancel out" (measured: Length, body: Body) {
  expect corrected(measured, body, body).units == (measured.units + 500) / 1000
}

test "half a micrometer rounds up" {
  expect corrected(100.0005, steel(20), steel(20)) == 100.001
  expect corrected(100.000499, steel(20), steel(20)) == 100.000
}

test "a size is rounded only once" {
  // The gauge adds 0.345 µm to 0.4 µm. Either would vanish if it were rounded by itself.
  expect corrected(100.0004, steel(20), steel(20.3)) == 100.001
}

test "matches the formula in floating point" (measured: Length, part: Body, gauge: Body) {
  part_growth = 1.0 + F64(part.expansion) * 1e-6 * (F64(part.temperature) - 20.0)
  gauge_growth = 1.0 + F64(gauge.expansion) * 1e-6 * (F64(gauge.temperature) - 20.0)
  exact = F64(measured) * gauge_growth / part_growth
  expect (F64(corrected(measured, part, gauge)) - exact).abs() < 0.000_500_01
}

// Returns the numbers, from 1, of the doubtful lines among these parts and gauges.
fn doubted(figures: [(Temperature, Temperature)]) -> List<Int> {
  lines = List.filled_by(figures.size, at => {
    Temperatures { line: at + 1, part: figures[at].0, gauge: figures[at].1 }
  })

  find_doubtful(lines).map(taken => taken.line)
}

test "temperatures are doubted beyond 20 °C apart, either way" {
  expect doubted([(40, 20), (-5, 15), (90, 90)]).is_empty()
  expect doubted([(40.01, 20), (-5, 15.01), (90, 90)]) == [1, 2]
}

test "another line bears one out if both its figures are within 3 °C" {
  expect doubted([(72, 21), (72, 21)]).is_empty()
  expect doubted([(72, 21), (69, 24)]).is_empty()
  expect doubted([(42, 20), (39, 20)]).is_empty()
  expect doubted([(72, 21), (72, 24.01)]) == [1, 2]
  expect doubted([(72, 21), (72, 60), (27, 21)]) == [1]
}
