// Corrects a measured size to what it would be at 20 °C, where a drawing's limits apply.
import ./units { CorrectedSize, Expansion, Length, Rounded, Temperature }

// The part or the gauge, as it was when a reading was taken.
pub data Body { expansion: Expansion, temperature: Temperature }

// One temperature line of a sheet.
pub data Temperatures { line: Int, part: Temperature, gauge: Temperature }

const reference_temperature: Temperature = 20

// An expansion has three decimal places of a millionth, and a temperature has two.
const unchanged = 100_000_000_000

// Returns how long the body is, if it's `unchanged` long at the reference temperature.
fn Body.growth(self) -> Int {
  unchanged + @expansion.units * (@temperature.units - reference_temperature.units)
}

// A warm part measures too large, and a warm gauge, whose scale has stretched, reads too small.
pub fn corrected(measured: Length, part: Body, gauge: Body) -> CorrectedSize {
  // The result is the whole micrometer nearest to measured × gauge's growth ÷ part's growth, and a
  // half goes up. Both sides are in nanometers, multiplied by the part's growth.
  claim {
    exact = measured.units * exact_growth(gauge)
    nanometers = result.units * 1000
    (nanometers - 500) * exact_growth(part) <= exact < (nanometers + 500) * exact_growth(part)
  }

  micrometers = measured.units.mul_div(gauge.growth(), part.growth() * 1000, :half_up)
    else panic("within the ranges of its inputs, heat can't even double a size")
  Rounded.units(micrometers)
}

// 1 + α (T - 20 °C), times 10¹¹.
spec fn exact_growth(body: Body) -> Int {
  100_000_000_000 + body.expansion.units * (body.temperature.units - 2000)
}
