// Corrects a measured size to what it would be at 20 °C, where a drawing's limits apply, and finds
// the temperatures that shouldn't be believed.
import ./units { Celsius, CorrectedSize, Expansion, Length, Rounded, Temperature }

// The part or the gauge, as it was when a reading was taken.
pub data Body { expansion: Expansion, temperature: Temperature }

// One temperature line of a sheet.
pub data Temperatures { line: Int, part: Temperature, gauge: Temperature }

const reference_temperature: Temperature = 20

// An expansion has three decimal places of a millionth, and a temperature has two.
const unchanged = 100_000_000_000

// Returns how long the body is, if it's `unchanged` long at the reference temperature.
fn Body.growth(self) -> Int {
  unchanged + @expansion.units * (@temperature.units - reference_temperature.units)
}

// A warm part measures too large, and a warm gauge, whose scale has stretched, reads too small.
pub fn corrected(measured: Length, part: Body, gauge: Body) -> CorrectedSize {
  // The result is the whole micrometer nearest to measured × gauge's growth ÷ part's growth, and a
  // half goes up. Both sides are in nanometers, multiplied by the part's growth.
  claim {
    exact = measured.units * exact_growth(gauge)
    nanometers = result.units * 1000
    (nanometers - 500) * exact_growth(part) <= exact < (nanometers + 500) * exact_growth(part)
  }

  micrometers = measured.units.mul_div(gauge.growth(), part.growth() * 1000, :half_up)
    else panic("within the ranges of its inputs, heat can't even double a size")
  Rounded.units(micrometers)
}

// 1 + α (T - 20 °C), times 10¹¹.
spec fn exact_growth(body: Body) -> Int {
  100_000_000_000 + body.expansion.units * (body.temperature.units - 2000)
}

const most_apart: Celsius = 20
const agreeing_within: Celsius = 3

pub fn Temperatures.apart(self) -> Celsius { (@part - @gauge).abs() }

// Takes one hole's lines, and returns those that are to be measured again, in their order.
pub fn find_doubtful(lines: [Temperatures]) -> List<Temperatures> {
  claim result == lines.filter(taken => is_doubtful(taken, lines))

  lines.filter(
    taken => taken.apart() > most_apart and not lines.any(other => bears_out(other, taken))
  )
}

fn bears_out(other: Temperatures, taken: Temperatures) -> Bool {
  other.line != taken.line
    and (other.part - taken.part).abs() <= agreeing_within
    and (other.gauge - taken.gauge).abs() <= agreeing_within
}

// Its figures are more than 20 °C apart, and no other line has both within 3 °C of them.
pub spec fn is_doubtful(taken: Temperatures, lines: [Temperatures]) -> Bool {
  not (-2000 <= taken.part.units - taken.gauge.units <= 2000) and every other in lines {
    other.line == taken.line
      or not (-300 <= other.part.units - taken.part.units <= 300)
      or not (-300 <= other.gauge.units - taken.gauge.units <= 300)
  }
}
