// Decides what has to be done to one hole to bring it onto the bar's axis.
import ./sheet { Bush, Hole, Limits }
import ./sizes { Reading }
import ./units { CorrectedSize, Limit, Rounded }

// What there is to cut. A sound hole is within its size, taper and ovality limits.
pub data Stock { limits: Limits, bushes: List<Bush>, widest: CorrectedSize, is_sound: Bool }

pub type Step =
  | leave
  | cut(from: Rounded)
  | bush(index: Int, from: Rounded)  // `index` is a place in the hole's bushes.
  | weld(micrometers: i128)

// Orders one hole's steps, from the least work to the most.
pub table Step.rank(self) -> (Int, Int) {
  :leave          => (0, 0)
  :cut(_)         => (1, 0)
  :bush(index, _) => (2, index)
  :weld(_)        => (3, 0)
}

pub fn stock_of(hole: Hole, readings: [Reading]) -> Stock {
  claim is_stock(result, hole, readings)

  Stock {
    limits: hole.limits,
    bushes: hole.bushes,
    widest: widest_of(readings),
    is_sound: sizes.find_faults(hole.limits, readings).is_empty(),
  }
}

pub spec fn is_stock(stock: Stock, hole: Hole, readings: [Reading]) -> Bool {
  stock.limits == hole.limits
    and stock.bushes == hole.bushes
    and (any reading in readings { reading.size == stock.widest })
    and (every reading in readings { reading.size <= stock.widest })
    and stock.is_sound == sizes.meets_all(hole.limits, readings)
}

pub fn widest_of(readings: [Reading]) -> CorrectedSize {
  widest = readings.max_by(reading => reading.size.units)
    else panic("a hole isn't planned without diameters")
  widest.size
}

// `move` is how far the hole's furthest center is from the axis, in micrometers.
pub fn Stock.step(self, move: i128, skim: Limit, alignment: Limit) -> Step {
  claim if @may_leave(move, alignment) { result is :leave } else { @is_rework(result, move, skim) }

  if @is_sound and move <= alignment.units { :leave } else { @rework(move, skim) }
}

// The step for a hole that isn't left as it is.
pub fn Stock.rework(self, move: i128, skim: Limit) -> Step {
  claim @is_rework(result, move, skim)

  cleanup = @widest.units + 2 * skim.units + 2 * move
  if cleanup <= @limits.max.units { return :cut(start_size(@limits.min, cleanup)) }
  if @bushes.find_where(bush => cleanup <= bush.max.units) is some(index) {
    return :bush(index, start_size(@bushes[index].min, cleanup))
  }

  :weld((cleanup - @limits.min.units + 1).floor_div(2))  // This rounds up.
}

fn start_size(min_size: Limit, cleanup: i128) -> Rounded {
  Rounded.units(Int(max(cleanup, min_size.units)))
}

pub spec fn Stock.may_leave(self, move: Int, alignment: Limit) -> Bool {
  @is_sound and move <= alignment.units
}

// It's the first of a cut, each bush and a weld that has room, and it takes no more than it must.
pub spec fn Stock.is_rework(self, step: Step, move: Int, skim: Limit) -> Bool {
  cleanup = @widest.units + 2 * (skim.units + move)
  match step {
    :leave => false
    :cut(from) => cleanup <= @limits.max.units and from.units == max(cleanup, @limits.min.units)
    :bush(index, from) => cleanup > @limits.max.units
      and 0 <= index < @bushes.size
      and (every earlier in 0..index { cleanup > @bushes[earlier].max.units })
      and cleanup <= @bushes[index].max.units
      and from.units == max(cleanup, @bushes[index].min.units)
    :weld(thickness) => cleanup > @limits.max.units
      and (every bush in @bushes { cleanup > bush.max.units })
      and cleanup - 2 * thickness <= @limits.min.units < cleanup - 2 * (thickness - 1)
  }
}
