// Tests one hole's diameters against its limits, and tells a fault that several readings confirm
// from one that rests on a single reading.
import ./heat
import ./sheet { Diameter, Limits }
import ./units { Angle, Coordinate, CorrectedSize, Rounded }

// A diameter that has been corrected for heat and rounded.
pub data Reading { line: Int, depth: Coordinate, angle: Angle, size: CorrectedSize }

pub fn corrected(diameter: Diameter) -> Reading {
  size = heat.corrected(diameter.measured, diameter.part, diameter.gauge)
  Reading { line: diameter.line, depth: diameter.depth, angle: diameter.angle, size }
}

pub spec fn are_corrected(readings: [Reading], diameters: [Diameter]) -> Bool {
  readings.size == diameters.size and every at, d in diameters {
    readings[at].size == heat.corrected(d.measured, d.part, d.gauge)
      and readings[at].depth == d.depth
      and readings[at].angle == d.angle
      and readings[at].line == d.line
  }
}

pub type Check = oversize | undersize | taper | ovality

// A check that failed. `larger` and `smaller` are its worst pair of readings, and are one and the
// same for a size. The hole would meet the check without any one of the `suspects`.
pub data Fault { check: Check, larger: Reading, smaller: Reading, suspects: List<Reading> }

pub fn Fault.is_confirmed(self) -> Bool { @suspects.is_empty() }

pub spec fn meets(check: Check, limits: Limits, readings: [Reading]) -> Bool {
  every a in readings {
    every b in readings {
      match check {
        :oversize => a.size <= limits.max
        :undersize => a.size >= limits.min
        :taper => a.angle != b.angle or a.size.units - b.size.units <= limits.taper.units
        :ovality => a.depth != b.depth or a.size.units - b.size.units <= limits.ovality.units
      }
    }
  }
}

// The check fails, and still does whichever one reading is left out.
pub spec fn is_confirmed(check: Check, limits: Limits, readings: [Reading]) -> Bool {
  not meets(check, limits, readings)
    and every at in 0..readings.size { not meets(check, limits, readings.without(at)) }
}

pub fn find_fault(check: Check, limits: Limits, readings: [Reading]) -> Fault? {
  // Every reading counts, however odd it looks.
  claim (result is none) == meets(check, limits, readings)
  claim if result is some(fault) {
    fault.check == check and fault.is_confirmed() == is_confirmed(check, limits, readings)
  }

  (larger, smaller) = try worst_pair(check, limits, readings)

  // Leaving out any other reading would leave the worst pair as it is.
  var suspects = List<Reading>()
  if rests_on(larger, check, limits, readings) { suspects.push(readings[larger]) }
  if rests_on(smaller, check, limits, readings) { suspects.push_unique(readings[smaller]) }
  Fault { check, larger: readings[larger], smaller: readings[smaller], suspects }
}

fn rests_on(at: Int, check: Check, limits: Limits, readings: [Reading]) -> Bool {
  require 0 <= at < readings.size
  claim result == meets(check, limits, readings.without(at))

  var others = copy readings
  _ = others.remove(at)
  worst_pair(check, limits, others) is none
}

// Returns the positions of the two readings that break the check by the most.
fn worst_pair(check: Check, limits: Limits, readings: [Reading]) -> (Int, Int)? {
  claim (result is none) == meets(check, limits, readings)
  claim if result is some(pair) { breaks(check, limits, readings, pair) }

  var worst: (Int, Int)? = none, most = Rounded(0)
  for i, a in readings {
    invariant if worst is some(pair) {
      most > 0 and breaks(check, limits, readings, pair)
    } else {
      most == 0
    }

    invariant every done in readings[..i] {
      every b in readings { excess(check, limits, done, b) <= most }
    }

    for j, b in readings {
      amount = excess(check, limits, a, b)
      if amount > most {
        worst = (i, j)
        most = amount
      }
    }
  }

  worst
}

spec fn breaks(check: Check, limits: Limits, readings: [Reading], pair: (Int, Int)) -> Bool {
  (i, j) = pair
  0 <= i < readings.size
    and 0 <= j < readings.size
    and excess(check, limits, readings[i], readings[j]) > 0
}

// Returns how far a pair of readings is beyond a limit. It's 0 if the check doesn't compare them.
fn excess(check: Check, limits: Limits, a: Reading, b: Reading) -> Rounded {
  match check {
    :oversize if a == b => a.size - limits.max
    :undersize if a == b => limits.min - a.size
    :taper if a.angle == b.angle => a.size - b.size - limits.taper
    :ovality if a.depth == b.depth => a.size - b.size - limits.ovality
    else => 0
  }
}

pub fn find_faults(limits: Limits, readings: [Reading]) -> List<Fault> {
  claim result.is_empty() == meets_all(limits, readings)
  claim result.any(fault => fault.is_confirmed()) == fails_for_sure(limits, readings)
  claim are_faults(result, limits, readings)

  var faults = List<Fault>()
  if find_fault(:oversize, limits, readings) is some(fault) { faults.push(fault) }
  if find_fault(:undersize, limits, readings) is some(fault) { faults.push(fault) }
  if find_fault(:taper, limits, readings) is some(fault) { faults.push(fault) }
  if find_fault(:ovality, limits, readings) is some(fault) { faults.push(fault) }
  faults
}

// There's a fault for each check that isn't met, which says whether it's confirmed.
pub spec fn are_faults(faults: [Fault], limits: Limits, readings: [Reading]) -> Bool {
  opaque
  (every check: Check {
    meets(check, limits, readings) or any fault in faults { fault.check == check }
  })
    and every fault in faults {
      not meets(fault.check, limits, readings)
        and fault.is_confirmed() == is_confirmed(fault.check, limits, readings)
    }
}

pub spec fn meets_all(limits: Limits, readings: [Reading]) -> Bool {
  meets(:oversize, limits, readings)
    and meets(:undersize, limits, readings)
    and meets(:taper, limits, readings)
    and meets(:ovality, limits, readings)
}

pub spec fn fails_for_sure(limits: Limits, readings: [Reading]) -> Bool {
  is_confirmed(:oversize, limits, readings)
    or is_confirmed(:undersize, limits, readings)
    or is_confirmed(:taper, limits, readings)
    or is_confirmed(:ovality, limits, readings)
}

pub proof fn oversize_takes_two(limits: Limits, readings: [Reading]) {
  claim is_confirmed(:oversize, limits, readings) == any i, a in readings {
    any j, b in readings { i != j and a.size > limits.max and b.size > limits.max }
  }
}

// If a hole's diameters are all good, changing any one of them in any way doesn't fail it, even
// if that one is then left out as mistyped.
pub proof fn one_wrong_diameter_fails_nothing(
  limits: Limits,
  good: [Reading],
  at: Int,
  wrong: Reading,
) {
  require 0 <= at < good.size, meets_all(limits, good)
  claim not fails_for_sure(limits, good.with_item_at(at, wrong))
  claim not fails_for_sure(limits, good.without(at))

  prove good.with_item_at(at, wrong).without(at) == good.without(at)
}

// Returns the readings to take again. A wild reading spoils several checks, and makes a suspect of
// its partner in each. So if some readings explain every doubtful fault, only those are returned.
pub fn doubtful_readings(faults: [Fault]) -> List<Reading> {
  claim if result.is_empty() {
    every fault in faults { fault.is_confirmed() }
  }

  doubtful = faults.filter(fault => not fault.is_confirmed())
  var suspects = doubtful.flat_map(fault => fault.suspects).sorted_by(reading => reading.line)
  suspects.dedup()

  common = suspects.filter(reading => doubtful.all(fault => fault.suspects.has(reading)))
  if common.is_empty() { suspects } else { common }
}
