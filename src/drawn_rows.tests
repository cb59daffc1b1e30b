// Draws rows from a seed, for the tests of other modules.
import random { Rng }
import ./samples { bore, job_of, parsed }
import ./sheet { Center, Diameter, Sheet }
import ./units { Millimeters }
import ./wording { millimeters }

fn pick(edit rng: Rng, choices: [Int]) -> Int { choices[rng.below(choices.size)] }

fn around(edit rng: Rng, reach: Int) -> Int { rng.below(2 * reach + 1) - reach }

// Up to five holes: finished, rough or worn, and now and then displaced, askew or misread.
pub fn drawn_row(seed: u64) -> Sheet {
  var rng = random.new(seed)
  var text = "alignment 0.030\nexpansion part=11.7 gauge=11.5\n"
  text.add("bar front=-50 back=600 skim={millimeters(pick(edit rng, [0, 5, 20]))}\n")
  noise = pick(edit rng, [0, 0, 2, 8])
  for index, name in ["A", "B", "C", "D", "E"][..1 + rng.below(5)] {
    text.add(
      "hole {name} at={100 * index} length=90 min=130 max=130.063 taper=0.025 ovality=0.02\n"
    )
    for bush in 0..rng.below(3) {
      text.add("bush min=130.{2 * bush + 2} max=130.{2 * bush + 3}\n")
    }

    x = around(edit rng, pick(edit rng, [0, 0, 30, 45, 150]))
    y = around(edit rng, pick(edit rng, [0, 0, 0, 30]))
    tilt = around(edit rng, pick(edit rng, [0, 0, 0, 20]))
    depths: List<Int> = match rng.below(6) {
      0 => [10, 80]
      1 => [10, 10, 80, 80]
      else => [10, 45, 80]
    }

    for depth in depths {
      off = x
        + tilt * (depth - 45) / 35
        + around(edit rng, if rng.below(25) == 0 { 120 } else { noise })
      text.add("center {depth} {millimeters(off)} {millimeters(y + around(edit rng, noise))}\n")
    }

    text.add("temperature part=20 gauge=20\n")
    size = pick(edit rng, [130_010, 130_030, 130_030, 129_700, 129_900, 129_960, 130_200])
    for depth in [if rng.below(15) == 0 { 5 } else { 10 }, 80] {
      for angle in [0, 90] {
        slip = around(edit rng, if rng.below(40) == 0 { 200 } else { noise })
        text.add("diameter {depth} {angle} {millimeters(size + slip)}\n")
      }
    }
  }

  parsed(text)
}

pub fn mistyped_size(edit rng: Rng) -> Millimeters {
  Millimeters.units(
    1000 * pick(edit rng, [1, 5_119, 13_003, 25_999, 650_316, 1_300_300, 1_000_000_000])
  )
}

// A drawn row with up to three mistyped diameters. Each is in place of a reading, or beside one, or
// at a depth of its own.
pub fn mistyped_row(seed: u64) -> Sheet {
  var job = drawn_row(seed), rng = random.new(~seed)
  for typo in 0..1 + rng.below(3) {
    edit diameters = job.holes[rng.below(job.holes.size)].diameters
    at = rng.below(diameters.size)
    wrong = Diameter { ..diameters[at], line: 1000 + typo, measured: mistyped_size(edit rng) }
    match rng.below(4) {
      0 => diameters[at].measured = wrong.measured
      1 => diameters.push(Diameter { ..wrong, depth: Millimeters(pick(edit rng, [0, 45, 90])) })
      else => diameters.push(wrong)
    }
  }

  job
}

// Two to five holes, mostly rough. One is displaced, with about the metal that it takes to move it,
// and one center has a slip. That center may have a repeat, which may agree with it.
pub fn slipped_row(seed: u64) -> Sheet {
  var rng = random.new(seed), holes = List<Text>()
  (count, apart) = (2 + rng.below(4), pick(edit rng, [120, 400]))
  (displaced, move) = (rng.below(count), rng.below(200))
  for index, name in ["A", "B", "C", "D", "E"][..count] {
    (size, x) = if index == displaced {
      (130_063 - 2 * move + around(edit rng, pick(edit rng, [10, 200])), move)
    } else {
      (pick(edit rng, [130_030, 129_500, 129_950, 130_500]), 0)
    }

    holes.push(bore(name, apart * index, millimeters(size), "{millimeters(x)} 0"))
  }

  var job = job_of(holes)
  edit centers = job.holes[rng.below(job.holes.size)].centers
  at = rng.below(centers.size)
  sound = copy centers[at]
  centers[at].x += Millimeters.units(1000 * around(edit rng, pick(edit rng, [60, 300, 1500])))
  match rng.below(6) {
    0 => centers.push(Center { ..sound, line: 1000 })
    1 => centers.push(Center { ..centers[at], line: 1000 })
    else => {}
  }

  job
}

// A row with a slip, in which one hole may lack some centers, or have them short of its diameters.
pub fn unfinished_row(seed: u64) -> Sheet {
  var job = slipped_row(seed), rng = random.new(seed ^ 1)
  edit centers = job.holes[rng.below(job.holes.size)].centers
  match rng.below(4) {
    0 => centers.truncate(rng.below(3))
    1 => centers[2].depth = 60
    else => {}
  }

  job
}
