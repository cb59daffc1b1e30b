// Plans for drawn rows, against a model and against the rules that must always hold.
import random { Rng }
import ./inspection
import ./plan_model { expected_plan }
import ./proposal
import ./reader
import ./sheet { Bar, Sheet }
import ./wording { millimeters }

fn pick(edit rng: Rng, choices: [Int]) -> Int { choices[rng.below(choices.size)] }

fn around(edit rng: Rng, reach: Int) -> Int { rng.below(2 * reach + 1) - reach }

// Up to five holes: finished, rough or worn, and now and then displaced, askew or misread.
fn drawn_row(seed: u64) -> Sheet {
  var rng = random.new(seed)
  var text = "alignment 0.030\nexpansion part=11.7 gauge=11.5\n"
  text.add("bar front=-50 back=600 skim={millimeters(pick(edit rng, [0, 5, 20]))}\n")
  noise = pick(edit rng, [0, 0, 2, 8])
  for index, name in ["A", "B", "C", "D", "E"][..1 + rng.below(5)] {
    text.add(
      "hole {name} at={100 * index} length=90 min=130 max=130.063 taper=0.025 ovality=0.02\n"
    )
    for bush in 0..rng.below(3) {
      text.add("bush min=130.{2 * bush + 2} max=130.{2 * bush + 3}\n")
    }

    x = around(edit rng, pick(edit rng, [0, 0, 30, 45, 150]))
    y = around(edit rng, pick(edit rng, [0, 0, 0, 30]))
    tilt = around(edit rng, pick(edit rng, [0, 0, 0, 20]))
    depths: List<Int> = match rng.below(6) {
      0 => [10, 80]
      1 => [10, 10, 80, 80]
      else => [10, 45, 80]
    }

    for depth in depths {
      off = x
        + tilt * (depth - 45) / 35
        + around(edit rng, if rng.below(25) == 0 { 120 } else { noise })
      text.add("center {depth} {millimeters(off)} {millimeters(y + around(edit rng, noise))}\n")
    }

    text.add("temperature part=20 gauge=20\n")
    size = pick(edit rng, [130_010, 130_030, 130_030, 129_700, 129_900, 129_960, 130_200])
    for depth in [if rng.below(15) == 0 { 5 } else { 10 }, 80] {
      for angle in [0, 90] {
        slip = around(edit rng, if rng.below(40) == 0 { 200 } else { noise })
        text.add("diameter {depth} {angle} {millimeters(size + slip)}\n")
      }
    }
  }

  reader.read(text) catch e { panic("a drawn sheet is a proper one: {e.message}") }
}

fn bar_of(job: Sheet) -> Bar { job.bar else panic("a drawn sheet has a bar") }

fn plan_for(job: Sheet) -> Text {
  inspected = inspection.inspect(job)
  proposal.propose(inspected, bar_of(job)).write(inspected, bar_of(job))
}

test "a plan is what the model says" (seed: u64) {
  job = drawn_row(seed)
  expect plan_for(job) == expected_plan(job, bar_of(job))
}

test "the drawn rows get every kind of answer" {
  plans = List.filled_by(150, seed => plan_for(drawn_row(u64(seed)))).join("")
  for words in [
    "nothing to cut", ": leave", ": cut to", "for a bush", "weld on", "less work", "clean up there",
  ] {
    expect plans.contains(words)
  }
}
