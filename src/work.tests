fn stock(widest: CorrectedSize, is_sound: Bool = false) -> Stock {
  Stock {
    limits: Limits { min: 100, max: 100.054, taper: 0.02, ovality: 0.015 },
    bushes: [Bush { line: 1, min: 101, max: 101.054 }, Bush { line: 2, min: 102, max: 102.054 }],
    widest,
    is_sound,
  }
}

fn step_for(hole: Stock, move: i128) -> Step { hole.step(move, skim: 0.01, alignment: 0.025) }

test "a sound hole is left if it's within the alignment limit" {
  expect step_for(stock(100.02, is_sound: true), 25) == :leave
  expect step_for(stock(100.02, is_sound: true), 26) == :bush(0, 101)
  expect step_for(stock(100.02), 0) == :cut(100.04)
}

test "a cut starts from the larger of the min and the clean-up size" {
  expect step_for(stock(99.9), 39) == :cut(100)
  expect step_for(stock(99.9), 41) == :cut(100.002)
  expect step_for(stock(99.9), 67) == :cut(100.054)
}

test "a hole is cut for the first bush whose max is enough" {
  expect step_for(stock(99.901), 67) == :bush(0, 101)
  expect step_for(stock(101.034), 0) == :bush(0, 101.054)
  expect step_for(stock(101.035), 0) == :bush(1, 102)
  expect step_for(stock(102.034), 0) == :bush(1, 102.054)
}

test "a weld makes up half of what's over the min, rounded up" {
  expect step_for(stock(102.035), 0) == :weld(1028)
  expect step_for(stock(102.036), 0) == :weld(1028)
  expect step_for(Stock { ..stock(100.035), bushes: [] }, 0) == :weld(28)
}

test "a larger bush is more work than a smaller one, and less than a weld" {
  steps: List<Step> = [:leave, :cut(100), :bush(0, 101), :bush(1, 102), :weld(1)]
  at = each(1..5)
  expect steps[at - 1].rank() < steps[at].rank()
}
