test "a scale reaches from the lowest amount to the highest, and includes zero" {
  mixed = Scale.covering([300, -100], 10.0, 200.0)
  expect (mixed.x(-100), mixed.x(0), mixed.x(300)) == (10.0, 60.0, 210.0)
  expect Scale.covering([50, 100], 10.0, 200.0).x(0) == 10.0
  expect Scale.covering([-50, -100], 10.0, 200.0).x(0) == 210.0
}

test "with nothing to show, zero is in the middle" {
  scale = Scale.covering([0, 0], 0.0, 200.0)
  expect scale.x(0) == 100.0 and scale.round_steps(100) == [] and scale.ticks(100) == [0]
}

test "steps are round, and reach as far as the scale does" {
  scale = Scale.covering([-130, 270], 0.0, 200.0)
  expect scale.round_steps(10) == [10, 20, 50, 100, 200]
  expect scale.ticks(100) == [-100, 0, 100, 200]
  expect Scale.covering([-500], 0.0, 200.0).round_steps(100) == [100, 200, 500]
}
