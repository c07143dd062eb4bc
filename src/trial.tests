const calm = Reading { level: 99_999, is_running: true }

// At a rhythm of 20 a cycle is 30 steps, so this takes 10 steps of waiting and 90 of calm.
fn three_cycles() -> Trial { Trial.new(Goal { limit: 10, cycles: 3 }, 20, 10) }

// Returns how many calm steps it takes to pass from here.
fn steps_to_pass(trial: Trial) -> Int {
  var rest = copy trial, steps = 0
  while not rest.is_passed() {
    rest.record(calm)
    steps += 1
  }

  steps
}

fn one_step_short() -> Trial {
  var trial = three_cycles()
  for _ in 0..99 { trial.record(calm) }
  trial
}

test "it takes the wait and then every step of the cycles" {
  expect steps_to_pass(three_cycles()) == 100
  expect one_step_short().calm_cycles() == 2
}

test "a cycle that isn't a whole number of steps is rounded up" {
  // A cycle is 42.86 steps.
  expect steps_to_pass(Trial.new(Goal { limit: 10, cycles: 1 }, 14, 0)) == 43
  expect steps_to_pass(Trial.new(Goal { limit: 10, cycles: 7 }, 14, 0)) == 300
}

test "touching the limit for one step, up or down, starts the cycles again" {
  var trial = one_step_short()
  trial.record(Reading { level: each(100_000, -100_000), is_running: true })
  expect steps_to_pass(trial) == 90
}

test "stopping the dippers for one step starts the wait again too" {
  var trial = one_step_short()
  trial.record(Reading { level: 0, is_running: false })
  expect trial.wait_left() == 10 and steps_to_pass(trial) == 100
}

test "a pass is kept" {
  var trial = one_step_short()
  trial.record(calm)
  trial.record(Reading { level: 5_000_000, is_running: false })
  expect trial.is_passed()
}
