// Watches the lily step by step, and decides when it has been calm for long enough.
import ./motor { Motor, Rhythm, full_turn }
import ./water

// A motion limit is in hundredths of a millimeter.
pub const per_hundredth = water.per_millimeter / 100

pub type Positive = Int where it >= 1

// The lily has to stay less than `limit` from the level of still water, for `cycles` in a row.
pub data Goal { limit: Positive, cycles: Positive }

// What was seen in one step.
pub data Reading { level: Int, is_running: Bool }

// The first `wait` steps for which the dippers run don't count, since their ripples are still on
// the way. `running_steps` and `calm_steps` are the lengths of the latest unbroken runs.
pub type Trial {
  pub readonly goal: Goal,
  pub readonly rhythm: Rhythm,
  pub readonly wait: Size,
  pub readonly readings: ProofOnly<List<Reading>> = proof_only([]),
  running_steps: Size = 0,
  calm_steps: Size = 0,
}
  claim @running_steps <= @readings.size and @calm_steps <= @readings.size
  claim has_run(@readings, @running_steps) and not has_run(@readings, @running_steps + 1)
  claim was_calm(@readings, @calm_steps, @goal) and not was_calm(@readings, @calm_steps + 1, @goal)

// Whether the dippers were running in each of the latest steps.
pub spec fn has_run(readings: [Reading], steps: Int) -> Bool {
  0 <= steps <= readings.size
    and every i in readings.size - steps..readings.size { readings[i].is_running }
}

// Whether the lily was below its limit in each of the latest steps.
pub spec fn was_calm(readings: [Reading], steps: Int, goal: Goal) -> Bool {
  0 <= steps <= readings.size and every i in readings.size - steps..readings.size {
    -goal.limit * per_hundredth < readings[i].level < goal.limit * per_hundredth
  }
}

// The fewest steps in which the motor makes all of the required turns.
pub spec fn Trial.required_steps(self) -> Int { (@goal.cycles * full_turn).ceil_div(@rhythm) }

// Wherever a running motor starts from, it makes all of the required turns in the required steps,
// and wouldn't in one fewer.
pub proof fn cycles_are_real_turns(trial: Trial, start: Motor) {
  require start.is_running, start.rhythm == trial.rhythm

  claim start.turns_in(trial.required_steps()) == trial.goal.cycles
  claim start.turns_in(trial.required_steps() - 1) < trial.goal.cycles

  motor.turns_at_its_rhythm(start, trial.required_steps())
}

pub fn Trial.new(goal: Goal, rhythm: Rhythm, wait: Size) -> Trial {
  claim result.goal == goal and result.rhythm == rhythm and result.wait == wait
  claim result.readings.size == 0

  Trial { goal, rhythm, wait }
}

// Once the trial is passed, nothing more is recorded, so it stays passed.
pub fn Trial.record(edit self, reading: Reading) {
  claim @goal == old @goal and @rhythm == old @rhythm and @wait == old @wait
  claim @readings == if (old self).is_passed() { old @readings } else { old @readings + [reading] }

  if @is_passed() { return }
  @running_steps = if reading.is_running { @running_steps + 1 } else { 0 }
  @calm_steps = if reading.level.abs() / per_hundredth < @goal.limit { @calm_steps + 1 } else { 0 }
  @readings = proof_only(@readings + [reading])
}

// Returns how many more steps the dippers have to run before cycles count.
pub fn Trial.wait_left(self) -> Size { max(@wait - @running_steps, 0) }

// Returns how many whole cycles in a row have counted so far.
pub fn Trial.calm_cycles(self) -> Int {
  min(@calm_steps, max(@running_steps - @wait, 0)) * @rhythm / full_turn
}

pub fn Trial.is_passed(self) -> Bool {
  claim result
    == (was_calm(@readings, @required_steps(), @goal)
      and has_run(@readings, @wait + @required_steps()))

  @calm_cycles() >= @goal.cycles
}
