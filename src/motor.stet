// The one motor that drives every dipper, and so sets the length of a cycle.
import math { tau }
import ./layout { Dipper, Lag }

pub const steps_per_second = 60

// Taps in ten seconds. Slower ripples would be too long for the pond, and in the shallows quicker
// ones would be too short to see.
pub type Rhythm = Int where 8 <= it <= 25

// The motor turns by its rhythm in each step, so this much turning is one cycle.
pub const full_turn = 10 * steps_per_second

type Angle = Int where 0 <= it < full_turn

const sine_scale = 1000

const sines: List<Int> = List.filled_by(full_turn, angle => {
  (F64(sine_scale) * (tau * F64(angle) / F64(full_turn)).sin()).round().to_int() else panic("NaN")
})

// How far a dipper raises the water beneath it in one step, at most, in nanometers. A bar's ripples
// don't thin out as they go, so it needs far less.
const point_strength = 3_000_000
const bar_strength = 300_000

pub data Motor { rhythm: Rhythm = 15, is_running: Bool = true, angle: Angle = 0 }

pub fn Motor.turn(edit self) {
  if @is_running { @angle = (@angle + @rhythm) % full_turn }
}

// The motor after so many calls of `turn`.
pub spec fn Motor.after(self, steps: Int) -> Motor {
  decreases max(steps, 0)

  if steps <= 0 { return self }
  var next = @after(steps - 1)
  next.turn()
  next
}

spec fn Motor.angle_gained(self, steps: Int) -> Int {
  (@after(steps).angle - @angle).floor_mod(full_turn)
}

// How many times in so many steps the motor comes round to where it is now, or past it.
pub spec fn Motor.turns_in(self, steps: Int) -> Int {
  decreases max(steps, 0)

  if steps <= 0 { return 0 }
  @turns_in(steps - 1) + if @angle_gained(steps) < @angle_gained(steps - 1) { 1 } else { 0 }
}

pub proof fn turns_at_its_rhythm(motor: Motor, steps: Int) {
  require motor.is_running, steps >= 0
  decreases steps

  claim motor.after(steps).is_running and motor.after(steps).rhythm == motor.rhythm
  claim motor.turns_in(steps) * full_turn + motor.angle_gained(steps) == steps * motor.rhythm

  if steps > 0 { turns_at_its_rhythm(motor, steps - 1) }
}

// Returns how far this dipper raises the water beneath it in this step, in nanometers.
pub fn Motor.push(self, dipper: Dipper) -> Int {
  claim @is_running or result == 0

  if not @is_running { return 0 }
  (strength, lag) = match dipper {
    :point(quarters) => (point_strength, quarters * full_turn / 4)
    :bar => (bar_strength, 0)
  }

  strength * sines[(@angle - lag).floor_mod(full_turn)] / sine_scale
}

// A dipper that's late does what one that's on time did, once the motor has turned by that many
// more quarters.
pub proof fn a_lag_is_a_delay(earlier: Motor, later: Motor, quarters: Lag) {
  require earlier.is_running, later.is_running
  require 4 * (later.angle - earlier.angle).floor_mod(full_turn) == quarters * full_turn

  claim later.push(:point(quarters)) == earlier.push(:point(0))
}

test "at a rhythm of 15, the motor makes three turns in two seconds" {
  var motor = Motor { rhythm: 15 }, turns = 0
  for _ in 0..2 * steps_per_second {
    motor.turn()
    if motor.angle == 0 { turns += 1 }
  }

  expect turns == 3
}

test "a dipper that lags by half a cycle does the opposite" (motor: Motor) {
  expect motor.push(:point(2)) == -motor.push(:point(0))
}

test "a dipper and a bar push up and then down, once in each turn of the motor" {
  (dipper, strength) = each((Dipper.point(0), 3_000_000), (Dipper.bar, 300_000))
  for angle in 0..full_turn {
    share = F64(Motor { angle }.push(dipper)) / F64(strength)
    expect (share - (tau * F64(angle) / F64(full_turn)).sin()).abs() < 0.001
  }
}
