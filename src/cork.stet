// A cork bobs where it's dropped, and remembers how the water has moved beneath it.
import ./layout { Spot }
import ./motor
import ./water { Water }

const remembered_steps = 2 * motor.steps_per_second

// `levels` has one for each step, and ends with the latest.
pub type Cork { pub readonly spot: Spot, pub readonly levels: List<Int> }
  where levels.size == remembered_steps

pub fn Cork.new(spot: Spot) -> Cork { Cork { spot, levels: List.filled(remembered_steps, 0) } }

pub fn Cork.ride(edit self, water: Water) { @levels = @levels[1..] + [water.level_at(@spot)] }

// Returns the farthest that it has lately been from the level of still water.
pub fn Cork.motion(self) -> Int {
  var farthest = 0
  for level in @levels { farthest = max(farthest, level.abs()) }
  farthest
}
