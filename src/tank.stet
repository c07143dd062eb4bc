// The whole apparatus: what stands in the pond, the water, and the motor that drives the dippers.
import ./layout { Layout }
import ./motor { Motor, Rhythm }
import ./water { Water }

pub data Tank { layout: Layout, motor: Motor, water: Water }

// Returns a tank of still water, whose dippers are about to start.
pub fn Tank.new(take layout: Layout, rhythm: Rhythm) -> Tank {
  Tank { layout, motor: Motor { rhythm }, water: Water.still() }
}

pub fn Tank.step(edit self) {
  @water = @water.stepped(@layout, @motor)
  @motor.turn()
}
