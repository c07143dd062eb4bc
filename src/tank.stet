// The whole apparatus: what stands in the pond, the water, and the motor that drives the dippers.
import ./layout { Layout, Spot }
import ./motor { Motor, Rhythm }
import ./water { Water }

pub data Tank { layout: Layout, motor: Motor, water: Water }

// Returns a tank of still water, whose dippers are about to start.
pub fn Tank.new(take layout: Layout, rhythm: Rhythm) -> Tank {
  claim result.layout == layout and result.water == Water.still()
  claim result.motor.rhythm == rhythm and result.motor.is_running

  Tank { layout, motor: Motor { rhythm }, water: Water.still() }
}

// Whether this is that tank one step later. The proofs about walls are about `Water.stepped`, and
// those about cycles are about `Motor.after`.
pub spec fn Tank.follows(self, before: Tank) -> Bool {
  @layout == before.layout
    and @water == before.water.stepped(before.layout, before.motor)
    and @motor == before.motor.after(1)
}

pub fn Tank.step(edit self) {
  claim @follows(old self)

  @water = @water.stepped(@layout, @motor)
  @motor.turn()
}
