// The state of the interface, and what the user can do to it. It knows nothing about the screen.
import ./layout { Layout, Piece, Spot, Tile }
import ./motor { Rhythm }
import ./stroke { Shape, Stroke }
import ./tank { Tank }
import ./water { Water }

pub const frames_per_second = 20
const steps_per_frame = motor.steps_per_second / frames_per_second

pub data App {
  tank: Tank,
  cursor: Spot = Spot { x: 30, y: 20 },
  // While there's a mark, a piece is laid in `shape`, from the mark to the cursor.
  mark: Spot? = none,
  shape: Shape = :line,
  is_paused: Bool = false,
}

pub fn App.new() -> App {
  var pond = Layout.new()
  pond.set(Spot { x: 12, y: 20 }, Tile { dipper: :point(0) })
  App { tank: Tank.new(pond, 15) }
}

pub fn App.advance_frame(edit self) {
  for _ in 0..steps_per_frame { @tank.step() }
}

pub fn App.move_cursor(edit self, right: Int, down: Int) { @cursor = @cursor.moved(right, down) }

pub fn App.toggle_mark(edit self) {
  @mark = if @mark is none { @cursor } else { none }
}

// Returns the spots where the next piece would go.
pub fn App.selection(self) -> List<Spot> {
  Stroke { shape: @shape, from: @mark else @cursor, to: @cursor }.spots()
}

pub fn App.lay(edit self, piece: Piece) {
  @tank.layout.lay(piece, @selection())
  @mark = none
}

// The rhythm stays as it is at either end of its range.
pub fn App.change_rhythm(edit self, change: Int) {
  if Rhythm.of(@tank.motor.rhythm + change) is some(rhythm) { @tank.motor.rhythm = rhythm }
}

pub fn App.switch_motor(edit self) { @tank.motor.is_running = not @tank.motor.is_running }

pub fn App.still_the_water(edit self) { @tank.water = Water.still() }
