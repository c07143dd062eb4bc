// The state of the interface, and what the user can do to it. It knows nothing about the screen.
import ./layout { Floor, Layout, Spot, Tile }

pub data App { layout: Layout, cursor: Spot = Spot { x: 30, y: 20 } }

pub fn App.new() -> App { App { layout: Layout.new() } }

pub fn App.move_cursor(edit self, right: Int, down: Int) { @cursor = @cursor.moved(right, down) }

pub fn App.lay(edit self, floor: Floor) { @layout.set(@cursor, Tile { floor }) }
