// The state of the interface, and what the user can do to it. It knows nothing about the screen.
import ./bench { Bench }
import ./cork { Cork }
import ./exposure { Exposure }
import ./layout { Piece, Spot }
import ./motor { Rhythm }
import ./scene { Scene }
import ./stroke { Shape, Stroke }
import ./tank { Tank }

pub const frames_per_second = 20
const steps_per_frame = motor.steps_per_second / frames_per_second

pub type Dialog = menu

pub data App {
  // What the menu lists, and the position of the one that it has selected.
  scenes: List<Scene>,
  chosen: Size = 0,
  // The names of the challenges that have been passed since the program started.
  passed: Set<Text> = Set(),
  dialog: Dialog? = none,
  title: Text,
  bench: Bench,
  lily: Cork? = none,
  corks: List<Cork> = [],
  // This is kept up while it's hidden, so that it's ready to be shown.
  exposure: Exposure = Exposure.blank(),
  shows_exposure: Bool = false,
  cursor: Spot = Spot { x: 30, y: 20 },
  // While there's a mark, a piece is laid in `shape`, from the mark to the cursor.
  mark: Spot? = none,
  shape: Shape = :line,
  is_paused: Bool = false,
  // A message for the status line, which lasts until the next key.
  notice: Text? = none,
}

// Returns the app as it is when this scene has just been opened.
pub fn App.new(take scenes: List<Scene>, chosen: Size = 0) -> App {
  require chosen < scenes.size

  scene = scenes[chosen]
  App {
    title: scene.name,
    bench: Bench.new(scene),
    lily: scene.challenge.map(challenge => Cork.new(challenge.lily)),
    corks: scene.corks.map(spot => Cork.new(spot)),
    notice: scene.hint,
    scenes,
    chosen,
  }
}

pub fn App.open_chosen(edit self) { self = App { ..App.new(@scenes, @chosen), passed: @passed } }

pub fn App.tank(self) -> read Tank { @bench.tank() }

pub fn App.advance_frame(edit self) {
  for _ in 0..steps_per_frame {
    @bench.step()
    surface = @bench.tank().water
    for edit cork in @corks { cork.ride(surface) }
    if edit @lily is some(lily) { lily.ride(surface) }
  }

  @exposure.add_frame(@bench.tank().water)
  if @bench is :challenge(attempt) and attempt.is_passed() { @passed.add(@title) }
}

pub fn App.move_cursor(edit self, right: Int, down: Int) { @cursor = @cursor.moved(right, down) }

pub fn App.toggle_mark(edit self) {
  @mark = if @mark is none { @cursor } else { none }
}

// Returns the spots where the next piece would go.
pub fn App.selection(self) -> List<Spot> {
  Stroke { shape: @shape, from: @mark else @cursor, to: @cursor }.spots()
}

pub fn App.lay(edit self, piece: Piece) {
  spots = @selection()
  @bench.lay(piece, spots) catch refusal {
    @notice = refusal.message
    return
  }

  if piece is :wall | :nothing { @corks.retain(cork => not spots.has(cork.spot)) }
  @mark = none
}

pub fn App.toggle_cork(edit self) {
  if @corks.find_where(cork => cork.spot == @cursor) is some(index) {
    @corks.remove(index)
  } else if @tank().layout.at(@cursor).floor is :wall {
    @notice = "A cork can't float on a wall."
  } else {
    @corks.push(Cork.new(@cursor))
  }
}

// Returns the positions in `corks` of up to so many that are nearest the cursor, in order.
pub fn App.nearest_corks(self, count: Size) -> List<Int> {
  by_distance = List.filled_by(@corks.size, index => index).sorted_by(index => {
    spot = @corks[index].spot
    (spot.x - @cursor.x).pow(2) + (spot.y - @cursor.y).pow(2)
  })

  by_distance.first_items(count).sorted()
}

// The rhythm stays as it is at either end of its range.
pub fn App.change_rhythm(edit self, change: Int) {
  if edit @bench is :free(tank) {
    if Rhythm.of(tank.motor.rhythm + change) is some(rhythm) { tank.motor.rhythm = rhythm }
  } else {
    @notice = "The challenge sets the rhythm."
  }
}

pub fn App.still_the_water(edit self) {
  @bench.still_the_water()
  @exposure = Exposure.blank()
}
