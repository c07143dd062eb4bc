// The open pond, what the user can do in it, and how that's undone. Where an action returns text,
// that's for the status line.
import ./bench { Bench }
import ./cork { Cork }
import ./exposure { Exposure }
import ./history { Arrangement, History }
import ./layout { Piece, Spot }
import ./motor { Rhythm }
import ./scene { Scene }
import ./stroke { Shape, Stroke }
import ./tank { Tank }

pub const frames_per_second = 20
const steps_per_frame = motor.steps_per_second / frames_per_second

pub data Workspace {
  bench: Bench,
  lily: Cork? = none,
  corks: List<Cork> = [],
  history: History = History.new(),
  // This is kept up while it's hidden, so that it's ready to be shown.
  exposure: Exposure = Exposure.blank(),
  shows_exposure: Bool = false,
  cursor: Spot = Spot { x: 30, y: 20 },
  // While there's a mark, a piece is laid in `shape`, from the mark to the cursor.
  mark: Spot? = none,
  shape: Shape = :line,
  is_paused: Bool = false,
}

pub fn Workspace.new(scene: Scene) -> Workspace {
  Workspace {
    bench: Bench.new(scene),
    lily: scene.challenge.map(challenge => Cork.new(challenge.lily)),
    corks: scene.corks.map(spot => Cork.new(spot)),
  }
}

pub fn Workspace.tank(self) -> read Tank { @bench.tank() }

pub fn Workspace.advance_frame(edit self) {
  claim @bench.has_rules_of(old @bench)
  claim @is_arranged_as(old self) and identical(@history, old @history)

  for _ in 0..steps_per_frame {
    @bench.step()
    surface = @bench.tank().water
    for edit cork in @corks { cork.ride(surface) }
    if edit @lily is some(lily) { lily.ride(surface) }
  }

  @exposure.add_frame(@bench.tank().water)
}

pub fn Workspace.move_cursor(edit self, right: Int, down: Int) {
  @cursor = @cursor.moved(right, down)
}

pub fn Workspace.toggle_mark(edit self) {
  @mark = if @mark is none { @cursor } else { none }
}

// Returns the spots where the next piece would go.
pub fn Workspace.selection(self) -> List<Spot> {
  Stroke { shape: @shape, from: @mark else @cursor, to: @cursor }.spots()
}

pub fn Workspace.arrangement(self) -> Arrangement {
  Arrangement { layout: @tank().layout, corks: @corks.map(cork => cork.spot), lily: @lily?.spot }
}

// Whether every tile, the place of each cork by its number, and the lily's place are the same.
pub spec fn Workspace.is_arranged_as(self, other: Workspace) -> Bool {
  @tank().layout == other.tank().layout
    and @corks.size == other.corks.size
    and (every i, cork in @corks { cork.spot == other.corks[i].spot })
    and @lily?.spot == other.lily?.spot
}

// Whether the history has gained the earlier pond if this one differs from it, and otherwise
// nothing.
spec fn Workspace.remembers(self, before: Workspace) -> Bool {
  @history.follows(before.history, before.arrangement(), @arrangement())
}

// Whether this has the latest pond of the other's history, and the rest of that history.
spec fn Workspace.is_undone_from(self, before: Workspace) -> Bool {
  @history.ponds() + [@arrangement()] == before.history.ponds()
}

// A change followed by an undo leaves the pond as it was, however many frames come between them.
// The conditions are what a change, `advance_frame` and `undo` claim, in that order.
pub proof fn a_change_is_undone(
  before: Workspace,
  changed: Workspace,
  later: Workspace,
  undone: Workspace,
) {
  require changed.remembers(before), not changed.is_arranged_as(before)
  require identical(later.history, changed.history)
  require later.history.earlier.is_empty() or undone.is_undone_from(later)

  claim undone.is_arranged_as(before)
}

pub fn Workspace.lay(edit self, piece: Piece) -> Text? {
  claim @bench.has_rules_of(old @bench)
  claim @remembers(old self)

  // A cork is safe on any tile that a student can't change.
  claim if @bench is :challenge(attempt) {
    every cork in old @corks { attempt.terms.is_clear(cork.spot) or @corks.has(cork) }
  }

  before = @arrangement()
  spots = @bench.changeable(@selection())
  @bench.lay(piece, spots) catch refusal { return refusal.message }

  if piece is :wall | :nothing { @corks.retain(cork => not spots.has(cork.spot)) }
  if @bench is :free(_)
      and piece is not :shelf | :shallows
      and @lily is some(lily)
      and spots.has(lily.spot) {
    @lily = none
  }

  @mark = none
  @history.record(before, @arrangement())
  none
}

pub fn Workspace.toggle_cork(edit self) -> Text? {
  claim @remembers(old self)

  before = @arrangement()
  if @corks.find_where(cork => cork.spot == @cursor) is some(index) {
    @corks.remove(index)
  } else if @tank().layout.at(@cursor).floor is :wall {
    return "A cork can't float on a wall."
  } else {
    @corks.push(Cork.new(@cursor))
  }

  @history.record(before, @arrangement())
  none
}

// There's one lily, so this moves it to the cursor, or takes it away if it's already there.
pub fn Workspace.toggle_lily(edit self) -> Text? {
  claim @remembers(old self)

  before = @arrangement()
  tile = @tank().layout.at(@cursor)
  if @bench is :challenge(_) {
    return "The challenge sets where the lily is."
  } else if @lily?.spot == @cursor {
    @lily = none
  } else if tile.floor is :wall or tile.dipper is not none {
    return "The lily needs open water."
  } else {
    @lily = Cork.new(@cursor)
  }

  @history.record(before, @arrangement())
  if @lily is none { return none }
  "A pond with a lily is saved as a challenge. Press v to set its terms."
}

// Takes back the latest change. A cork or a lily that it didn't move keeps its graph.
pub fn Workspace.undo(edit self) -> Text {
  claim if (old @history).earlier.is_empty() {
    identical(self, old self)
  } else {
    @is_undone_from(old self)
  }

  // The ripples carry on, and nothing else changes but the pond.
  claim @bench.has_rules_of(old @bench)
  claim @tank().water == (old self).tank().water and @tank().motor == (old self).tank().motor
  claim identical(self, Workspace {
    ..old self,
    bench: @bench,
    corks: @corks,
    lily: @lily,
    history: @history,
  })

  claim never uses files

  // Calm that was earned in one pond never counts toward another.
  claim if @bench is :challenge(attempt) and @tank().layout != (old self).tank().layout {
    attempt.is_starting()
  }

  earlier = @history.pop() else return "Nothing to undo."
  @bench.set_layout(earlier.layout) catch _ { panic("this attempt has had that pond before") }
  @corks =
    earlier.corks.map(spot => @corks.first_where(cork => cork.spot == spot) else Cork.new(spot))
  if @lily?.spot != earlier.lily { @lily = earlier.lily.map(spot => Cork.new(spot)) }
  "Undone."
}

// Returns the positions in `corks` of up to so many that are nearest the cursor, in order.
pub fn Workspace.nearest_corks(self, count: Size) -> List<Int> {
  by_distance = List.filled_by(@corks.size, index => index).sorted_by(index => {
    spot = @corks[index].spot
    (spot.x - @cursor.x).pow(2) + (spot.y - @cursor.y).pow(2)
  })

  by_distance.first_items(count).sorted()
}

// The rhythm stays as it is at either end of its range.
pub fn Workspace.change_rhythm(edit self, change: Int) -> Text? {
  claim @bench.has_rules_of(old @bench)

  if edit @bench is :free(tank) {
    if Rhythm.of(tank.motor.rhythm + change) is some(rhythm) { tank.motor.rhythm = rhythm }
    none
  } else {
    "The challenge sets the rhythm."
  }
}

pub fn Workspace.still_the_water(edit self) {
  claim @bench.is_stilled_from(old @bench) and identical(@exposure, Exposure.blank())

  @bench.still_the_water()
  @exposure = Exposure.blank()
}
