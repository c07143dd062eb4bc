// A student's attempt at a challenge. Only this module can change its tank, so it's here that the
// rules of a challenge are kept.
import ./fence { is_fenced }
import ./layout { Layout, Piece, Spot, Tile, all_spots }
import ./motor { Rhythm }
import ./tank { Tank }
import ./trial { Goal, Reading, Trial }
import ./wait { is_the_wait, whole_wait }
import ./water { Water }
import ./way { are_ways_clear, has_clear_ways, has_laid_wall }

// Numbers of tiles. Shallows count as shelves, and bars as dippers.
pub data Kit { walls: Size, shelves: Size, dippers: Size }

// `kit` is what a student may add to the pond.
pub data Challenge { lily: Spot, goal: Goal, kit: Kit }

// All that decides whether some pieces pass. `setup` has the teacher's pieces.
pub data Terms { challenge: Challenge, setup: Layout, rhythm: Rhythm }

// Whether a student may change this tile. The claims use this, and the code uses `is_fixed`, so
// that one slip can't change both.
pub spec fn Terms.is_clear(self, spot: Spot) -> Bool {
  @setup.at(spot) == Tile {} and spot != @challenge.lily
}

// Whether this tile is the teacher's or the lily's.
fn Terms.is_fixed(self, spot: Spot) -> Bool {
  @setup.at(spot) != Tile {} or spot == @challenge.lily
}

pub table Refusal  | message: Str {
  only_fixed_tiles | "That's part of the challenge, so it can't be changed."
  too_many_walls   | "You don't have that much wall left."
  too_many_shelves | "You don't have that much shelf left."
  too_many_dippers | "You don't have that many dippers left."
}

// The kinds of piece that a Kit counts.
pub table Kind | plural: Str   | refusal: Refusal {
  walls        | "wall tiles"  | :too_many_walls
  shelves      | "shelf tiles" | :too_many_shelves
  dippers      | "dippers"     | :too_many_dippers
}

// More pieces of one kind than were given.
pub data Excess { kind: Kind, laid: Size, given: Size }

// Why pieces from an earlier attempt can't be laid on today's terms.
pub type Misfit = on_teachers_tile(Spot) | on_lily(Spot) | too_many(Excess)

pub fn Misfit.message(self) -> Text {
  match self {
    :on_teachers_tile(spot) => "its piece at {spot.x},{spot.y} is on the teacher's tile"
    :on_lily(spot) => "its piece at {spot.x},{spot.y} is on the lily's tile"
    :too_many(Excess { kind, laid, given }) =>
      "it has too many {kind.plural} ({laid}, with {given} given)"
  }
}

// Cycles only count while the lily is on trial.
pub type Standing = fenced_in | gap_too_narrow | on_trial(Trial)

pub type Attempt {
  pub readonly terms: Terms,
  pub readonly tank: Tank,
  pub readonly standing: Standing,
}
  // The terms, the teacher's rhythm, her pieces and the lily's own tile never change.
  claim every method { @terms == old @terms }
  claim @tank.motor.rhythm == @terms.rhythm
  claim every spot: Spot {
    if @terms.setup.at(spot) != Tile {} or spot == @terms.challenge.lily {
      @tank.layout.at(spot) == @terms.setup.at(spot)
    }
  }
  // There's always a dipper for the motor to run.
  claim any spot: Spot { @terms.setup.at(spot).dipper is not none }
  // The student never has more pieces in the pond than were given.
  claim is_within_kit(@terms.setup, @tank.layout, @terms.challenge.kit)
  claim (@standing is :fenced_in) == is_fenced(@tank.layout, @terms.challenge.lily)
  // The lily is on trial whenever every dipper has a clear way to it, and on the challenge's terms.
  claim (@standing is :on_trial(_))
    == has_clear_ways(@terms.setup, @tank.layout, @terms.challenge.lily)
  claim if @standing is :on_trial(trial) {
    trial.goal == @terms.challenge.goal and trial.rhythm == @terms.rhythm
  }
  // Its wait is the one for the pond as it is now.
  claim if @standing is :on_trial(trial) {
    is_the_wait(@tank.layout, @terms.challenge.lily, trial.wait)
  }
  // A student who has no wall in the pond is never blamed for one of the teacher's gaps.
  claim if @standing is :gap_too_narrow { has_laid_wall(@terms.setup, @tank.layout) }
  // Unless the trial starts again, the water and the motor only move by a step that it's told of,
  // and it's told of nothing else.
  claim every method {
    @follows(old self) or @is_same_moment(old self) or @is_starting()
  }

// This compares the totals of two ponds, where the code counts the tiles that differ.
spec fn is_within_kit(setup: Layout, pond: Layout, kit: Kit) -> Bool {
  pond.wall_count() <= setup.wall_count() + kit.walls
    and pond.shelf_count() <= setup.shelf_count() + kit.shelves
    and pond.dipper_count() <= setup.dipper_count() + kit.dippers
}

pub fn Attempt.new(terms: Terms) -> Attempt {
  require not terms.setup.dippers().is_empty()

  claim result.terms == terms
  claim result.is_starting() and result.tank == Tank.new(terms.setup, terms.rhythm)

  Attempt.start(terms, terms.setup)
}

// Returns an attempt in still water, in a pond that's known to keep the rules.
fn Attempt.start(terms: Terms, pond: Layout) -> Attempt {
  proved require not terms.setup.dippers().is_empty()
  proved require every spot: Spot {
    terms.is_clear(spot) or pond.at(spot) == terms.setup.at(spot)
  }

  proved require is_within_kit(terms.setup, pond, terms.challenge.kit)

  prove terms.setup.at(terms.setup.dippers()[0]).dipper is not none
  Attempt { terms, tank: Tank.new(pond, terms.rhythm), standing: new_standing(terms, pond) }
}

// Whether this is a new attempt on these terms, in still water, but for these pieces.
pub spec fn Attempt.is_start_with(self, terms: Terms, pieces: Layout) -> Bool {
  @terms == terms
    and @has_laid(pieces)
    and @is_starting()
    and @tank == Tank.new(@tank.layout, terms.rhythm)
}

// The teacher's pond with the pieces on top.
spec fn overlaid(setup: Layout, pieces: Layout) -> Layout {
  Layout.of(spot => if pieces.at(spot) != Tile {} { pieces.at(spot) } else { setup.at(spot) })
}

// Starts an attempt in which the student has already laid these pieces, or fails with a Misfit.
pub fn Attempt.resume(terms: Terms, pieces: Layout) -> Attempt {
  require not terms.setup.dippers().is_empty()

  claim if succeeds { result.is_start_with(terms, pieces) }

  // It opens whenever every piece is on a clear tile and the kit is enough for them.
  claim succeeds
    == ((every spot: Spot { pieces.at(spot) == Tile {} or terms.is_clear(spot) })
      and is_within_kit(terms.setup, overlaid(terms.setup, pieces), terms.challenge.kit))

  setup = terms.setup
  for spot in all_spots() {
    if pieces.at(spot) != Tile {} and terms.is_fixed(spot) {
      fail if setup.at(spot) == Tile {} {
        Misfit.on_lily(spot)
      } else {
        Misfit.on_teachers_tile(spot)
      }
    }
  }

  pond =
    Layout.of(spot => if pieces.at(spot) == Tile {} { setup.at(spot) } else { pieces.at(spot) })
  if terms.excess_in(pond) is some(excess) { fail Misfit.too_many(excess) }
  Attempt.start(terms, pond)
}

// Whether this is that attempt one step later. Until the trial is passed, it's told of the lily's
// real level and the motor's real state.
pub spec fn Attempt.follows(self, before: Attempt) -> Bool {
  reading = Reading {
    level: @tank.water.level_at(@terms.challenge.lily),
    is_running: before.tank.motor.is_running,
  }

  if not @tank.follows(before.tank) { return false }
  :on_trial(earlier) = before.standing else return identical(@standing, before.standing)
  @standing is :on_trial(later)
    and later.wait == earlier.wait
    and later.readings
      == if earlier.is_passed() { earlier.readings } else { earlier.readings + [reading] }
}

// Whether nothing differs but the motor's switch.
pub spec fn Attempt.is_same_moment(self, other: Attempt) -> Bool {
  @tank.layout == other.tank.layout
    and @tank.water == other.tank.water
    and @tank.motor.angle == other.tank.motor.angle
    and identical(@standing, other.standing)
}

pub spec fn Attempt.is_starting(self) -> Bool {
  if @standing is :on_trial(trial) { trial.readings.size == 0 } else { true }
}

fn new_standing(terms: Terms, pond: Layout) -> Standing {
  claim (result is :on_trial(_)) == has_clear_ways(terms.setup, pond, terms.challenge.lily)
  claim if result is :gap_too_narrow { has_laid_wall(terms.setup, pond) }

  Terms { challenge, setup, rhythm } = terms
  proof way.a_fence_leaves_no_way(setup, pond, challenge.lily)
  wait = whole_wait(pond, challenge.lily) else return :fenced_in
  if not are_ways_clear(setup, pond, challenge.lily) { return :gap_too_narrow }
  :on_trial(Trial.new(challenge.goal, rhythm, wait))
}

pub fn Attempt.is_passed(self) -> Bool {
  claim result == (@standing is :on_trial(trial) and trial.is_passed())
  claim if result { not is_fenced(@tank.layout, @terms.challenge.lily) }
  claim if result {
    has_clear_ways(@terms.setup, @tank.layout, @terms.challenge.lily)
  }

  @standing is :on_trial(trial) and trial.is_passed()
}

pub fn Attempt.step(edit self) {
  claim @follows(old self)

  @tank.step()
  reading = Reading {
    level: @tank.water.level_at(@terms.challenge.lily),
    is_running: @tank.motor.is_running,
  }

  if edit @standing is :on_trial(trial) { trial.record(reading) }
}

pub fn Attempt.switch_motor(edit self) {
  claim @is_same_moment(old self) and @tank.motor.is_running != old @tank.motor.is_running

  @tank.motor.is_running = not @tank.motor.is_running
}

pub fn Attempt.still_the_water(edit self) {
  claim @is_starting() and @tank == Tank { ..old @tank, water: Water.still() }

  @tank.water = Water.still()
  @standing = new_standing(@terms, @tank.layout)
}

// Returns those of the spots that the teacher left clear.
pub fn Attempt.clear_spots(self, spots: [Spot]) -> List<Spot> {
  spots.filter(spot => not @terms.is_fixed(spot))
}

// The pond as a stroke would leave it, if there were no limit on pieces.
spec fn Attempt.asked_for(self, piece: Piece, spots: [Spot]) -> Layout {
  var pond = @tank.layout
  pond.lay(piece, spots.filter(spot => @terms.is_clear(spot)))
  pond
}

// Lays the piece on those of the spots that the teacher left clear, or fails with a Refusal.
pub fn Attempt.lay(edit self, piece: Piece, spots: [Spot]) {
  // Calm that was earned in one pond never counts toward another.
  claim if @tank.layout != old @tank.layout { @is_starting() }
  claim if fails or @tank.layout == old @tank.layout { identical(self, old self) }
  claim @tank.water == old @tank.water and @tank.motor == old @tank.motor

  // A stroke is laid whenever it has a clear tile and the kit is enough for it.
  claim succeeds
    == (spots.any(spot => @terms.is_clear(spot))
      and is_within_kit(@terms.setup, (old self).asked_for(piece, spots), @terms.challenge.kit))
  claim if succeeds { @tank.layout == (old self).asked_for(piece, spots) }

  clear = @clear_spots(spots)
  if clear.is_empty() { fail Refusal.only_fixed_tiles }

  var changed = @tank.layout
  changed.lay(piece, clear)
  @set_layout(changed)
}

// Makes this the pond, under the water as it is, or fails with a Refusal.
pub fn Attempt.set_layout(edit self, take pond: Layout) {
  claim if @tank.layout != old @tank.layout { @is_starting() }
  claim if fails or @tank.layout == old @tank.layout { identical(self, old self) }
  claim @tank.water == old @tank.water and @tank.motor == old @tank.motor

  claim succeeds
    == ((every spot: Spot {
      @terms.is_clear(spot) or pond.at(spot) == @terms.setup.at(spot)
    }) and is_within_kit(@terms.setup, pond, @terms.challenge.kit))

  claim if succeeds { @tank.layout == pond }

  if pond == @tank.layout { return }

  for spot in all_spots() {
    if @terms.is_fixed(spot) and pond.at(spot) != @terms.setup.at(spot) {
      fail Refusal.only_fixed_tiles
    }
  }

  if @terms.excess_in(pond) is some(excess) { fail excess.kind.refusal }
  @tank.layout = pond
  @standing = new_standing(@terms, @tank.layout)
}

// Whether these are all that the student has in the pond, with none of the teacher's.
pub spec fn Attempt.has_laid(self, pieces: Layout) -> Bool {
  every spot: Spot {
    pieces.at(spot) == if @terms.is_clear(spot) { @tank.layout.at(spot) } else { Tile {} }
  }
}

// Returns a pond that has only the student's pieces in it.
pub fn Attempt.pieces(self) -> Layout {
  claim @has_laid(result)

  Layout.of(spot => if @terms.setup.at(spot) == Tile {} { @tank.layout.at(spot) } else { Tile {} })
}

pub fn Attempt.pieces_left(self) -> Kit {
  claim result.walls + @tank.layout.wall_count()
    == @terms.challenge.kit.walls + @terms.setup.wall_count()
  claim result.shelves + @tank.layout.shelf_count()
    == @terms.challenge.kit.shelves + @terms.setup.shelf_count()
  claim result.dippers + @tank.layout.dipper_count()
    == @terms.challenge.kit.dippers + @terms.setup.dipper_count()

  (kit, added) = (@terms.challenge.kit, pieces_added(@terms.setup, @tank.layout))
  Kit {
    walls: kit.walls - added.walls,
    shelves: kit.shelves - added.shelves,
    dippers: kit.dippers - added.dippers,
  }
}

// Returns the first kind of piece, if any, of which the pond has more than the student was given.
fn Terms.excess_in(self, pond: Layout) -> Excess? {
  proved require every spot: Spot {
    @setup.at(spot) == Tile {} or pond.at(spot) == @setup.at(spot)
  }

  claim (result is none) == is_within_kit(@setup, pond, @challenge.kit)

  (added, kit) = (pieces_added(@setup, pond), @challenge.kit)
  excess_of(:walls, added.walls, kit.walls)
    else excess_of(:shelves, added.shelves, kit.shelves)
    else excess_of(:dippers, added.dippers, kit.dippers)
}

fn excess_of(kind: Kind, laid: Size, given: Size) -> Excess? {
  if laid > given { Excess { kind, laid, given } } else { none }
}

fn pieces_added(setup: Layout, pond: Layout) -> Kit {
  proved require every spot: Spot { setup.at(spot) == Tile {} or pond.at(spot) == setup.at(spot) }

  claim result.walls == pond.wall_count() - setup.wall_count()
  claim result.shelves == pond.shelf_count() - setup.shelf_count()
  claim result.dippers == pond.dipper_count() - setup.dipper_count()

  spots = all_spots()
  proof layout.counted_by_spot(setup, spots)
  proof layout.counted_by_spot(pond, spots)
  proof changes_add_up(setup, pond, spots)
  added = spots.filter(spot => pond.at(spot) != setup.at(spot)).map(spot => pond.at(spot))
  Kit {
    walls: added.count(tile => tile.floor is :wall),
    shelves: added.count(tile => tile.floor is :shelf | :shallows),
    dippers: added.count(tile => tile.dipper is not none),
  }
}

spec fn changed_tiles(setup: Layout, pond: Layout, spots: [Spot]) -> [Tile] {
  spots.filter(spot => pond.at(spot) != setup.at(spot)).map(spot => pond.at(spot))
}

// A tile that differs from the setup was empty in it, so whatever it holds is extra.
proof fn changes_add_up(setup: Layout, pond: Layout, spots: [Spot]) {
  require every spot: Spot { setup.at(spot) == Tile {} or pond.at(spot) == setup.at(spot) }
  decreases spots.size

  claim changed_tiles(setup, pond, spots).count(tile => tile.floor is :wall)
    == spots.count(spot => pond.at(spot).floor is :wall)
      - spots.count(spot => setup.at(spot).floor is :wall)
  claim changed_tiles(setup, pond, spots).count(tile => tile.floor is :shelf | :shallows)
    == spots.count(spot => pond.at(spot).floor is :shelf | :shallows)
      - spots.count(spot => setup.at(spot).floor is :shelf | :shallows)
  claim changed_tiles(setup, pond, spots).count(tile => tile.dipper is not none)
    == spots.count(spot => pond.at(spot).dipper is not none)
      - spots.count(spot => setup.at(spot).dipper is not none)

  if spots.size > 0 { changes_add_up(setup, pond, spots[..spots.size - 1]) }
}
