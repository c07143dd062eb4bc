import ./samples { line }

const lily = Spot { x: 25, y: 20 }
const dipper = Spot { x: 10, y: 20 }
const rock = Spot { x: 50, y: 5 }

// In the open, this lily moves by about 0.4 mm.
fn attempt_with(limit: Int) -> Attempt {
  var setup = Layout.new()
  setup.lay(:dipper, [dipper])
  setup.lay(:wall, [rock])
  kit = Kit { walls: 10, shelves: 4, dippers: 1 }
  challenge = Challenge { lily, goal: Goal { limit, cycles: 2 }, kit }
  Attempt.new(Terms { challenge, setup, rhythm: 20 })
}

fn Attempt.passes_within(edit self, steps: Int) -> Bool {
  for _ in 0..steps { @step() }
  @is_passed()
}

fn Attempt.wait(self) -> Size {
  :on_trial(trial) = @standing else panic("its ways are clear")
  trial.wait
}

// The wait is 4 steps for each of 15 tiles and 120 for echoes, and two cycles are 60.
const steps_to_pass = 240

test "a calm lily passes after the wait and the cycles, and no sooner" {
  var attempt = attempt_with(limit: 100)
  expect not attempt.passes_within(steps_to_pass - 1)
  expect attempt.passes_within(1)
}

test "the wait is longer if there are shallows, which could hold the ripples back" {
  var attempt = attempt_with(limit: 100)
  attempt.lay(:shallows, line(15, 20, 18, 20))
  expect not attempt.passes_within(steps_to_pass + 6 * 15 - 1)
  expect attempt.passes_within(1)
}

test "the wait is a little longer if there's a shelf" {
  var attempt = attempt_with(limit: 100)
  attempt.lay(:shelf, line(15, 20, 18, 20))
  expect not attempt.passes_within(steps_to_pass + 2 * 15 - 1)
  expect attempt.passes_within(1)
}

const far_end = Spot { x: 58, y: 5 }

// A bar is at one end of a winding channel, over 170 tiles long, and the lily is at the other.
fn attempt_in_channel(floor: Piece, rhythm: Rhythm, goal: Goal) -> Attempt {
  var setup = Layout.new()
  setup.lay(floor, all_spots())
  setup.lay(:wall, line(0, 0, 59, 0) + line(0, 0, 0, 6) + line(59, 0, 59, 6) + line(0, 6, 59, 6))
  setup.lay(:wall, line(1, 2, 57, 2) + line(2, 4, 58, 4))
  setup.lay(:bar, [Spot { x: 1, y: 1 }])
  kit = Kit { walls: 0, shelves: 0, dippers: 0 }
  challenge = Challenge { lily: far_end, goal, kit }
  Attempt.new(Terms { challenge, setup, rhythm })
}

// These ripples are 0.06 mm high once they've come.
test "a lily that quick ripples are slow to reach over shallows isn't passed by doing nothing" {
  set_time_limit(120s)
  var attempt = attempt_in_channel(:shallows, 25, Goal { limit: 5, cycles: 8 })
  expect not attempt.passes_within(2400)
}

// Runs for so many steps, and returns the farthest that the lily went from the still level.
fn Attempt.motion_in(edit self, steps: Int) -> Int {
  var highest = 0
  for _ in 0..steps {
    @step()
    highest = max(highest, @tank.water.level_at(@terms.challenge.lily).abs())
  }

  highest
}

test "the ripples have come down a long, winding channel by the time that cycles count" {
  set_time_limit(120s)
  (floor, rhythm) = (each(Piece.nothing, :shelf, :shallows), each(8, 15, 22, 25))

  // Nothing is easier to earn from a lily that the ripples haven't reached than one cycle.
  var attempt = attempt_in_channel(floor, rhythm, Goal { limit: 1, cycles: 1 })
  wait = attempt.wait()
  expect attempt.motion_in(wait) > water.per_millimeter / 20

  // A long swell runs ahead of the ripples, so some motion isn't enough. The first cycle that
  // counts has to be about as rough as those that follow it.
  first = attempt.motion_in(motor.full_turn.ceil_div(rhythm))
  expect first * 10 > attempt.motion_in(300) * 9
  expect not attempt.is_passed()
}

test "a rough lily doesn't pass, though it's still until the ripples come" {
  var attempt = attempt_with(limit: 10)
  expect not attempt.passes_within(2 * steps_to_pass)
}

test "it isn't passed with the motor off" {
  var attempt = attempt_with(limit: 100)
  attempt.switch_motor()
  expect not attempt.passes_within(2 * steps_to_pass)
  attempt.switch_motor()
  expect attempt.passes_within(steps_to_pass)
}

test "a fenced lily is still but doesn't pass, and opening the fence starts from nothing" {
  var attempt = attempt_with(limit: 10)
  attempt.lay(:wall, each(lily, dipper).neighbors())
  expect not attempt.passes_within(2 * steps_to_pass) and attempt.tank.water.level_at(lily) == 0
  attempt.lay(:nothing, line(0, 20, 59, 20))
  expect not attempt.passes_within(2 * steps_to_pass)
}

// The pen's only opening is behind the lily.
fn pinhole_pen() -> List<Spot> { [lily.moved(0, -1), lily.moved(-1, 0), lily.moved(0, 1)] }

test "ripples go through a pinhole but no cycles count, and widening it starts from nothing" {
  var attempt = attempt_with(limit: 100)
  attempt.lay(:wall, pinhole_pen())
  expect attempt.motion_in(2 * steps_to_pass) > 0 and not attempt.is_passed()
  if each(false, true) { attempt.still_the_water() }
  expect attempt.standing is :gap_too_narrow
  attempt.lay(:nothing, pinhole_pen())
  expect not attempt.passes_within(steps_to_pass - 1)
  expect attempt.passes_within(1)
}

test "the wait goes by the shortest way, even if that's through a pinhole" {
  var attempt = attempt_with(limit: 100)
  attempt.lay(:wall, line(18, 15, 18, 19) + line(18, 21, 18, 25))
  expect attempt.wait() == 4 * 15 + 120
}

test "the student's own dipper needs a clear way too" {
  var attempt = attempt_with(limit: 100)
  attempt.lay(:wall, line(0, 1, 3, 1))
  expect attempt.standing is :on_trial(_)
  attempt.lay(:dipper, line(0, 0, 0, 0))
  expect attempt.standing is :gap_too_narrow
}

test "a change to the pond, or stilling it, starts the trial again" {
  var attempt = attempt_with(limit: 100)
  expect not attempt.passes_within(steps_to_pass - 1)
  if each(true, false) { attempt.still_the_water() } else { attempt.lay(:wall, line(0, 0, 1, 0)) }
  expect not attempt.passes_within(steps_to_pass - 1)
  expect attempt.passes_within(1)
}

test "the teacher's pieces and the lily can't be touched" {
  var attempt = attempt_with(limit: 10)
  expect attempt.lay(each(Piece.all), [lily, dipper, rock]) fails :only_fixed_tiles
}

test "pieces are counted, refused past the kit, and given back when they're erased" {
  var attempt = attempt_with(limit: 10)
  attempt.lay(:wall, line(0, 0, 9, 0))
  attempt.lay(:shelf, line(0, 1, 1, 1))
  attempt.lay(:shallows, line(2, 1, 3, 1))
  attempt.lay(:dipper, line(0, 1, 0, 1))
  expect attempt.pieces_left() == Kit { walls: 0, shelves: 0, dippers: 0 }
  expect attempt.lay(:wall, line(0, 2, 0, 2)) fails :too_many_walls
  expect attempt.lay(:shelf, line(0, 2, 0, 2)) fails :too_many_shelves
  expect attempt.lay(:bar, line(0, 2, 0, 2)) fails :too_many_dippers
  attempt.lay(:nothing, line(0, 0, 0, 1))
  expect attempt.pieces_left() == Kit { walls: 1, shelves: 1, dippers: 1 }
}

test "an earlier pond is put back under the same ripples, and has to be passed afresh" {
  var attempt = attempt_with(limit: 100)
  earlier = attempt.tank.layout
  attempt.lay(:wall, line(0, 0, 3, 0))
  expect attempt.passes_within(steps_to_pass)
  tank = attempt.tank
  attempt.set_layout(tank.layout)
  expect attempt.is_passed()

  attempt.set_layout(earlier)
  expect attempt.tank == Tank { ..tank, layout: earlier } and attempt.pieces_left().walls == 10
  expect not attempt.passes_within(steps_to_pass - 1)
  expect attempt.passes_within(1)
}

test "a whole pond is refused if it alters a fixed tile, or has more pieces than were given" {
  var attempt = attempt_with(limit: 10), pond = attempt.terms.setup
  (piece, spots, refusal) = each<(Piece, List<Spot>, Refusal)>(
    (:nothing, [rock], :only_fixed_tiles),
    (:dipper, [dipper], :only_fixed_tiles),
    (:shelf, [lily], :only_fixed_tiles),
    (:wall, line(0, 0, 10, 0), :too_many_walls),
  )

  pond.lay(piece, spots)
  attempt.set_layout(pond) catch e {
    expect e == refusal and attempt.tank.layout == attempt.terms.setup
    return
  }

  panic("it was laid")
}

type Moves = List<(Piece, Spot)> where it.size <= 12

test "an attempt that's resumed is the one that laying its pieces would give" (moves: Moves) {
  set_time_limit(120s)
  var fresh = attempt_with(limit: 100)

  // The spots are drawn in around the lily, where they can fence it in or meet on one tile.
  for (piece, spot) in moves {
    fresh.lay(piece, [lily.moved(spot.x % 3 - 1, spot.y % 3 - 1)]) catch _ {}
  }

  resumed = Attempt.resume(fresh.terms, fresh.pieces())
  expect resumed.tank == fresh.tank and resumed.pieces_left() == fresh.pieces_left()
  expect match (resumed.standing, fresh.standing) {
    (:on_trial(_), :on_trial(_)) => resumed.wait() == fresh.wait()
    (:fenced_in, :fenced_in) | (:gap_too_narrow, :gap_too_narrow) => true
    else => false
  }
}

test "pieces aren't resumed on the teacher's tiles or the lily's, even as copies of hers" {
  var pieces = Layout.new()
  (spot, misfit) = each(
    (rock, Misfit.on_teachers_tile(rock)),
    (dipper, Misfit.on_teachers_tile(dipper)),
    (lily, Misfit.on_lily(lily)),
  )

  pieces.lay(each(:wall, :shelf, :dipper), [spot])
  _ = Attempt.resume(attempt_with(limit: 10).terms, pieces) catch e {
    expect e == misfit
    return
  }

  panic("it opened")
}

test "pieces are resumed up to the number given of each kind, and no further" {
  (piece, given) = each((Piece.wall, 10), (:shelf, 4), (:shallows, 4), (:dipper, 1), (:bar, 1))
  terms = attempt_with(limit: 10).terms
  var pieces = Layout.new()
  pieces.lay(piece, line(1, 0, given, 0))
  expect Attempt.resume(terms, pieces).pieces() == pieces
  pieces.lay(piece, line(0, 0, 0, 0))
  expect Attempt.resume(terms, pieces) fails Misfit.too_many(_)
}

test "with too many of several kinds, walls are named first, and then shelves" {
  (walls, shelves, refusal, message) = each<(Int, Int, Refusal, Str)>(
    (11, 5, :too_many_walls, "it has too many wall tiles (11, with 10 given)"),
    (10, 5, :too_many_shelves, "it has too many shelf tiles (5, with 4 given)"),
    (10, 4, :too_many_dippers, "it has too many dippers (2, with 1 given)"),
  )

  var attempt = attempt_with(limit: 10), pieces = Layout.new(), pond = attempt.terms.setup
  for y, (piece, count) in [(Piece.wall, walls), (Piece.shelf, shelves), (Piece.bar, 2)] {
    pieces.lay(piece, line(1, y, count, y))
    pond.lay(piece, line(1, y, count, y))
  }

  attempt.set_layout(pond) catch e { expect e == refusal }
  expect attempt.tank.layout == attempt.terms.setup
  _ = Attempt.resume(attempt.terms, pieces) catch e {
    expect e.message() == message
    return
  }

  panic("it opened")
}
