// These tests measure the water as a physics class would, and compare it with the textbook.
import ./layout { Dipper }

type Trough { pond: Layout, water: Water = Water.still(), motor: Motor = Motor {} }

fn Trough.run(edit self, steps: Int) {
  for _ in 0..steps {
    @water = @water.stepped(@pond, @motor)
    @motor.turn()
  }
}

fn Trough.level(self, x: Int, y: Int) -> Int { @water.level_at(Spot { x, y }) }

// Returns the greatest height of each tile in this row during one cycle.
fn Trough.heights(edit self, y: Int) -> List<Int> {
  var heights = List.filled(layout.width, 0)
  for _ in 0..motor.full_turn / @motor.rhythm {
    @run(1)
    for x in 0..layout.width { heights[x] = max(heights[x], @level(x, y).abs()) }
  }

  heights
}

// Runs until the first crest has reached this tile, and returns how many steps that took.
fn Trough.steps_to_crest(edit self, x: Int, y: Int) -> Int {
  var steps = 0
  loop {
    before = @level(x, y)
    @run(1)
    steps += 1
    if before > per_millimeter / 10 and @level(x, y) < before { return steps }
  }
}

fn pond_of(tile: fn(Int, Int) -> Tile) -> Layout {
  var pond = Layout.new()
  for y in 0..layout.height {
    for x in 0..layout.width { pond.set(Spot { x, y }, tile(x, y)) }
  }

  pond
}

fn dipper_if(is_here: Bool, dipper: Dipper) -> Dipper? {
  if is_here { dipper } else { none }
}

test "a crest's speed goes as the square root of the depth that it's over" {
  floor = each(Floor.deep, :shelf, :shallows)
  pond = pond_of((x, _) => {
    Tile { floor: if x < 25 { :deep } else { floor }, dipper: dipper_if(x == 1, :bar) }
  })

  var trough = Trough { pond, motor: Motor { rhythm: 10 } }
  _ = trough.steps_to_crest(4, 20)
  over_deep_water = trough.steps_to_crest(19, 20)
  _ = trough.steps_to_crest(30, 20)
  over_the_floor = trough.steps_to_crest(45, 20)

  // In 16 mm of water, a crest covers 15 tiles in a second.
  expect (over_deep_water - 60).abs() <= 2
  expect (F64(over_the_floor) / 60.0 / (16.0 / F64(floor.depth_mm)).sqrt() - 1.0).abs() < 0.04
}

type Heading = right | left | down | up

// Returns how far a tile is from the edge that ripples with this heading start at.
fn Heading.distance_to(self, x: Int, y: Int) -> Int {
  match self {
    :right => x
    :left => layout.width - 1 - x
    :down => y
    :up => layout.height - 1 - y
  }
}

// Returns the tile that's this far along the middle of the pond.
fn Heading.spot_at(self, distance: Int) -> Spot {
  match self {
    :right => Spot { x: distance, y: 20 }
    :left => Spot { x: layout.width - 1 - distance, y: 20 }
    :down => Spot { x: 30, y: distance }
    :up => Spot { x: 30, y: layout.height - 1 - distance }
  }
}

// Runs until the first crest has passed both tiles, and returns the steps from one to the other.
fn Trough.time_crest(edit self, from: Spot, to: Spot) -> Int {
  _ = @steps_to_crest(from.x, from.y)
  @steps_to_crest(to.x, to.y)
}

// In 16 mm of water, a crest covers 15 tiles in a second.
fn textbook_steps(tiles: F64, floor: Floor) -> F64 {
  4.0 * tiles * (16.0 / F64(floor.depth_mm)).sqrt()
}

test "a crest has its floor's speed, whichever way it goes" {
  (floor, heading) = (each(Floor.deep, :shelf, :shallows), each(Heading.all))
  pond = pond_of((x, y) => {
    distance = heading.distance_to(x, y)
    Tile {
      floor: if distance < 10 { :deep } else { floor },
      dipper: dipper_if(distance == 1, :bar),
    }
  })

  var trough = Trough { pond, motor: Motor { rhythm: 10 } }
  steps = trough.time_crest(heading.spot_at(15), heading.spot_at(35))
  expect (F64(steps) / textbook_steps(20.0, floor) - 1.0).abs() < 0.04
}

test "a ring goes at the same speed on a slant" {
  floor = each(Floor.deep, :shelf, :shallows)
  pond = pond_of((x, y) => Tile { floor, dipper: dipper_if(x == 10 and y == 10, :point(0)) })
  var trough = Trough { pond, motor: Motor { rhythm: 10 } }
  steps = trough.time_crest(Spot { x: 14, y: 13 }, Spot { x: 26, y: 22 })
  expect (F64(steps) / textbook_steps(15.0, floor) - 1.0).abs() < 0.04
}

// These fill a square of tiles row by row, over and over.
type Pattern = List<Tile> where 1 <= it.size <= 30

test "a pond that's mirrored or turned on its side has ripples that are too" (
  pattern: Pattern,
  motor: Motor,
) {
  side = 11
  square = pond_of((x, y) => {
    if x >= side or y >= side { return Tile { floor: :wall } }
    if x == 2 and y == 7 { return Tile { dipper: :point(0) } }
    pattern[(y * side + x) % pattern.size]
  })

  var trough = Trough { pond: square, motor: Motor { ..motor, is_running: true } }
  var mirrored = Trough {
    ..trough,
    pond: pond_of((x, y) => square.at(Spot { x: layout.width - 1 - x, y })),
  }

  var turned = Trough {
    ..trough,
    pond: pond_of((x, y) => square.at(Spot { x: y, y: min(x, side) })),
  }

  trough.run(50)
  mirrored.run(50)
  turned.run(50)
  for y in 0..side {
    for x in 0..side {
      expect mirrored.level(layout.width - 1 - x, y) == trough.level(x, y)
      expect turned.level(y, x) == trough.level(x, y)
    }
  }
}

test "rings thin out as the square root of the distance, with no echo from the pond's edge" {
  pond = pond_of((x, y) => Tile { dipper: dipper_if(x == 10 and y == 20, :point(0)) })
  var trough = Trough { pond, motor: Motor { rhythm: each(8, 20) } }
  trough.run(600)
  heights = trough.heights(20)

  // An echo would make some tiles rougher than their neighbors. Friction takes 0.6% a tile.
  for x in 20..layout.width {
    expected = F64(heights[20]) * (10.0 / F64(x - 10)).sqrt() * (0.994).powi(x - 20)
    expect (F64(heights[x]) / expected - 1.0).abs() < 0.06
  }
}

test "two dippers cancel halfway between them if they're opposed, and add if they're in step" {
  lag = each(0, 2)
  pond = pond_of((x, y) => {
    Tile {
      dipper: dipper_if(x == 10 and y == 14, :point(0))
        else dipper_if(x == 10 and y == 26, :point(lag)),
    }
  })

  var trough = Trough { pond }
  trough.run(300)
  height = trough.heights(20)[30]
  expect if lag == 0 { height > per_millimeter / 2 } else { height < per_millimeter / 100 }
}

// Returns the level five tiles from a dipper in each step of a cycle of 40, once it's steady.
fn levels_near(dipper: Dipper) -> List<Int> {
  pond = pond_of((x, y) => Tile { dipper: dipper_if(x == 30 and y == 20, dipper) })
  var trough = Trough { pond, motor: Motor { rhythm: 15 } }, levels = List<Int>()
  trough.run(200)
  for _ in 0..40 {
    trough.run(1)
    levels.push(trough.level(35, 20))
  }

  levels
}

test "the ripples of a dipper that lags come late, by as many quarters of a cycle" {
  quarters = each(1, 2, 3)
  (on_time, late) = (levels_near(:point(0)), levels_near(:point(quarters)))
  expect on_time.any(level => level > per_millimeter / 2)
  for step, level in on_time {
    expect (late[(step + 10 * quarters) % 40] - level).abs() < per_millimeter / 50
  }
}

test "a wall reflects ripples, and makes a calm line a quarter of a wavelength from it" {
  pond = pond_of((x, _) => {
    Tile { floor: if x == 30 { :wall } else { :deep }, dipper: dipper_if(x == 5, :bar) }
  })

  // The wavelength is 10 tiles.
  var trough = Trough { pond, motor: Motor { rhythm: 15 } }
  trough.run(300)
  heights = trough.heights(20)
  expect heights[27] * 5 < heights[29] and heights[27] * 5 < heights[25]
}

test "nothing crosses a wall from edge to edge, even a slanted one, until it has a gap" {
  has_gap = each(false, true)
  pond = pond_of((x, y) => {
    is_wall = x == y + 10 and not (has_gap and y == 20)
    Tile { floor: if is_wall { :wall } else { :deep }, dipper: dipper_if(x == 0, :bar) }
  })

  var trough = Trough { pond }
  trough.run(400)
  for y in 0..layout.height {
    is_still = every x in y + 11..layout.width { trough.level(x, y) == 0 }
    expect is_still == not has_gap
  }
}

fn Water.largest_level(self) -> Int {
  @cells.flat_map(row => row.map(cell => cell.level().abs())).max() else panic("there are no cells")
}

test "a closed tank that's full of dippers stays bounded as its floor changes, and then settles" {
  set_time_limit(120s)
  ponds = [Floor.deep, :shallows].map(floor => pond_of((x, y) => {
    is_rim = x == 0 or y == 0 or x == layout.width - 1 or y == layout.height - 1
    if is_rim { Tile { floor: :wall } } else { Tile { floor, dipper: :point(x / 5 % 2 * 2) } }
  }))

  // The dippers are in stripes of half a wavelength, so that the tank resonates.
  var trough = Trough { pond: ponds[0] }
  for round in 0..150 {
    trough.pond = ponds[if round < 50 { 0 } else { round % 2 }]
    trough.run(10)
    expect trough.water.largest_level() < 3000 * per_millimeter
  }

  stirred = trough.water.largest_level()
  trough.motor.is_running = false
  trough.run(2000)
  expect trough.water.largest_level() * 10 < stirred
}

// This once grew until its numbers overflowed.
test "a pen whose floor is changed five times a second stays bounded, and then settles" {
  set_time_limit(120s)
  ponds = [Floor.deep, :shallows].map(floor => pond_of((x, y) => {
    if x < 28 or y < 18 or x > 31 or y > 21 { return Tile { floor: :wall } }
    Tile { floor, dipper: dipper_if(x == 28 and y == 19, :point(0)) }
  }))

  var trough = Trough { pond: ponds[0] }
  for round in 0..160 {
    trough.pond = ponds[round % 2]
    trough.run(12)
    expect trough.water.largest_level() <= 10_000 * per_millimeter
  }

  trough.motor.is_running = false
  trough.run(240 * motor.steps_per_second)
  expect trough.water == Water.still()
}

// Runs the dippers for five seconds and a bit, so that they stop at the height of a push, and then
// lets friction work for two and a half minutes.
fn settles(take pond: Layout) -> Bool {
  var trough = Trough { pond }
  trough.run(5 * motor.steps_per_second + 10)
  expect trough.water.largest_level() > per_millimeter and trough.motor.push(:bar) != 0
  trough.motor.is_running = false
  trough.run(150 * motor.steps_per_second)
  trough.water == Water.still()
}

test "dippers and bars leave the water perfectly still, some time after they stop" {
  set_time_limit(120s)
  expect settles(pond_of((x, y) => {
    if x == 20 or (x < 20 and y == 20) { return Tile { floor: :wall } }
    floor = [Floor.deep, :shelf, :shallows][(x + y) / 15 % 3]
    Tile { floor, dipper: dipper_if(x == 5, :bar) else dipper_if(x == 40, :point(y % 4)) }
  }))
}

// A search found this pond, which rang for hours while the beach fed what its notch traps.
test "a ripple that's trapped in a notch at the pond's edge dies away too" {
  set_time_limit(120s)
  corner = ["#.#..#=##...-..#", "...##...#.####.#", ".=.#-.#.=#----##", "#.####..###...-="]
  expect settles(pond_of((x, y) => {
    symbol = corner.get(y)?.get(x) else '.'
    floor = Floor.all.first_where(floor => floor.symbol == symbol) else panic("it's a floor")
    Tile { floor, dipper: dipper_if(x == 13 and y == 0, :point(1)) }
  }))
}
