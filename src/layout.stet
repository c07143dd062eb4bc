// What stands in the pond, tile by tile. The pond is the same size on every terminal, so that a
// challenge is the same for every student.
part sketch

pub const width = 60
pub const height = 40

pub type Column = Int where 0 <= it < width
pub type Row = Int where 0 <= it < height

// The position of a tile, counted from the top left.
pub data Spot { x: Column, y: Row }

// Returns the spot that's this far away, or the nearest one to it that's in the pond.
pub fn Spot.moved(self, right: Int, down: Int) -> Spot {
  Spot { x: (@x + right).clamp(0, width - 1), y: (@y + down).clamp(0, height - 1) }
}

// Two tiles touch if they share a side. Water doesn't pass between tiles that only share a corner.
pub spec fn touches(a: Spot, b: Spot) -> Bool { (a.x - b.x).abs() + (a.y - b.y).abs() == 1 }

pub fn Spot.neighbors(self) -> List<Spot> {
  claim every other: Spot { result.has(other) == touches(self, other) }

  var spots = List<Spot>()
  if @x > 0 { spots.push(Spot { x: @x - 1, y: @y }) }
  if @x < width - 1 { spots.push(Spot { x: @x + 1, y: @y }) }
  if @y > 0 { spots.push(Spot { x: @x, y: @y - 1 }) }
  if @y < height - 1 { spots.push(Spot { x: @x, y: @y + 1 }) }
  spots
}

// Two tiles meet if they share a side or a corner, or are the same.
pub spec fn meets(a: Spot, b: Spot) -> Bool { (a.x - b.x).abs() <= 1 and (a.y - b.y).abs() <= 1 }

// At the pond's edge, this lists some spots more than once.
pub fn Spot.surroundings(self) -> List<Spot> {
  claim every other: Spot { result.has(other) == meets(self, other) }

  [@moved(0, -1), self, @moved(0, 1)].flat_map(spot => [spot.moved(-1, 0), spot, spot.moved(1, 0)])
}

// Returns every spot in the pond, row by row.
pub fn all_spots() -> List<Spot> {
  claim every spot: Spot { result.has(spot) }
  claim result.size == width * height
  claim every i, spot in result { spot.y * width + spot.x == i }

  spots = List.filled_by(width * height, i => Spot { x: i % width, y: i / width })
  prove every spot: Spot { spots[spot.y * width + spot.x] == spot }
  spots
}

pub table Floor | depth_mm: Int | speed: Int | symbol: u8 | title: Str {
  deep          | 16            | 4          | '.'        | "deep water"
  shelf         | 9             | 3          | '-'        | "shelf"
  shallows      | 4             | 2          | '='        | "shallows"
  wall          | 0             | 0          | '#'        | "wall"
}

// The speed of a ripple in shallow water goes as the square root of the depth.
claim every floor: Floor {
  floor.speed >= 0 and floor.speed * floor.speed == floor.depth_mm
}

// How many quarters of a cycle a dipper is behind the motor.
pub type Lag = Int where 0 <= it < 4

// A point makes rings, and a row of bar tiles makes straight ripples.
pub type Dipper = point(Lag) | bar

pub data Tile { floor: Floor = :deep, dipper: Dipper? = none }
  where floor is not :wall or dipper is none

// What the user can lay on a tile. Laying nothing clears it.
pub type Piece = wall | shelf | shallows | dipper | bar | nothing

// Returns this tile once the piece is laid on it. A dipper takes the place of a wall but stands on
// a shelf, and laying one on another makes it lag by a further quarter of a cycle.
pub fn Tile.after(self, piece: Piece) -> Tile {
  footing = if @floor is :wall { Floor.deep } else { @floor }
  lag = if @dipper is some(:point(quarters)) { (quarters + 1) % 4 } else { 0 }
  match piece {
    :wall => Tile { floor: :wall }
    :shelf => Tile { floor: :shelf, dipper: @dipper }
    :shallows => Tile { floor: :shallows, dipper: @dipper }
    :dipper => Tile { floor: footing, dipper: :point(lag) }
    :bar => Tile { floor: footing, dipper: :bar }
    :nothing => Tile {}
  }
}

pub type Layout { tiles: List<Tile> } where tiles.size == width * height

pub Layout is Equal

// Returns deep water with nothing in it.
pub fn Layout.new() -> Layout { Layout { tiles: List.filled(width * height, Tile {}) } }

pub fn Layout.of(tile_at: fn(Spot) -> Tile) -> Layout {
  Layout { tiles: all_spots().map(spot => tile_at(spot)) }
}

pub fn Layout.at(self, spot: Spot) -> Tile { @tiles[spot.y * width + spot.x] }

pub fn Layout.set(edit self, spot: Spot, tile: Tile) {
  claim every other: Spot {
    @at(other) == if other == spot { tile } else { (old self).at(other) }
  }

  @tiles[spot.y * width + spot.x] = tile
}

pub fn Layout.lay(edit self, piece: Piece, spots: [Spot]) {
  claim every spot: Spot { spots.has(spot) or @at(spot) == (old self).at(spot) }
  claim if piece is :wall {
    every spot in spots { @at(spot).floor is :wall }
  }

  for spot in spots { @set(spot, @at(spot).after(piece)) }
}

pub fn Layout.dippers(self) -> List<Spot> {
  claim every spot: Spot { result.has(spot) == (@at(spot).dipper is not none) }

  all_spots().filter(spot => @at(spot).dipper is not none)
}

// A dipper and the shelf that it stands on are two pieces.
pub fn Layout.piece_count(self) -> Size {
  claim result == @wall_count() + @shelf_count() + @dipper_count()

  @tiles.count(tile => tile.floor is not :deep) + @tiles.count(tile => tile.dipper is not none)
}

// These count every tile in the pond, whoever laid it.
pub spec fn Layout.wall_count(self) -> Int { @tiles.count(tile => tile.floor.depth_mm == 0) }

pub spec fn Layout.shelf_count(self) -> Int { @tiles.count(tile => 0 < tile.floor.depth_mm < 16) }

pub spec fn Layout.dipper_count(self) -> Int { @tiles.count(tile => tile.dipper != none) }

pub proof fn counted_by_spot(pond: Layout, spots: [Spot]) {
  require spots.size == width * height
  require every i, spot in spots { spot.y * width + spot.x == i }

  claim pond.wall_count() == spots.count(spot => pond.at(spot).floor is :wall)
  claim pond.shelf_count() == spots.count(spot => pond.at(spot).floor is :shelf | :shallows)
  claim pond.dipper_count() == spots.count(spot => pond.at(spot).dipper is not none)
}

// Whether an unbroken wall parts these tiles from the rest of the pond. It may end at the pond's
// edge.
pub spec fn Layout.walls_off(self, region: Set<Spot>) -> Bool {
  every inside in region {
    every beside: Spot {
      if touches(inside, beside) { region.has(beside) or @at(beside).floor is :wall }
    }
  }
}

test "a move stops at the pond's edge" {
  expect Spot { x: 1, y: 38 }.moved(-5, 5) == Spot { x: 0, y: 39 }
  expect Spot { x: 1, y: 38 }.moved(5, -5) == Spot { x: 6, y: 33 }
}

test "a wall and a dipper replace each other, and a dipper shares its tile with a shelf" {
  expect Tile { dipper: :bar }.after(:wall) == Tile { floor: :wall }
  expect Tile { floor: :wall }.after(:bar) == Tile { dipper: :bar }
  expect Tile {}.after(:shelf).after(:dipper) == Tile { floor: :shelf, dipper: :point(0) }
  expect Tile {}.after(:dipper).after(:shelf) == Tile { floor: :shelf, dipper: :point(0) }
  expect Tile { floor: :shelf, dipper: :bar }.after(:nothing) == Tile {}
}

test "a dipper's lag goes round to none" {
  expect Tile { dipper: :point(3) }.after(:dipper) == Tile { dipper: :point(0) }
}
