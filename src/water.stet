// The surface of the water, and how it moves in one step of time.
//
// This solves the linear shallow-water equations on a grid of cells, with four to a tile. A
// difference in level between two cells starts a flow across the side that they share, and the
// flows then change the levels. It works in integers, so a challenge goes the same way on every
// machine.
part walls

import ./layout { Floor, Layout, Spot, Tile }
import ./motor { Motor }

// Levels are in nanometers above the level of still water.
pub const per_millimeter = 1_000_000

// The number of cells along a tile's side.
pub const detail = 2

// A beach that's out of sight surrounds the pond and soaks up the ripples that leave. Each tile at
// the pond's edge carries on across it, so that nothing gets around the end of a wall.
const beach = 10
const columns = layout.width * detail + 2 * beach
const rows = layout.height * detail + 2 * beach

// A floor's speed is in eighths of a cell for each step.
const speed_scale = 8

// Returns how many steps to allow for a train of ripples to cross one tile.
pub fn steps_to_cross(floor: Floor) -> Int {
  require floor is not :wall

  // In the shallows the quickest ripples are only six cells long, and the grid holds them back. A
  // train of them takes 9.3 steps, where the floor's speed gives 8.
  if floor is :shallows { return 10 }
  (detail * speed_scale).ceil_div(floor.speed)
}

// Each step keeps so many 4096ths of a level or a flow. These tables have an entry for the middle
// of each cell, and then one for its far side.
const keep_scale = 4096
const keep_across = keep_table(columns)
const keep_down = keep_table(rows)

// A flow along the beach loses this much more, by its row or its column. Otherwise the beach can
// feed a ripple that's trapped beside it, as fast as friction drains it.
const drag_in_row = drag_table(rows)
const drag_in_column = drag_table(columns)

fn keep_table(cells: Int) -> List<Int> {
  friction = 6
  List.filled_by(cells * 2, half => keep_scale - friction - beach_loss(cells, half))
}

fn drag_table(cells: Int) -> List<Int> {
  List.filled_by(cells, cell => beach_loss(cells, cell * 2) / 64)
}

fn beach_loss(cells: Int, half: Int) -> Int {
  loss_at_rim = 2000
  ashore = max(max(beach * 2 - 1 - half, half + 1 - (cells - beach) * 2), 0)
  loss_at_rim * ashore * ashore / (4 * beach * beach)
}

// Changing the floor at a steady pace pumps a ripple as one pumps a swing, faster than friction
// drains it, so levels and flows are capped. Ordinary ripples are a thousandth of this.
const cap = 5000 * per_millimeter

type Capped = Int where -cap <= it <= cap

// The level is kept in two parts, by which way the water came, so that the beach can damp just the
// motion toward it. That's a "perfectly matched layer", which reflects next to nothing.
//
// A flow is divided by the wave speed, which makes the water's energy the sum of the squares of the
// levels and flows whatever the depth. So laying a shelf under a ripple adds little.
data Cell {
  level_across: Capped = 0,
  level_down: Capped = 0,
  flow_right: Capped = 0,
  flow_down: Capped = 0,
}

fn Cell.level(self) -> Int { @level_across + @level_down }

pub type Water { cells: List<List<Cell>> }
  where cells.size == rows and cells.all(row => row.size == columns)

pub fn Water.still() -> Water {
  Water { cells: List.filled(rows, List.filled(columns, Cell {})) }
}

// Returns the level of a cell, counted from the top left of the pond itself.
pub fn Water.cell_level(self, x: Int, y: Int) -> Int {
  require 0 <= x < layout.width * detail, 0 <= y < layout.height * detail

  claim result.abs() <= 10_000 * per_millimeter

  @cells[y + beach][x + beach].level()
}

// Returns the level of something that floats on this tile.
pub fn Water.level_at(self, spot: Spot) -> Int {
  (x, y) = (spot.x * detail, spot.y * detail)
  upper = @cell_level(x, y) + @cell_level(x + 1, y)
  lower = @cell_level(x, y + 1) + @cell_level(x + 1, y + 1)
  (upper + lower) / 4
}

// Returns the water one step later.
pub fn Water.stepped(self, pond: Layout, motor: Motor) -> Water {
  claim never panics
  claim terminates

  @with_new_flows(pond).with_new_levels(pond, motor)
}

fn Water.with_new_flows(self, pond: Layout) -> Water {
  claim every y in 0..rows {
    every x in 0..columns { result.cells[y][x] == @flowed(pond, x, y) }
  }

  Water { cells: List.filled_by(rows, y => List.filled_by(columns, x => @flowed(pond, x, y))) }
}

fn Water.with_new_levels(self, pond: Layout, motor: Motor) -> Water {
  claim every y in 0..rows {
    every x in 0..columns { result.cells[y][x] == @filled(pond, motor, x, y) }
  }

  Water {
    cells: List.filled_by(rows, y => List.filled_by(columns, x => @filled(pond, motor, x, y))),
  }
}

// Returns this cell once the slope of the surface has changed its flows.
fn Water.flowed(self, pond: Layout, x: Int, y: Int) -> Cell {
  cell = @cells[y][x]
  right = speed_between(pond, x, y, x + 1, y)
  down = speed_between(pond, x, y, x, y + 1)
  flow_right = if right == 0 {
    0
  } else {
    advanced(
      cell.flow_right,
      right * (cell.level() - @cells[y][x + 1].level()),
      keep_across[x * 2 + 1] - drag_in_row[y],
    )
  }

  flow_down = if down == 0 {
    0
  } else {
    advanced(
      cell.flow_down,
      down * (cell.level() - @cells[y + 1][x].level()),
      keep_down[y * 2 + 1] - drag_in_column[x],
    )
  }

  Cell { ..cell, flow_right, flow_down }
}

// Returns this cell once the flows and any dipper have changed its level.
fn Water.filled(self, pond: Layout, motor: Motor, x: Int, y: Int) -> Cell {
  tile = pond.at(spot_of(x, y))
  if tile.floor is :wall { return Cell {} }

  cell = @cells[y][x]
  across = @carried_right(pond, x - 1, y) - @carried_right(pond, x, y)
  down = @carried_down(pond, x, y - 1) - @carried_down(pond, x, y)
  half_push = if tile.dipper is some(dipper) and not is_beach(x, y) {
    motor.push(dipper) / 2
  } else {
    0
  }

  Cell {
    ..cell,
    level_across: advanced(cell.level_across + half_push, across, keep_across[x * 2]),
    level_down: advanced(cell.level_down + half_push, down, keep_down[y * 2]),
  }
}

fn Water.carried_right(self, pond: Layout, x: Int, y: Int) -> Int {
  speed = speed_between(pond, x, y, x + 1, y)
  if speed == 0 { 0 } else { speed * @cells[y][x].flow_right }
}

fn Water.carried_down(self, pond: Layout, x: Int, y: Int) -> Int {
  speed = speed_between(pond, x, y, x, y + 1)
  if speed == 0 { 0 } else { speed * @cells[y][x].flow_down }
}

// Rounding toward zero lets the last of a ripple die away completely.
fn advanced(value: Int, change: Int, keep: Int) -> Capped {
  ((value * speed_scale + change) * keep / (speed_scale * keep_scale)).clamp(-cap, cap)
}

// Returns the wave speed across the side between a cell and the next one to its right or below it.
// The shallower of them sets it, so it's 0 beside a wall. It's also 0 at the rim of the beach.
fn speed_between(pond: Layout, x: Int, y: Int, next_x: Int, next_y: Int) -> Int {
  if x < 0 or y < 0 or next_x >= columns or next_y >= rows { return 0 }
  min(pond.at(spot_of(x, y)).floor.speed, pond.at(spot_of(next_x, next_y)).floor.speed)
}

fn spot_of(x: Int, y: Int) -> Spot {
  Spot {
    x: (x - beach).clamp(0, layout.width * detail - 1) / detail,
    y: (y - beach).clamp(0, layout.height * detail - 1) / detail,
  }
}

fn is_beach(x: Int, y: Int) -> Bool {
  x < beach or x >= columns - beach or y < beach or y >= rows - beach
}
