// The proof that no ripple crosses an unbroken wall. Each lemma leaves the water as it requires it,
// so it holds for any number of steps.
part of water

// Whether two waters are the same in these tiles, and on the beach beyond them.
pub spec fn Water.matches(self, other: Water, region: Set<Spot>) -> Bool {
  every y in 0..rows {
    every x in 0..columns {
      if region.has(spot_of(x, y)) { @cells[y][x] == other.cells[y][x] }
    }
  }
}

pub spec fn Water.is_still_in(self, region: Set<Spot>) -> Bool {
  every y in 0..rows {
    every x in 0..columns {
      if region.has(spot_of(x, y)) { @cells[y][x] == Cell {} }
    }
  }
}

// Nothing beyond an unbroken wall makes any difference to the water within it, whether that's a
// ripple, a dipper or a shelf.
pub proof fn nothing_crosses_a_wall(
  a: Water,
  pond_a: Layout,
  b: Water,
  pond_b: Layout,
  motor: Motor,
  region: Set<Spot>,
) {
  require pond_a.walls_off(region), pond_b.walls_off(region)
  require every spot in region { pond_a.at(spot) == pond_b.at(spot) }
  require a.matches(b, region)

  claim a.stepped(pond_a, motor).matches(b.stepped(pond_b, motor), region)

  if a.with_new_flows(pond_a) returns flowing_a and b.with_new_flows(pond_b) returns flowing_b {
    prove every y in 0..rows {
      every x in 0..columns {
        if region.has(spot_of(x, y)) { flowing_a.cells[y][x] == flowing_b.cells[y][x] }
      }
    } by {
      neighbors_are_inside(pond_a, region, x, y)
      neighbors_are_inside(pond_b, region, x, y)
    }

    if flowing_a.with_new_levels(pond_a, motor) returns next_a
        and flowing_b.with_new_levels(pond_b, motor) returns next_b {
      prove every y in 0..rows {
        every x in 0..columns {
          if region.has(spot_of(x, y)) { next_a.cells[y][x] == next_b.cells[y][x] }
        }
      } by {
        is_filled_alike(flowing_a, pond_a, flowing_b, pond_b, motor, region, x, y)
      }
    }
  }
}

// Waters that match in a tile have the same level there, for a cork and in each cell.
pub proof fn matching_waters_look_alike(a: Water, b: Water, region: Set<Spot>, spot: Spot) {
  require a.matches(b, region), region.has(spot)

  claim a.level_at(spot) == b.level_at(spot)
  claim every y in spot.y * detail..(spot.y + 1) * detail {
    every x in spot.x * detail..(spot.x + 1) * detail { a.cell_level(x, y) == b.cell_level(x, y) }
  }
}

// Still water that's walled off from every running dipper stays perfectly still, and so does what
// floats on it. With the motor off, that can be the whole pond.
pub proof fn walled_off_water_stays_still(
  water: Water,
  pond: Layout,
  motor: Motor,
  region: Set<Spot>,
) {
  require pond.walls_off(region)
  require not motor.is_running or every spot in region { pond.at(spot).dipper is none }
  require water.is_still_in(region)

  claim water.stepped(pond, motor).is_still_in(region)
  claim every spot in region { water.stepped(pond, motor).level_at(spot) == 0 }

  if water.with_new_flows(pond) returns flowing {
    prove every y in 0..rows {
      every x in 0..columns {
        if region.has(spot_of(x, y)) { flowing.cells[y][x] == Cell {} }
      }
    } by {
      neighbors_are_inside(pond, region, x, y)
    }

    if flowing.with_new_levels(pond, motor) returns next {
      prove every y in 0..rows {
        every x in 0..columns {
          if region.has(spot_of(x, y)) { next.cells[y][x] == Cell {} }
        }
      } by {
        neighbors_are_inside(pond, region, x, y)
      }
    }
  }
}

spec fn is_inside_or_wall(pond: Layout, region: Set<Spot>, spot: Spot) -> Bool {
  region.has(spot) or pond.at(spot).floor is :wall
}

// The cell beside another is in the same tile, or in one that touches it.
proof fn neighbors_are_inside(pond: Layout, region: Set<Spot>, x: Int, y: Int) {
  require 0 <= x < columns, 0 <= y < rows
  require pond.walls_off(region), region.has(spot_of(x, y))

  claim is_inside_or_wall(pond, region, spot_of(x - 1, y))
  claim is_inside_or_wall(pond, region, spot_of(x + 1, y))
  claim is_inside_or_wall(pond, region, spot_of(x, y - 1))
  claim is_inside_or_wall(pond, region, spot_of(x, y + 1))
}

proof fn is_filled_alike(
  a: Water,
  pond_a: Layout,
  b: Water,
  pond_b: Layout,
  motor: Motor,
  region: Set<Spot>,
  x: Int,
  y: Int,
) {
  require 0 <= x < columns, 0 <= y < rows, region.has(spot_of(x, y))
  require pond_a.walls_off(region), pond_b.walls_off(region)
  require every spot in region { pond_a.at(spot) == pond_b.at(spot) }
  require a.matches(b, region)

  claim a.filled(pond_a, motor, x, y) == b.filled(pond_b, motor, x, y)

  neighbors_are_inside(pond_a, region, x, y)
  neighbors_are_inside(pond_b, region, x, y)
  prove pond_a.at(spot_of(x, y)) == pond_b.at(spot_of(x, y))
  prove a.cells[y][x] == b.cells[y][x]
  prove a.carried_right(pond_a, x - 1, y) == b.carried_right(pond_b, x - 1, y)
  prove a.carried_right(pond_a, x, y) == b.carried_right(pond_b, x, y)
  prove a.carried_down(pond_a, x, y - 1) == b.carried_down(pond_b, x, y - 1)
  prove a.carried_down(pond_a, x, y) == b.carried_down(pond_b, x, y)
}
