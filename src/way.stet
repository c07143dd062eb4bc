// Finds out whether every dipper has a clear way to the lily, since a pen with a pinhole is as good
// as a fence. `setup` is the pond as the teacher left it, so any other wall is the student's.
import ./fence { flood, is_fenced, is_within }
import ./layout { Layout, Spot, all_spots, meets, touches }

pub spec fn has_laid_wall(setup: Layout, pond: Layout) -> Bool {
  any wall: Spot {
    pond.at(wall).floor is :wall and setup.at(wall).floor is not :wall
  }
}

// Whether a wall that the student laid is on this tile, or meets it at a side or a corner.
spec fn is_by_laid_wall(setup: Layout, pond: Layout, spot: Spot) -> Bool {
  any wall: Spot {
    pond.at(wall).floor is :wall and setup.at(wall).floor is not :wall and meets(wall, spot)
  }
}

spec data Way { tiles: List<Spot> }

// Whether this goes from the lily to the spot over water, along rows and columns.
spec fn is_way(pond: Layout, lily: Spot, spot: Spot, way: [Spot]) -> Bool {
  way.size > 0 and way[0] == lily and way[way.size - 1] == spot and every i in 1..way.size {
    touches(way[i - 1], way[i]) and pond.at(way[i]).floor is not :wall
  }
}

// Only the two ends of a clear way may be by a wall that the student laid.
spec fn is_clear_way(setup: Layout, pond: Layout, lily: Spot, spot: Spot, way: [Spot]) -> Bool {
  is_way(pond, lily, spot, way)
    and every i in 1..way.size - 1 { not is_by_laid_wall(setup, pond, way[i]) }
}

spec fn has_clear_way(setup: Layout, pond: Layout, lily: Spot, spot: Spot) -> Bool {
  any way: Way { is_clear_way(setup, pond, lily, spot, way.tiles) }
}

pub spec fn has_clear_ways(setup: Layout, pond: Layout, lily: Spot) -> Bool {
  every spot: Spot {
    pond.at(spot).dipper is none or has_clear_way(setup, pond, lily, spot)
  }
}

// Thickens the student's walls by a tile all round, and floods what's left from the lily. A way can
// end at a dipper that's just outside the flood, but can't go on through it to another.
pub fn are_ways_clear(setup: Layout, pond: Layout, lily: Spot) -> Bool {
  claim result == has_clear_ways(setup, pond, lily)
  claim result or is_fenced(pond, lily) or has_laid_wall(setup, pond)

  thick = thickened(setup, pond)
  (reached, _) = flood(thick, lily)
  prove every spot: Spot {
    if pond.at(spot).floor is not :wall {
      is_in_or_beside(reached, spot) == has_clear_way(setup, pond, lily, spot)
    }
  } by {
    flood_finds_clear_ways(setup, pond, thick, lily, reached, spot)
  }

  prove has_laid_wall(setup, pond) or pond.walls_off(reached)
  pond.dippers().all(spot => is_in_or_beside(reached, spot))
}

fn is_in_or_beside(region: Set<Spot>, spot: Spot) -> Bool {
  claim result == (region.has(spot) or any beside in region { touches(beside, spot) })

  region.has(spot) or spot.neighbors().any(beside => region.has(beside))
}

spec fn is_thickened(setup: Layout, pond: Layout, thick: Layout) -> Bool {
  every spot: Spot {
    (thick.at(spot).floor is :wall)
      == (pond.at(spot).floor is :wall or is_by_laid_wall(setup, pond, spot))
  }
}

fn thickened(setup: Layout, pond: Layout) -> Layout {
  claim is_thickened(setup, pond, result)

  laid =
    all_spots().filter(spot => pond.at(spot).floor is :wall and setup.at(spot).floor is not :wall)
  margins = surroundings_of(laid)
  var thick = pond
  thick.lay(:wall, margins.keys())
  thick
}

fn surroundings_of(spots: [Spot]) -> Set<Spot> {
  claim every other: Spot {
    result.has(other) == any spot in spots { meets(spot, other) }
  }

  var found = Set<Spot>()
  for spot in spots { found.extend(spot.surroundings()) }
  found
}

proof fn flood_finds_clear_ways(
  setup: Layout,
  pond: Layout,
  thick: Layout,
  lily: Spot,
  reached: Set<Spot>,
  spot: Spot,
) {
  require is_thickened(setup, pond, thick), pond.at(spot).floor is not :wall
  require thick.walls_off(reached), reached.has(lily)
  require every from in reached {
    any moves: Int { is_within(thick, lily, from, moves) }
  }

  claim is_in_or_beside(reached, spot) == has_clear_way(setup, pond, lily, spot)

  prove every from in reached {
    every moves: Int {
      if is_within(thick, lily, from, moves) { leads_on(setup, pond, lily, from) }
    }
  } by {
    flood_leads_on(setup, pond, thick, lily, from, moves)
  }

  prove every from in reached {
    if touches(from, spot) { has_clear_way(setup, pond, lily, spot) }
  } by {
    one_tile_further(setup, pond, lily, from, spot)
  }

  prove every way: Way {
    if is_clear_way(setup, pond, lily, spot, way.tiles) { is_in_or_beside(reached, spot) }
  } by {
    last = way.tiles.size - 1
    if last > 0 {
      stays_within(thick, reached, lily, way.tiles[last - 1], way.tiles[..last])
    }
  }
}

// Whether a clear way comes to this spot, and could go on through it.
spec fn leads_on(setup: Layout, pond: Layout, lily: Spot, spot: Spot) -> Bool {
  has_clear_way(setup, pond, lily, spot)
    and (spot == lily or not is_by_laid_wall(setup, pond, spot))
}

proof fn flood_leads_on(
  setup: Layout,
  pond: Layout,
  thick: Layout,
  lily: Spot,
  spot: Spot,
  moves: Int,
) {
  require is_thickened(setup, pond, thick), is_within(thick, lily, spot, moves)
  decreases max(moves, 0)

  claim leads_on(setup, pond, lily, spot)

  if moves <= 0 {
    is_witness(setup, pond, lily, spot, Way { tiles: [lily] })
  } else if is_within(thick, lily, spot, moves - 1) {
    flood_leads_on(setup, pond, thick, lily, spot, moves - 1)
  } else {
    prove every from: Spot {
      if touches(from, spot) and is_within(thick, lily, from, moves - 1) {
        has_clear_way(setup, pond, lily, spot)
      }
    } by {
      flood_leads_on(setup, pond, thick, lily, from, moves - 1)
      one_tile_further(setup, pond, lily, from, spot)
    }
  }
}

proof fn one_tile_further(setup: Layout, pond: Layout, lily: Spot, from: Spot, spot: Spot) {
  require leads_on(setup, pond, lily, from), touches(from, spot), pond.at(spot).floor is not :wall

  claim has_clear_way(setup, pond, lily, spot)

  prove every way: Way {
    if is_clear_way(setup, pond, lily, from, way.tiles) { has_clear_way(setup, pond, lily, spot) }
  } by {
    is_witness(setup, pond, lily, spot, Way {
      tiles: if from == lily { [lily, spot] } else { way.tiles + [spot] },
    })
  }
}

proof fn is_witness(setup: Layout, pond: Layout, lily: Spot, spot: Spot, way: Way) {
  require is_clear_way(setup, pond, lily, spot, way.tiles)

  claim has_clear_way(setup, pond, lily, spot)
}

pub proof fn a_fence_leaves_no_way(setup: Layout, pond: Layout, lily: Spot) {
  claim not (is_fenced(pond, lily) and has_clear_ways(setup, pond, lily))

  prove every region: Set<Spot> {
    every spot: Spot {
      every way: Way {
        if pond.walls_off(region) and region.has(lily) and is_way(pond, lily, spot, way.tiles) {
          region.has(spot)
        }
      }
    }
  } by {
    stays_within(pond, region, lily, spot, way.tiles)
  }
}

// No way leads out through an unbroken wall.
proof fn stays_within(pond: Layout, region: Set<Spot>, lily: Spot, spot: Spot, way: [Spot]) {
  require pond.walls_off(region), region.has(lily), is_way(pond, lily, spot, way)
  decreases way.size

  claim region.has(spot)

  if way.size > 1 {
    stays_within(pond, region, lily, way[way.size - 2], way[..way.size - 1])
  }
}
