// Finds out whether the lily is fenced in, by flooding the pond from it.
import ./layout { Layout, Spot, touches }

// Whether an unbroken wall parts the lily from any dipper, whichever of the two it goes around.
pub spec fn is_fenced(pond: Layout, lily: Spot) -> Bool {
  any region: Set<Spot> { is_fence(pond, lily, region) }
}

spec fn is_fence(pond: Layout, lily: Spot, region: Set<Spot>) -> Bool {
  pond.walls_off(region)
    and region.has(lily)
    and any spot: Spot { pond.at(spot).dipper is not none and not region.has(spot) }
}

// Whether these tiles are on the lily's side of every unbroken wall.
spec fn is_with_lily(pond: Layout, lily: Spot, reached: Set<Spot>) -> Bool {
  every region: Set<Spot> {
    if pond.walls_off(region) and region.has(lily) {
      every spot in reached { region.has(spot) }
    }
  }
}

// Whether water leads from the lily to this spot in so many moves or fewer, each to a tile that
// touches the last.
pub spec fn is_within(pond: Layout, lily: Spot, spot: Spot, moves: Int) -> Bool {
  decreases max(moves, 0)

  if moves <= 0 { return moves == 0 and spot == lily }
  is_within(pond, lily, spot, moves - 1)
    or (pond.at(spot).floor is not :wall and any from: Spot {
      touches(from, spot) and is_within(pond, lily, from, moves - 1)
    })
}

// Whether this is the least distance by water that takes in every dipper.
pub spec fn is_farthest_dipper(pond: Layout, lily: Spot, distance: Int) -> Bool {
  (every spot: Spot {
    pond.at(spot).dipper is none or is_within(pond, lily, spot, distance)
  })
    and (distance == 0 or any spot: Spot {
      pond.at(spot).dipper is not none and not is_within(pond, lily, spot, distance - 1)
    })
}

// Returns how many tiles the farthest dipper is from the lily by water, going along rows and
// columns. It's none if the lily is fenced in.
pub fn farthest_dipper(pond: Layout, lily: Spot) -> Size? {
  claim (result is none) == is_fenced(pond, lily)
  claim if result is some(distance) { is_farthest_dipper(pond, lily, distance) }

  (reached, farthest) = flood(pond, lily)
  if pond.dippers().all(spot => reached.has(spot)) { return farthest }

  // The flooded tiles are the region that a wall parts from a dipper.
  prove is_fence(pond, lily, reached)
  none
}

// Returns the tiles that water joins to the lily, and the distance to the farthest dipper of those.
pub fn flood(pond: Layout, lily: Spot) -> (Set<Spot>, Size) {
  claim result.0.has(lily) and pond.walls_off(result.0) and is_with_lily(pond, lily, result.0)
  claim every spot in result.0 {
    any moves: Int { is_within(pond, lily, spot, moves) }
  }

  claim every spot in result.0 {
    pond.at(spot).dipper is none or is_within(pond, lily, spot, result.1)
  }

  claim result.1 == 0 or any spot: Spot {
    pond.at(spot).dipper is not none and not is_within(pond, lily, spot, result.1 - 1)
  }

  var reached = Set.of([lily]), front: List<Spot> = [lily], distance: Size = 0, farthest: Size = 0
  while not front.is_empty() {
    invariant reached.has(lily) and is_with_lily(pond, lily, reached)
    invariant every spot in front { reached.has(spot) }
    invariant every spot in reached { front.has(spot) or is_flooded_around(pond, spot, reached) }
    invariant every spot: Spot { reached.has(spot) == is_within(pond, lily, spot, distance) }
    invariant every spot: Spot {
      front.has(spot) == (reached.has(spot) and not is_within(pond, lily, spot, distance - 1))
    }

    invariant every spot in reached {
      front.has(spot) or pond.at(spot).dipper is none or is_within(pond, lily, spot, farthest)
    }

    invariant farthest == 0 or any spot: Spot {
      pond.at(spot).dipper is not none and not is_within(pond, lily, spot, farthest - 1)
    }

    if front.any(spot => pond.at(spot).dipper is not none) { farthest = distance }
    front = spread(pond, front, edit reached)
    distance += 1
  }

  (reached, farthest)
}

spec fn is_flooded_around(pond: Layout, spot: Spot, reached: Set<Spot>) -> Bool {
  every beside: Spot {
    if touches(spot, beside) { reached.has(beside) or pond.at(beside).floor is :wall }
  }
}

// Floods the open tiles beside the front, and returns those that are new.
fn spread(pond: Layout, front: [Spot], edit reached: Set<Spot>) -> List<Spot> {
  claim every spot: Spot {
    reached.has(spot) == ((old reached).has(spot) or result.has(spot))
  }

  claim every spot in front { is_flooded_around(pond, spot, reached) }
  claim every spot in result {
    pond.at(spot).floor is not :wall and any from in front { touches(from, spot) }
  }

  claim every spot in result { not (old reached).has(spot) }

  beside = neighbors_of(front)
  fresh = beside.keys().filter(spot => pond.at(spot).floor is not :wall and not reached.has(spot))
  reached.extend(fresh)
  fresh
}

fn neighbors_of(spots: [Spot]) -> Set<Spot> {
  claim every other: Spot {
    result.has(other) == any spot in spots { touches(spot, other) }
  }

  var found = Set<Spot>()
  for spot in spots { found.extend(spot.neighbors()) }

  found
}
