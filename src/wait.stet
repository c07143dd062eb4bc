// How long a trial waits before it counts, since a lily is still until the first ripple arrives.
import ./fence { farthest_dipper, is_farthest_dipper, is_fenced, is_within }
import ./layout { Floor, Layout, Spot, all_spots }
import ./motor { steps_per_second }
import ./water

// A ripple crosses a tile of deep water in 4 steps. It has 3/4 of that speed over a shelf, which
// rounds up to 6. Over shallows it has half, and a quick one a little less, which rounds up to 10.
spec fn steps_per_tile(floor: Floor) -> Int {
  match floor {
    :deep | :wall => 4
    :shelf => 6
    :shallows => 10
  }
}

spec fn is_shallowest(pond: Layout, floor: Floor) -> Bool {
  floor is not :wall
    and (floor is :deep or any spot: Spot { pond.at(spot).floor == floor })
    and every spot: Spot {
      pond.at(spot).floor is :wall or pond.at(spot).floor.depth_mm >= floor.depth_mm
    }
}

// Whether this is the time that a ripple would take from the farthest dipper over the pond's
// slowest floor, and two seconds more.
pub spec fn is_the_wait(pond: Layout, lily: Spot, steps: Int) -> Bool {
  any distance: Size {
    any floor: Floor {
      is_farthest_dipper(pond, lily, distance)
        and is_shallowest(pond, floor)
        and steps == distance * steps_per_tile(floor) + 120
    }
  }
}

// Returns as many steps as a ripple could take to come from the farthest dipper, and then a few
// more for its echoes. It's none if the lily is fenced in.
pub fn whole_wait(pond: Layout, lily: Spot) -> Size? {
  claim (result is none) == is_fenced(pond, lily)
  claim if result is some(steps) { is_the_wait(pond, lily, steps) }

  distance = try farthest_dipper(pond, lily)
  distance * water.steps_to_cross(slowest_floor(pond)) + 2 * steps_per_second
}

fn slowest_floor(pond: Layout) -> Floor {
  claim is_shallowest(pond, result)

  var slowest = Floor.deep
  for spot in all_spots() {
    floor = pond.at(spot).floor
    if floor is not :wall and floor.speed < slowest.speed { slowest = floor }
  }

  slowest
}

// The wait is enough to go from any dipper to the lily at `steps_per_tile`, even over the floor
// that's at `sample` for the whole distance. That the water keeps that pace is only tested.
pub proof fn every_ripple_has_time(
  pond: Layout,
  lily: Spot,
  steps: Int,
  dipper: Spot,
  sample: Spot,
) {
  require is_the_wait(pond, lily, steps)
  require pond.at(dipper).dipper is not none

  claim any tiles: Size {
    is_within(pond, lily, dipper, tiles) and tiles * steps_per_tile(pond.at(sample).floor) < steps
  }
}
