import ./samples { line }

const lily = Spot { x: 40, y: 20 }

// Returns a pond with a dipper at 10,20, and a wall through these corners.
fn pond_with_wall(corners: [(Int, Int)]) -> Layout {
  var pond = Layout.new()
  pond.lay(:dipper, [Spot { x: 10, y: 20 }])
  for i in 1..corners.size {
    ((x, y), (to_x, to_y)) = (corners[i - 1], corners[i])
    pond.lay(:wall, line(x, y, to_x, to_y))
  }

  pond
}

test "the way to the dipper goes around a wall" {
  expect farthest_dipper(pond_with_wall([]), lily) == 30
  expect farthest_dipper(pond_with_wall([(30, 0), (30, 24)]), lily) == 40
}

test "it's the farthest dipper that counts" {
  var pond = pond_with_wall([])
  pond.lay(:bar, [Spot { x: 41, y: 20 }, Spot { x: 0, y: 0 }])
  expect farthest_dipper(pond, lily) == 60
}

test "a ring around the lily or the dipper is a fence, and so is a wall from edge to edge" {
  around_lily = [(39, 20), (40, 19), (41, 20), (40, 21)]
  around_dipper = [(5, 20), (10, 15), (15, 20), (10, 25), (5, 20)]
  expect farthest_dipper(pond_with_wall(around_lily), lily) is none
  expect farthest_dipper(pond_with_wall(around_dipper), lily) is none
  expect farthest_dipper(pond_with_wall([(20, 0), (35, 39)]), lily) is none
}

test "a ring with a gap isn't a fence" {
  expect farthest_dipper(pond_with_wall([(40, 19), (39, 20), (40, 21)]), lily) == 36
}
