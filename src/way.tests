import ./samples { line }

const lily = Spot { x: 30, y: 20 }
const dipper = Spot { x: 10, y: 20 }

fn is_open(laid: [Spot], teachers: [Spot] = [], dippers: [Spot] = [dipper]) -> Bool {
  var setup = Layout.new()
  setup.lay(:dipper, dippers)
  setup.lay(:wall, teachers)
  var pond = copy setup
  pond.lay(:wall, laid)
  are_ways_clear(setup, pond, lily)
}

test "a gap between two of the student's walls has to be three tiles wide" {
  gap = each(0..5)
  expect is_open(line(20, 0, 20, 9) + line(20, 10 + gap, 20, 39)) == (gap >= 3)
  across = line(0, 30, 9, 30) + line(10 + gap, 30, 59, 30)
  expect is_open(across, dippers: [Spot { x: 40, y: 35 }]) == (gap >= 3)
}

test "a gap between the student's wall and the teacher's, or the edge, has to be two" {
  gap = each(0..4)
  expect is_open(line(20, 0, 20, 9), teachers: line(20, 10 + gap, 20, 39)) == (gap >= 2)
  expect is_open(line(20, 0, 20, 39 - gap)) == (gap >= 2)
  expect is_open(line(20, gap, 20, 39)) == (gap >= 2)
}

test "the teacher's pinhole is open, until the student's wall touches it, even at a corner" {
  teachers = line(20, 0, 20, 19) + line(20, 21, 20, 39)
  expect is_open([], teachers) and is_open([Spot { x: 25, y: 20 }], teachers)
  expect not is_open([Spot { x: each(19, 21), y: each(19, 21) }], teachers)
}

test "the lily's tile and the dipper's may touch the student's walls" {
  expect is_open([lily.moved(-1, 0), dipper.moved(1, 0)])

  // With the two side by side, a way needs no other tile.
  expect is_open([lily.moved(0, -1), lily.moved(0, 1)], dippers: [lily.moved(1, 0)])
}

test "a way can't go through another dipper that touches the student's wall" {
  // The teacher's channel runs down the left edge, and the student's wall touches both dippers.
  (near, far, wall) = (Spot { x: 0, y: 37 }, Spot { x: 0, y: 38 }, Spot { x: 1, y: 38 })
  teachers = line(1, 30, 1, 37)
  expect is_open([wall], teachers, [near]) and is_open([], teachers, [near, far])
  expect not is_open([wall], teachers, [near, far])
}

test "every dipper needs a clear way, and not just one of them" {
  expect is_open(line(20, 0, 20, 38), dippers: [Spot { x: 40, y: 20 }])
  expect not is_open(line(20, 0, 20, 38), dippers: [Spot { x: 40, y: 20 }, dipper])
}
