// The cursor, the mark, and laying pieces, corks and the lily.
import system { FakeDisk }
import ../layout { Spot }
import ../library
import ../workspace { frames_per_second }
import ./helpers { Presses, Screen, all_keys }

with Fs, Disk, FileInfo, FileControl = FakeDisk.new()

test "the cursor moves by arrows or letters, and further with Shift" {
  var screen = Screen.with_one_dipper()
  expect screen.press("\x1b[C\x1b[Bll").contains("33,21: deep water, 16 mm")
  expect screen.press("K\x1b[1;2D").contains("28,16:")
}

test "walls and shelves are laid and erased at the cursor" {
  var screen = Screen.with_one_dipper()
  expect screen.press("w").contains("30,20: wall")
  expect screen.press("ls").contains("31,20: shelf, 9 mm")
  expect screen.press("a").contains("31,20: shallows, 4 mm")
  expect screen.press("x").contains("31,20: deep water")
  expect screen.tank().layout.at(Spot { x: 30, y: 20 }).floor == :wall
}

test "a second d makes a dipper lag" {
  var screen = Screen.with_one_dipper()
  expect screen.press("d").contains("dipper in deep water")
  expect screen.press("dd").contains("dipper, 2/4 of a cycle late")
}

test "b lays a bar" {
  var screen = Screen.with_one_dipper()
  expect screen.press("b").contains("30,20: bar in deep water")
}

test "a wall is laid from the mark to the cursor, and a gap is cut in it" {
  var screen = Screen.with_one_dipper()
  expect screen.press(" JJ").contains("Marked line, 11 tiles")
  screen.press("wKx")
  for y in 0..40 {
    is_wall = screen.tank().layout.at(Spot { x: 30, y }).floor is :wall
    expect is_wall == (20 <= y <= 30 and y != 25)
  }
}

test "Tab changes the marked shape, and Esc drops it" {
  var screen = Screen.with_one_dipper()
  expect screen.press(" lljj\t").contains("Marked box, 9 tiles")
  expect screen.press("\t").contains("Marked wedge, 6 tiles")
  expect not screen.press("\x1b").contains("Marked")
}

test "a cork and a wall never share a tile" {
  var screen = Screen.with_one_dipper()
  expect not screen.press("cw").contains("Cork 1")
  expect screen.press("c").contains("can't float on a wall")
  expect screen.press("l").contains("31,20: deep water")
}

test "erasing picks up the corks that it reaches" {
  var screen = Screen.with_one_dipper()
  screen.press("clclcl hhx")
  expect screen.app.workspace.corks.map(cork => cork.spot) == [Spot { x: 30, y: 20 }]
}

test "the lily only floats on open water" {
  var screen = Screen.with_one_dipper()
  expect screen.press("ys").contains("✿")
  expect not screen.press(each("w", "d")).contains("✿")
  expect screen.press("y").contains("needs open water")
}

test "whatever is typed, corks stay afloat and what's saved can be read" (
  presses: Presses,
  is_large: Bool,
  is_challenge: Bool,
) {
  set_time_limit(120s)
  var screen = if is_challenge {
    Screen.with_challenge(limit: 10)
  } else {
    Screen.with_one_dipper()
  }

  if is_large { screen.resize(107, 31) }
  for press in presses {
    screen.session.advance(1s / frames_per_second)
    screen.press(all_keys[press % all_keys.size])
    expect screen.app.workspace.corks.all(
      cork => screen.tank().layout.at(cork.spot).floor is not :wall
    )
  }

  expect library.load("ponds.json") succeeds
}
