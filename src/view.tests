import system { FakeDisk }
import ./gallery
import ./layout { Spot }
import ./library
import ./water
import ./screen_tests/helpers { Presses, Screen, all_keys, dialog_lines, has_walls_left }

with Fs, Disk, FileInfo, FileControl = FakeDisk.new()

test "the cursor moves by arrows or letters, and further with Shift" {
  var screen = Screen.with_one_dipper()
  expect screen.press("\x1b[C\x1b[Bll").contains("33,21: deep water, 16 mm")
  expect screen.press("K\x1b[1;2D").contains("28,16:")
}

test "walls and shelves are laid and erased at the cursor" {
  var screen = Screen.with_one_dipper()
  expect screen.press("w").contains("30,20: wall")
  expect screen.press("ls").contains("31,20: shelf, 9 mm")
  expect screen.press("a").contains("31,20: shallows, 4 mm")
  expect screen.press("x").contains("31,20: deep water")
  expect screen.app.tank().layout.at(Spot { x: 30, y: 20 }).floor == :wall
}

test "a terminal that's too small says so, and can still quit" {
  var screen = Screen.with_one_dipper(each((79, 24), (80, 23)))
  expect screen.press("").contains("at least 80 by 24")
  screen.press("q")
  expect screen.session.has_quit()
}

test "ripples spread by themselves, until the pond is paused" {
  var screen = Screen.with_one_dipper()
  screen.wait(1s)
  before = screen.level(20, 20)
  expect before != 0 and screen.level(55, 20) == 0
  expect screen.press("p").contains("Paused")
  screen.wait(1s)
  expect screen.level(20, 20) == before
  screen.press(".")
  expect screen.level(20, 20) != before
}

test "stilled water stays still while the motor is off" {
  var screen = Screen.with_one_dipper()
  screen.wait(500ms)
  expect screen.press("mr").contains("Motor off")
  screen.wait(500ms)
  expect screen.app.tank().water == water.Water.still()
}

test "stilling the water wipes the long exposure, and starts a challenge's wait again" {
  var screen = Screen.with_challenge(limit: 100)
  expect screen.wait(3s).contains("Calm so far") and screen.app.exposure.roughness(30, 40) > 0
  expect screen.press("r").contains("Counting in 3 s")
  expect screen.app.tank().water == water.Water.still()
  expect screen.app.exposure.roughness(30, 40) == 0
}

test "a second on the clock is a second in the pond, for the lily too" {
  var screen = Screen.with_challenge(limit: 100)
  var tank = copy screen.app.tank(), levels = List<Int>()
  screen.wait(2s)
  for _ in 0..120 {
    tank.step()
    levels.push(tank.water.level_at(Spot { x: 18, y: 20 }))
  }

  expect screen.app.tank() == tank and screen.app.lily?.levels == levels
}

test "the rhythm changes by tenths, within its range" {
  var screen = Screen.with_one_dipper()
  expect screen.press("++-").contains("1.6 Hz")
  expect screen.press("+".repeat(20)).contains("2.5 Hz")
  expect screen.press("-".repeat(20)).contains("0.8 Hz")
}

test "a second d makes a dipper lag" {
  var screen = Screen.with_one_dipper()
  expect screen.press("d").contains("dipper in deep water")
  expect screen.press("dd").contains("dipper, 2/4 of a cycle late")
}

test "b lays a bar" {
  var screen = Screen.with_one_dipper()
  expect screen.press("b").contains("30,20: bar in deep water")
}

test "a wall is laid from the mark to the cursor, and a gap is cut in it" {
  var screen = Screen.with_one_dipper()
  expect screen.press(" JJ").contains("Marked line, 11 tiles")
  screen.press("wKx")
  for y in 0..40 {
    is_wall = screen.app.tank().layout.at(Spot { x: 30, y }).floor is :wall
    expect is_wall == (20 <= y <= 30 and y != 25)
  }
}

test "Tab changes the marked shape, and Esc drops it" {
  var screen = Screen.with_one_dipper()
  expect screen.press(" lljj\t").contains("Marked box, 9 tiles")
  expect screen.press("\t").contains("Marked wedge, 6 tiles")
  expect not screen.press("\x1b").contains("Marked")
}

test "a cork graphs the water beneath it, and c picks it up again" {
  var screen = Screen.with_one_dipper()
  screen.press("HHcLLLLLLLc")
  text = screen.wait(1s)
  expect screen.app.corks[0].levels.last() == screen.level(20, 20)
  expect screen.app.corks[0].motion() > water.per_millimeter / 2
  expect text.lines().any(line => line.contains("Cork 2") and line.contains("±0.00 mm"))
  expect not screen.press("c").contains("Cork 2")
}

test "a cork and a wall never share a tile" {
  var screen = Screen.with_one_dipper()
  expect not screen.press("cw").contains("Cork 1")
  expect screen.press("c").contains("can't float on a wall")
  expect screen.press("l").contains("31,20: deep water")
}

test "erasing picks up the corks that it reaches" {
  var screen = Screen.with_one_dipper()
  screen.press("clclcl hhx")
  expect screen.app.corks.map(cork => cork.spot) == [Spot { x: 30, y: 20 }]
}

test "if there's no room for every graph, the corks near the cursor have one" {
  var screen = Screen.with_one_dipper()
  text = screen.press("cl".repeat(12))
  expect text.contains("123456789ooo") and text.contains("Cork 12") and not text.contains("Cork 2")
  expect screen.press("HHH").contains("Cork 2")
}

test "e switches to the long exposure, which is already developed" {
  var screen = Screen.with_one_dipper()
  screen.wait(1s)
  expect screen.press("e").contains("Long exposure")
  expect screen.app.exposure.roughness(30, 40) > 0
  expect not screen.press("e").contains("Long exposure")
}

test "the menu opens a pond with its corks and its hint" {
  var screen = Screen.with_one_dipper()
  expect screen.press("wo").contains("A lens")
  text = screen.press("\x1b[B\r")
  expect text.contains("Ripple Pond: Two dippers")
    and text.contains("Cork 3")
    and text.contains("2.0 Hz")
  expect text.contains("Press e to see the calm bands") and not text.contains("A lens")
}

test "keys don't reach the pond through the menu, and Esc leaves the pond as it was" {
  var screen = Screen.with_one_dipper()
  screen.press("wox\x1b[B\x1b")
  expect screen.press("").contains("30,20: wall")
}

test "the lily only floats on open water" {
  var screen = Screen.with_one_dipper()
  expect screen.press("ys").contains("✿")
  expect not screen.press(each("w", "d")).contains("✿")
  expect screen.press("y").contains("needs open water")
}

test "the reminders and the help fit on the smallest screen, and the help repeats the hint" {
  var screen = Screen.with_one_dipper()
  text = screen.press("l")
  expect text.contains("x erase") and text.contains("q quit")
  help = screen.press("?")
  expect text.contains("hand in") and help.contains("hand in your work")
  expect help.contains("Watch it.") and not help.contains("…")
  expect keys.explanations.all(((_, meaning)) => help.contains(meaning))
  expect not screen.press("\x1b").contains("Watch it.")
}

test "the help says how wide a gap has to be, and fits with the hint of any built-in pond" {
  var screen = Screen.with_one_dipper()
  scene = each(gallery.scenes())
  screen.open(scene.name)
  help = screen.press("?")
  words = dialog_lines(help).join(" ")
  expect words.contains("3 tiles wide between your walls, or 2 by the teacher's or the edge.")
  expect words.ends_with(scene.hint) and help.contains("╭ Help") and help.contains("╰")
}

test "without colors, the pond is drawn in symbols" {
  var screen = Screen.with_one_dipper()
  screen.palette = each(:no_color, :ansi16)
  screen.press("wjwl")
  row = screen.wait(500ms).lines()[11]
  expect row.contains("@") and row.contains("░") and row.contains("█X")
}

test "whatever is typed, corks stay afloat and what's saved can be read" (
  presses: Presses,
  is_large: Bool,
  is_challenge: Bool,
) {
  set_time_limit(120s)
  var screen = if is_challenge {
    Screen.with_challenge(limit: 10)
  } else {
    Screen.with_one_dipper()
  }

  if is_large { screen.resize(107, 31) }
  for press in presses {
    screen.session.advance(1s / frames_per_second)
    screen.press(all_keys[press % all_keys.size])
    expect screen.app.corks.all(cork => screen.app.tank().layout.at(cork.spot).floor is not :wall)
  }

  expect library.load("ponds.json") succeeds
}

test "the help lists u, and still has room at 80 by 24 for a hint of four lines" {
  var screen = Screen.with_one_dipper()
  screen.app.form.hint = "Watch the water. ".repeat(15) + "Then stop."
  lines = dialog_lines(screen.press("?"))
  expect lines.has("x u erase; undo the latest change, and then the one before")
  expect lines.size == 22 and lines.join(" ").ends_with(screen.app.form.hint)
}

const too_small = "The pond needs a terminal of at least 80 by 24. Enlarge it, or press q."

test "while the terminal is too small, keys don't cost a pass or hand in, and q quits" {
  set_time_limit(120s)
  var screen = Screen.from_file()
  screen.pass_breakwater()
  screen.app.cursor = Spot { x: 32, y: 20 }
  screen.resize(79, 24)
  screen.press("xuro")
  text = screen.resize(80, 24)
  expect text.contains("Passed!") and has_walls_left(text, 1) and not text.contains("Open a pond")

  screen.press("vAnn")
  expect screen.resize(79, 24).trim() == too_small
  screen.press("e\r")
  expect dialog_lines(screen.resize(80, 24)).has("Your name Ann") and Fs.files.is_empty()

  screen.press("\x1b")
  screen.press("o")
  screen.resize(79, 24)
  screen.press("q")
  expect screen.session.has_quit()
}

test "whatever is open, a small terminal shows only its message, and gives everything back" {
  set_time_limit(120s)
  var screen = Screen.after_first_lesson()
  screen.open("Breakwater")

  // These leave a notice, a mark, the help, either list, a caret within a field, or a warning.
  screen.press_and_count_down(
    each("", "w l", "?", "o\x1b[F", "oc\x1b[B", "oev\t\t\x1b[D", "vAnn\r", "oev\r")
  )
  (tank, before, file) = (copy screen.app.tank(), screen.frame(), Fs.files["ponds.json"])
  (columns, rows) = each((79, 24), (80, 23), (20, 5))
  screen.resize(columns, rows)
  for typed in all_keys + ["\x1b[200~pasted\x1b[201~", "\x1b[6~"] {
    expect screen.press(typed).words().list().join(" ") == too_small
    expect screen.frame().cursor is none and screen.app.tank() == tank
  }

  expect screen.resize(80, 24) == before.text() and Fs.files["ponds.json"] == file
  after = screen.frame()
  expect after.cursor == before.cursor and ui.highlighted_text(after) == ui.highlighted_text(before)
  screen.resize(columns, rows)
  screen.press("q")
  expect screen.session.has_quit()
}
