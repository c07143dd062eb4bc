import system { FakeDisk }
import ./attempt { Challenge, Kit }
import ./gallery
import ./layout { Spot }
import ./library
import ./trial { Goal }
import ./water
import ./screen_tests/helpers {
  Presses, Screen, all_keys, clear, dialog_lines, has_count, has_walls_left, saved_ponds,
}

with Fs, Disk, FileInfo, FileControl = FakeDisk.new()

test "the cursor moves by arrows or letters, and further with Shift" {
  var screen = Screen.with_one_dipper()
  expect screen.press("\x1b[C\x1b[Bll").contains("33,21: deep water, 16 mm")
  expect screen.press("K\x1b[1;2D").contains("28,16:")
}

test "walls and shelves are laid and erased at the cursor" {
  var screen = Screen.with_one_dipper()
  expect screen.press("w").contains("30,20: wall")
  expect screen.press("ls").contains("31,20: shelf, 9 mm")
  expect screen.press("a").contains("31,20: shallows, 4 mm")
  expect screen.press("x").contains("31,20: deep water")
  expect screen.app.tank().layout.at(Spot { x: 30, y: 20 }).floor == :wall
}

test "a terminal that's too small says so, and can still quit" {
  var screen = Screen.with_one_dipper(each((79, 24), (80, 23)))
  expect screen.press("").contains("at least 80 by 24")
  screen.press("q")
  expect screen.session.has_quit()
}

test "ripples spread by themselves, until the pond is paused" {
  var screen = Screen.with_one_dipper()
  screen.wait(1s)
  before = screen.level(20, 20)
  expect before != 0 and screen.level(55, 20) == 0
  expect screen.press("p").contains("Paused")
  screen.wait(1s)
  expect screen.level(20, 20) == before
  screen.press(".")
  expect screen.level(20, 20) != before
}

test "stilled water stays still while the motor is off" {
  var screen = Screen.with_one_dipper()
  screen.wait(500ms)
  expect screen.press("mr").contains("Motor off")
  screen.wait(500ms)
  expect screen.app.tank().water == water.Water.still()
}

test "stilling the water wipes the long exposure, and starts a challenge's wait again" {
  var screen = Screen.with_challenge(limit: 100)
  expect screen.wait(3s).contains("Calm so far") and screen.app.exposure.roughness(30, 40) > 0
  expect screen.press("r").contains("Counting in 3 s")
  expect screen.app.tank().water == water.Water.still()
  expect screen.app.exposure.roughness(30, 40) == 0
}

test "a second on the clock is a second in the pond, for the lily too" {
  var screen = Screen.with_challenge(limit: 100)
  var tank = copy screen.app.tank(), levels = List<Int>()
  screen.wait(2s)
  for _ in 0..120 {
    tank.step()
    levels.push(tank.water.level_at(Spot { x: 18, y: 20 }))
  }

  expect screen.app.tank() == tank and screen.app.lily?.levels == levels
}

test "the rhythm changes by tenths, within its range" {
  var screen = Screen.with_one_dipper()
  expect screen.press("++-").contains("1.6 Hz")
  expect screen.press("+".repeat(20)).contains("2.5 Hz")
  expect screen.press("-".repeat(20)).contains("0.8 Hz")
}

test "a second d makes a dipper lag" {
  var screen = Screen.with_one_dipper()
  expect screen.press("d").contains("dipper in deep water")
  expect screen.press("dd").contains("dipper, 2/4 of a cycle late")
}

test "b lays a bar" {
  var screen = Screen.with_one_dipper()
  expect screen.press("b").contains("30,20: bar in deep water")
}

test "a wall is laid from the mark to the cursor, and a gap is cut in it" {
  var screen = Screen.with_one_dipper()
  expect screen.press(" JJ").contains("Marked line, 11 tiles")
  screen.press("wKx")
  for y in 0..40 {
    is_wall = screen.app.tank().layout.at(Spot { x: 30, y }).floor is :wall
    expect is_wall == (20 <= y <= 30 and y != 25)
  }
}

test "Tab changes the marked shape, and Esc drops it" {
  var screen = Screen.with_one_dipper()
  expect screen.press(" lljj\t").contains("Marked box, 9 tiles")
  expect screen.press("\t").contains("Marked wedge, 6 tiles")
  expect not screen.press("\x1b").contains("Marked")
}

test "a cork graphs the water beneath it, and c picks it up again" {
  var screen = Screen.with_one_dipper()
  screen.press("HHcLLLLLLLc")
  text = screen.wait(1s)
  expect screen.app.corks[0].levels.last() == screen.level(20, 20)
  expect screen.app.corks[0].motion() > water.per_millimeter / 2
  expect text.lines().any(line => line.contains("Cork 2") and line.contains("±0.00 mm"))
  expect not screen.press("c").contains("Cork 2")
}

test "a cork and a wall never share a tile" {
  var screen = Screen.with_one_dipper()
  expect not screen.press("cw").contains("Cork 1")
  expect screen.press("c").contains("can't float on a wall")
  expect screen.press("l").contains("31,20: deep water")
}

test "erasing picks up the corks that it reaches" {
  var screen = Screen.with_one_dipper()
  screen.press("clclcl hhx")
  expect screen.app.corks.map(cork => cork.spot) == [Spot { x: 30, y: 20 }]
}

test "if there's no room for every graph, the corks near the cursor have one" {
  var screen = Screen.with_one_dipper()
  text = screen.press("cl".repeat(12))
  expect text.contains("123456789ooo") and text.contains("Cork 12") and not text.contains("Cork 2")
  expect screen.press("HHH").contains("Cork 2")
}

test "e switches to the long exposure, which is already developed" {
  var screen = Screen.with_one_dipper()
  screen.wait(1s)
  expect screen.press("e").contains("Long exposure")
  expect screen.app.exposure.roughness(30, 40) > 0
  expect not screen.press("e").contains("Long exposure")
}

test "the menu opens a pond with its corks and its hint" {
  var screen = Screen.with_one_dipper()
  expect screen.press("wo").contains("A lens")
  text = screen.press("\x1b[B\r")
  expect text.contains("Ripple Pond: Two dippers")
    and text.contains("Cork 3")
    and text.contains("2.0 Hz")
  expect text.contains("Press e to see the calm bands") and not text.contains("A lens")
}

test "keys don't reach the pond through the menu, and Esc leaves the pond as it was" {
  var screen = Screen.with_one_dipper()
  screen.press("wox\x1b[B\x1b")
  expect screen.press("").contains("30,20: wall")
}

test "a challenge counts down, counts cycles, and is then marked as passed" {
  var screen = Screen.with_challenge(limit: 100)
  expect screen.press("").contains("Counting in 3 s") and screen.press("").contains("✿")
  text = screen.wait(3200ms)
  expect text.contains("Calm so far") and text.contains("1/2")
  expect screen.wait(700ms).contains("Passed!")
  expect screen.press("o").contains("passed ✓")
  expect screen.press("\ro").contains("passed ✓")
}

test "a challenge says why it isn't being passed" {
  var screen = Screen.with_challenge(limit: 10)
  expect screen.wait(3s).contains("Too rough")
  expect screen.press("m").contains("Start the motor")
  expect screen.press("mhwlkwljwhjw").contains("Fenced in")
  expect not screen.press("o").contains("passed")
}

// Seven walls around this tile of row 20, with the right tip left out.
fn diamond(x: Int) -> List<(Int, Int)> {
  [(x - 2, 20), (x - 1, 19), (x - 1, 21), (x, 18), (x, 22), (x + 1, 19), (x + 1, 21)]
}

test "a pen with a pinhole doesn't pass Breakwater, and closing it is a fence" {
  set_time_limit(120s)
  var screen = Screen.with_one_dipper()
  screen.open("Breakwater")
  text = screen.press_at("w", diamond(34))
  expect text.contains("Gap too narrow")
  expect has_walls_left(text, 9)
  expect screen.wait(20s).contains("0/8") and not screen.press("o").contains("passed")
  expect screen.press("\x1b").contains("Gap too narrow")
  expect screen.press_at("w", [(36, 20)]).contains("Fenced in")
}

test "the wait starts once the pen's gap is wide enough" {
  set_time_limit(120s)
  var screen = Screen.with_one_dipper()
  screen.open("Breakwater")
  screen.press_at("w", diamond(34))
  expect screen.press_at("x", [(35, 19)]).contains("Gap too narrow")
  expect screen.press_at("x", [(35, 21)]).contains("Counting in")
  expect screen.wait(20s).contains("Too rough")
}

test "a pinhole is too narrow in The harbor too, and when it faces the bar" {
  var screen = Screen.with_one_dipper()
  screen.open("The harbor")
  expect screen.press_at("w", diamond(46)).contains("Gap too narrow")
  expect screen.press_at("x", [(44, 20)]).contains("Gap too narrow")
  expect screen.press_at("w", [(48, 20)]).contains("Gap too narrow")
}

// Saves and opens a challenge that has a dipper at 10,20, the lily at 30,20 and 40 walls to give.
fn Screen.save_and_open_challenge(edit self) {
  @press_at("x", [(12, 20)])
  @press_at("d", [(10, 20)])
  @press_at("y", [(30, 20)])
  expect @press("v{clear}Mine\t\t\t\t{clear}40\r").contains("Saved.")
  @open("Mine")
}

test "a wall can come to within two tiles of the pond's edge" {
  var screen = Screen.with_one_dipper()
  screen.save_and_open_challenge()
  expect screen.lay_wall((20, 0), (20, 37)).contains("Counting in")
  expect screen.press_at("w", [(20, 38)]).contains("Gap too narrow")
  expect screen.press_at("w", [(20, 39)]).contains("Fenced in")
}

test "a pen around the dipper is too narrow as well" {
  var screen = Screen.with_one_dipper()
  screen.save_and_open_challenge()
  pen = [(12, 20), (11, 19), (11, 21), (10, 18), (10, 22), (9, 19), (9, 21)]
  expect screen.press_at("w", pen).contains("Gap too narrow")
}

test "a teacher's pinhole saves and opens, and is open until a student's wall touches it" {
  var screen = Screen.with_one_dipper()
  screen.lay_wall((20, 0), (20, 39))
  screen.press_at("x", [(20, 20)])
  screen.save_and_open_challenge()
  expect screen.app.bench is :challenge(attempt)
    and attempt.standing is :on_trial(trial)
    and trial.wait == 200
  expect screen.press_at("w", [(25, 20)]).contains("Counting in")
  expect screen.press_at("w", [(21, 19)]).contains("Gap too narrow")
}

test "a challenge says why it refuses a key" {
  var screen = Screen.with_challenge(limit: 10)
  expect screen.press("w").contains("part of the challenge")
  expect screen.press("+").contains("sets the rhythm") and screen.app.tank().motor.rhythm == 15
  expect screen.press("l Jw").contains("don't have that much wall")
  expect has_walls_left(screen.press("kkw"), 0)
}

test "the panel counts down each kind of piece" {
  var screen = Screen.with_challenge(limit: 10)
  if edit screen.app.scenes[0].challenge is some(challenge) {
    challenge.kit = Kit { walls: 9, shelves: 8, dippers: 7 }
  }

  text = screen.press("o\rwlslaldldlb")
  (title, left) = each(("Wall left", 8), ("Shelf left", 6), ("Dippers left", 4))
  expect has_count(text, title, left)
}

test "a wall that skips the lily's tile leaves the cork that's there" {
  var screen = Screen.with_challenge(limit: 10)
  expect screen.press("ck jjw").contains("Cork 1")
}

test "a pond with a lily is saved as a challenge, which can then be played" {
  var screen = Screen.with_one_dipper()
  expect screen.press("+kcjyv").contains("Save this challenge")
  expect screen.press("{clear}Mine\t Now!\t{clear}0.2\t{clear}3\t{clear}7\r").contains("Saved.")
  [saved] = saved_ponds() else panic("one was saved")
  expect saved.name == "Mine" and saved.rhythm == 16 and saved.corks == [Spot { x: 30, y: 19 }]
  expect saved.hint == "Watch it. Now!" and saved.layout == screen.app.tank().layout
  expect saved.challenge == Challenge {
    lily: Spot { x: 30, y: 20 },
    goal: Goal { limit: 20, cycles: 3 },
    kit: Kit { walls: 7, shelves: 0, dippers: 0 },
  }

  text = screen.press("o\r")
  expect text.contains("Ripple Pond: Mine") and text.contains("±0.20 mm") and text.contains("0/3")
}

test "the form says why it didn't save" {
  var screen = Screen.with_one_dipper()
  expect screen.press("yv\t\t\t.5\r").contains("the cycles must be a whole number")
  screen.press("{clear}5\x1b")
  expect screen.press("hwlkwljwhjwv\r").contains("a wall already parts the lily")
  screen.press("\x1b")
  Fs.free_bytes = 0
  screen.press_and_count_down("xv\r")
  expect screen.press("\r").contains("Not saved") and not Fs.files.has("ponds.json")
}

test "a challenge can be changed from the menu, but isn't passed or saved from there by accident" {
  var screen = Screen.with_challenge(limit: 100)
  expect screen.press("v").contains("Hand in your work")
  screen.press("\x1b")
  expect screen.press("y").contains("sets where the lily is")
  expect screen.press("oe+").contains("1.6 Hz")
  expect not screen.wait(4s).contains("Passed") and screen.app.passed.is_empty()
  expect screen.press("v").contains("1.00")
}

test "the lily only floats on open water" {
  var screen = Screen.with_one_dipper()
  expect screen.press("ys").contains("✿")
  expect not screen.press(each("w", "d")).contains("✿")
  expect screen.press("y").contains("needs open water")
}

test "the reminders and the help fit on the smallest screen, and the help repeats the hint" {
  var screen = Screen.with_one_dipper()
  text = screen.press("l")
  expect text.contains("x erase") and text.contains("q quit")
  help = screen.press("?")
  expect text.contains("hand in") and help.contains("hand in your work")
  expect help.contains("Watch it.") and not help.contains("…")
  expect keys.explanations.all(((_, meaning)) => help.contains(meaning))
  expect not screen.press("\x1b").contains("Watch it.")
}

test "the help says how wide a gap has to be, and fits with the hint of any built-in pond" {
  var screen = Screen.with_one_dipper()
  scene = each(gallery.scenes())
  screen.open(scene.name)
  help = screen.press("?")
  words = dialog_lines(help).join(" ")
  expect words.contains("3 tiles wide between your walls, or 2 by the teacher's or the edge.")
  expect words.ends_with(scene.hint) and help.contains("╭ Help") and help.contains("╰")
}

test "without colors, the pond is drawn in symbols" {
  var screen = Screen.with_one_dipper()
  screen.palette = each(:no_color, :ansi16)
  screen.press("wjwl")
  row = screen.wait(500ms).lines()[11]
  expect row.contains("@") and row.contains("░") and row.contains("█X")
}

test "whatever is typed, corks stay afloat and what's saved can be read" (
  presses: Presses,
  is_large: Bool,
  is_challenge: Bool,
) {
  set_time_limit(120s)
  var screen = if is_challenge {
    Screen.with_challenge(limit: 10)
  } else {
    Screen.with_one_dipper()
  }

  if is_large { screen.resize(107, 31) }
  for press in presses {
    screen.session.advance(1s / frames_per_second)
    screen.press(all_keys[press % all_keys.size])
    expect screen.app.corks.all(cork => screen.app.tank().layout.at(cork.spot).floor is not :wall)
  }

  expect library.load("ponds.json") succeeds
}

test "the help lists u, and still has room at 80 by 24 for a hint of four lines" {
  var screen = Screen.with_one_dipper()
  screen.app.form.hint = "Watch the water. ".repeat(15) + "Then stop."
  lines = dialog_lines(screen.press("?"))
  expect lines.has("x u erase; undo the latest change, and then the one before")
  expect lines.size == 22 and lines.join(" ").ends_with(screen.app.form.hint)
}

const too_small = "The pond needs a terminal of at least 80 by 24. Enlarge it, or press q."

test "while the terminal is too small, keys don't cost a pass or hand in, and q quits" {
  set_time_limit(120s)
  var screen = Screen.from_file()
  screen.pass_breakwater()
  screen.app.cursor = Spot { x: 32, y: 20 }
  screen.resize(79, 24)
  screen.press("xuro")
  text = screen.resize(80, 24)
  expect text.contains("Passed!") and has_walls_left(text, 1) and not text.contains("Open a pond")

  screen.press("vAnn")
  expect screen.resize(79, 24).trim() == too_small
  screen.press("e\r")
  expect dialog_lines(screen.resize(80, 24)).has("Your name Ann") and Fs.files.is_empty()

  screen.press("\x1b")
  screen.press("o")
  screen.resize(79, 24)
  screen.press("q")
  expect screen.session.has_quit()
}

test "whatever is open, a small terminal shows only its message, and gives everything back" {
  set_time_limit(120s)
  var screen = Screen.after_first_lesson()
  screen.open("Breakwater")

  // These leave a notice, a mark, the help, either list, a caret within a field, or a warning.
  screen.press_and_count_down(
    each("", "w l", "?", "o\x1b[F", "oc\x1b[B", "oev\t\t\x1b[D", "vAnn\r", "oev\r")
  )
  (tank, before, file) = (copy screen.app.tank(), screen.frame(), Fs.files["ponds.json"])
  (columns, rows) = each((79, 24), (80, 23), (20, 5))
  screen.resize(columns, rows)
  for typed in all_keys + ["\x1b[200~pasted\x1b[201~", "\x1b[6~"] {
    expect screen.press(typed).words().list().join(" ") == too_small
    expect screen.frame().cursor is none and screen.app.tank() == tank
  }

  expect screen.resize(80, 24) == before.text() and Fs.files["ponds.json"] == file
  after = screen.frame()
  expect after.cursor == before.cursor and ui.highlighted_text(after) == ui.highlighted_text(before)
  screen.resize(columns, rows)
  screen.press("q")
  expect screen.session.has_quit()
}
