// Playing a challenge, and what the panel says about it.
import system { FakeDisk }
import ../attempt { Kit }
import ./helpers { Screen, clear, has_count, has_walls_left }

with Fs, Disk, FileInfo, FileControl = FakeDisk.new()

test "a challenge counts down, counts cycles, and then gets its tick" {
  var screen = Screen.with_challenge(limit: 100)
  expect screen.press("").contains("Counting in 3 s") and screen.press("").contains("✿")
  text = screen.wait(3200ms)
  expect text.contains("Calm so far") and text.contains("1/2")
  expect screen.wait(700ms).contains("Passed!")
  expect screen.press("o").contains("passed ✓")
  expect screen.press("\ro").contains("passed ✓")
}

test "a challenge says why it isn't being passed" {
  var screen = Screen.with_challenge(limit: 10)
  expect screen.wait(3s).contains("Too rough")
  expect screen.press("m").contains("Start the motor")
  expect screen.press("mhwlkwljwhjw").contains("Fenced in")
  expect not screen.press("o").contains("passed")
}

test "a challenge says why it refuses a key" {
  var screen = Screen.with_challenge(limit: 10)
  expect screen.press("w").contains("part of the challenge")
  expect screen.press("+").contains("sets the rhythm") and screen.tank().motor.rhythm == 15
  expect screen.press("l Jw").contains("don't have that much wall")
  expect has_walls_left(screen.press("kkw"), 0)
}

test "the panel counts down each kind of piece" {
  var screen = Screen.with_challenge(limit: 10)
  if edit screen.app.menu.scenes[0].challenge is some(challenge) {
    challenge.kit = Kit { walls: 9, shelves: 8, dippers: 7 }
  }

  text = screen.press("o\rwlslaldldlb")
  (title, left) = each(("Wall left", 8), ("Shelf left", 6), ("Dippers left", 4))
  expect has_count(text, title, left)
}

test "a wall that skips the lily's tile leaves the cork that's there" {
  var screen = Screen.with_challenge(limit: 10)
  expect screen.press("ck jjw").contains("Cork 1")
}

// Seven walls around this tile of row 20, with the right tip left out.
fn diamond(x: Int) -> List<(Int, Int)> {
  [(x - 2, 20), (x - 1, 19), (x - 1, 21), (x, 18), (x, 22), (x + 1, 19), (x + 1, 21)]
}

test "a pen with a pinhole doesn't pass Breakwater, and closing it is a fence" {
  set_time_limit(120s)
  var screen = Screen.with_one_dipper()
  screen.open("Breakwater")
  text = screen.press_at("w", diamond(34))
  expect text.contains("Gap too narrow")
  expect has_walls_left(text, 9)
  expect screen.wait(20s).contains("0/8") and not screen.press("o").contains("passed")
  expect screen.press("\x1b").contains("Gap too narrow")
  expect screen.press_at("w", [(36, 20)]).contains("Fenced in")
}

test "the wait starts once the pen's gap is wide enough" {
  set_time_limit(120s)
  var screen = Screen.with_one_dipper()
  screen.open("Breakwater")
  screen.press_at("w", diamond(34))
  expect screen.press_at("x", [(35, 19)]).contains("Gap too narrow")
  expect screen.press_at("x", [(35, 21)]).contains("Counting in")
  expect screen.wait(20s).contains("Too rough")
}

test "a pinhole is too narrow in The harbor too, and when it faces the bar" {
  var screen = Screen.with_one_dipper()
  screen.open("The harbor")
  expect screen.press_at("w", diamond(46)).contains("Gap too narrow")
  expect screen.press_at("x", [(44, 20)]).contains("Gap too narrow")
  expect screen.press_at("w", [(48, 20)]).contains("Gap too narrow")
}

// Saves and opens a challenge that has a dipper at 10,20, the lily at 30,20 and 40 walls to give.
fn Screen.save_and_open_challenge(edit self) {
  @press_at("x", [(12, 20)])
  @press_at("d", [(10, 20)])
  @press_at("y", [(30, 20)])
  expect @press("v{clear}Mine\t\t\t\t{clear}40\r").contains("Saved.")
  @open("Mine")
}

test "a wall can come to within two tiles of the pond's edge" {
  var screen = Screen.with_one_dipper()
  screen.save_and_open_challenge()
  expect screen.lay_wall((20, 0), (20, 37)).contains("Counting in")
  expect screen.press_at("w", [(20, 38)]).contains("Gap too narrow")
  expect screen.press_at("w", [(20, 39)]).contains("Fenced in")
}

test "a pen around the dipper is too narrow as well" {
  var screen = Screen.with_one_dipper()
  screen.save_and_open_challenge()
  pen = [(12, 20), (11, 19), (11, 21), (10, 18), (10, 22), (9, 19), (9, 21)]
  expect screen.press_at("w", pen).contains("Gap too narrow")
}

test "a teacher's pinhole saves and opens, and is open until a student's wall touches it" {
  var screen = Screen.with_one_dipper()
  screen.lay_wall((20, 0), (20, 39))
  screen.press_at("x", [(20, 20)])
  screen.save_and_open_challenge()
  expect screen.app.workspace.bench is :challenge(attempt)
    and attempt.standing is :on_trial(trial)
    and trial.wait == 200
  expect screen.press_at("w", [(25, 20)]).contains("Counting in")
  expect screen.press_at("w", [(21, 19)]).contains("Gap too narrow")
}
