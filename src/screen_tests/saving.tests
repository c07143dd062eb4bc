// The form for saving a pond. Replacing one is in warnings.tests.
import system { FakeDisk }
import ../attempt { Challenge, Kit }
import ../layout { Spot }
import ../trial { Goal }
import ./helpers { Screen, clear, dialog_lines, saved_ponds }

with Fs, Disk, FileInfo, FileControl = FakeDisk.new()

test "a pond with a lily is saved as a challenge, which can then be played" {
  var screen = Screen.with_one_dipper()
  expect screen.press("+kcjyv").contains("Save this challenge")
  expect screen.press("{clear}Mine\t Now!\t{clear}0.2\t{clear}3\t{clear}7\r").contains("Saved.")
  [saved] = saved_ponds() else panic("one was saved")
  expect saved.name == "Mine" and saved.rhythm == 16 and saved.corks == [Spot { x: 30, y: 19 }]
  expect saved.hint == "Watch it. Now!" and saved.layout == screen.tank().layout
  expect saved.challenge == Challenge {
    lily: Spot { x: 30, y: 20 },
    goal: Goal { limit: 20, cycles: 3 },
    kit: Kit { walls: 7, shelves: 0, dippers: 0 },
  }

  text = screen.press("o\r")
  expect text.contains("Ripple Pond: Mine") and text.contains("±0.20 mm") and text.contains("0/3")
}

test "the form says why it didn't save" {
  var screen = Screen.with_one_dipper()
  expect screen.press("yv\t\t\t.5\r").contains("the cycles must be a whole number")
  screen.press("{clear}5\x1b")
  expect screen.press("hwlkwljwhjwv\r").contains("a wall already parts the lily")
  screen.press("\x1b")
  Fs.free_bytes = 0
  screen.press_and_count_down("xv\r")
  expect screen.press("\r").contains("Not saved") and not Fs.files.has("ponds.json")
}

test "a challenge can be changed from the menu, but isn't passed or saved from there by accident" {
  var screen = Screen.with_challenge(limit: 100)
  expect screen.press("v").contains("Hand in your work")
  screen.press("\x1b")
  expect screen.press("y").contains("sets where the lily is")
  expect screen.press("oe+").contains("1.6 Hz")
  expect not screen.wait(4s).contains("Passed") and screen.app.menu.passed.is_empty()
  expect screen.press("v").contains("1.00")
}

test "a failure outlasts an edit of the name, and the name outlasts closing the form" {
  var screen = Screen.from_file()
  screen.change("Breakwater")
  failure = "Not saved: a pond needs a name."
  expect screen.press("v{clear}\r").contains(failure) and screen.press("A").contains(failure)
  screen.press("\x1b")
  text = screen.press("v")
  expect not text.contains(failure) and dialog_lines(text).has("Name A")
}
