// The "passed ✓" beside a challenge in the menu.
import system { FakeDisk }
import ../library
import ./helpers { Screen, all_keys, clear }

with Fs, Disk, FileInfo, FileControl = FakeDisk.new()

// Passes a challenge named One dipper, and then opens an ordinary pond.
fn Screen.after_a_pass() -> Screen {
  var screen = Screen.with_challenge(limit: 100)
  expect screen.wait(4s).contains("Passed!")
  expect screen.press("o\x1b[B\ro").contains("passed ✓")
  screen.press("\x1b")
  screen
}

test "a challenge that's saved again loses its tick" {
  var screen = Screen.after_a_pass()
  screen.press("o\x1b[Aev\t\t{clear}0.01\r")
  expect screen.confirm().contains("Saved.")
  expect not screen.press("o").contains("passed")
}

test "a tick outlasts the saving of another pond, unless that brings in new terms from the file" {
  var screen = Screen.after_a_pass()
  is_changed = each(false, true)
  var in_file = copy screen.app.menu.scenes[0]
  if is_changed and edit in_file.challenge is some(challenge) { challenge.goal.limit = 1 }
  _ = library.save("ponds.json", in_file, none)
  screen.press("v\r")
  expect screen.confirm().contains("Saved.") and screen.app.menu.scenes[0] == in_file
  expect screen.press("o").contains("passed ✓") == not is_changed
}

test "a hand-in that brings in new terms takes the tick, and the open attempt doesn't win it back" {
  var screen = Screen.with_challenge(limit: 100)
  expect screen.wait(4s).contains("Passed!")
  is_changed = each(false, true)
  var in_file = copy screen.app.menu.scenes[0]
  if is_changed and edit in_file.challenge is some(challenge) { challenge.goal.limit = 1 }
  _ = library.save("ponds.json", in_file, none)
  screen.hand_in("Ann", counts: not is_changed)
  expect screen.wait(100ms).contains("Passed!") and screen.app.menu.scenes[0] == in_file
  expect screen.press("o").contains("passed ✓") == not is_changed
}

test "no key gives a tick, or takes one from another challenge" {
  var screen = Screen.with_challenge(limit: 10)
  screen.app.menu.passed = Set.of(["Breakwater"])

  // It's pressed in an attempt, the menu, the help, a challenge that's being changed, or its form.
  screen.press(each("", "o", "?", "oe", "oev"))
  screen.press(each(all_keys))
  expect screen.app.menu.passed == Set.of(["Breakwater"])
}

test "no key in the class list or the form for handing in changes an entry or gives a tick" {
  set_time_limit(120s)
  var screen = Screen.after_first_lesson()
  before = Fs.files["ponds.json"]
  screen.choose("Breakwater")
  screen.press(each("c", "c\rv"))
  screen.press(each(all_keys))
  expect Fs.files["ponds.json"] == before and screen.app.menu.passed.is_empty()
}
