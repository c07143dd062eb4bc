// A terminal that's smaller than 80 by 24.
import system { FakeDisk }
import extra/term_ui as ui
import ../layout { Spot }
import ./helpers { Screen, all_keys, dialog_lines, has_walls_left }

with Fs, Disk, FileInfo, FileControl = FakeDisk.new()

const too_small = "The pond needs a terminal of at least 80 by 24. Enlarge it, or press q."

test "a terminal that's too small says so, and can still quit" {
  var screen = Screen.with_one_dipper(each((79, 24), (80, 23)))
  expect screen.press("").contains("at least 80 by 24")
  screen.press("q")
  expect screen.session.has_quit()
}

test "while the terminal is too small, keys don't cost a pass or hand in, and q quits" {
  set_time_limit(120s)
  var screen = Screen.from_file()
  screen.pass_breakwater()
  screen.app.workspace.cursor = Spot { x: 32, y: 20 }
  screen.resize(79, 24)
  screen.press("xuro")
  text = screen.resize(80, 24)
  expect text.contains("Passed!") and has_walls_left(text, 1) and not text.contains("Open a pond")

  screen.press("vAnn")
  expect screen.resize(79, 24).trim() == too_small
  screen.press("e\r")
  expect dialog_lines(screen.resize(80, 24)).has("Your name Ann") and Fs.files.is_empty()

  screen.press("\x1b")
  screen.press("o")
  screen.resize(79, 24)
  screen.press("q")
  expect screen.session.has_quit()
}

test "whatever is open, a small terminal shows only its message, and gives everything back" {
  set_time_limit(120s)
  var screen = Screen.after_first_lesson()
  screen.open("Breakwater")

  // These leave a notice, a mark, the help, either list, a caret within a field, or a warning.
  screen.press_and_count_down(
    each("", "w l", "?", "o\x1b[F", "oc\x1b[B", "oev\t\t\x1b[D", "vAnn\r", "oev\r")
  )
  (tank, before, file) = (copy screen.tank(), screen.frame(), Fs.files["ponds.json"])
  (columns, rows) = each((79, 24), (80, 23), (20, 5))
  screen.resize(columns, rows)
  for typed in all_keys + ["\x1b[200~pasted\x1b[201~", "\x1b[6~"] {
    expect screen.press(typed).words().list().join(" ") == too_small
    expect screen.frame().cursor is none and screen.tank() == tank
  }

  expect screen.resize(80, 24) == before.text() and Fs.files["ponds.json"] == file
  after = screen.frame()
  expect after.cursor == before.cursor and ui.highlighted_text(after) == ui.highlighted_text(before)
  screen.resize(columns, rows)
  screen.press("q")
  expect screen.session.has_quit()
}

test "time stands still while the terminal is too small" {
  set_time_limit(120s)
  var screen = Screen.from_file()
  screen.open("Breakwater")
  screen.resize(79, 24)
  screen.wait(8s)
  expect screen.resize(80, 24).contains("Counting in")
  expect screen.wait(8s).contains("Too rough")
}
