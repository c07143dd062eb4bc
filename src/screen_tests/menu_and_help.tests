// The menu, the help, and the reminders of the keys.
import system { FakeDisk }
import ../gallery
import ../keys
import ./helpers { Screen, clear, dialog_lines }

with Fs, Disk, FileInfo, FileControl = FakeDisk.new()

test "the menu opens a pond with its corks and its hint" {
  var screen = Screen.with_one_dipper()
  expect screen.press("wo").contains("A lens")
  text = screen.press("\x1b[B\r")
  expect text.contains("Ripple Pond: Two dippers")
    and text.contains("Cork 3")
    and text.contains("2.0 Hz")
  expect text.contains("Press e to see the calm bands") and not text.contains("A lens")
}

test "keys don't reach the pond through the menu, and Esc leaves the pond as it was" {
  var screen = Screen.with_one_dipper()
  screen.press("wox\x1b[B\x1b")
  expect screen.press("").contains("30,20: wall")
}

test "the reminders and the help fit on the smallest screen, and the help repeats the hint" {
  var screen = Screen.with_one_dipper()
  text = screen.press("l")
  expect text.contains("x erase") and text.contains("q quit")
  help = screen.press("?")
  expect text.contains("hand in") and help.contains("hand in your work")
  expect help.contains("Watch it.") and not help.contains("…")
  expect keys.explanations.all(((_, meaning)) => help.contains(meaning))
  expect not screen.press("\x1b").contains("Watch it.")
}

test "the help says how wide a gap has to be, and fits with the hint of any built-in pond" {
  var screen = Screen.with_one_dipper()
  scene = each(gallery.scenes())
  screen.open(scene.name)
  help = screen.press("?")
  words = dialog_lines(help).join(" ")
  expect words.contains("3 tiles wide between your walls, or 2 by the teacher's or the edge.")
  expect words.ends_with(scene.hint) and help.contains("╭ Help") and help.contains("╰")
}

test "the help lists u, and still has room at 80 by 24 for a hint of four lines" {
  var screen = Screen.with_one_dipper()
  screen.app.form.hint = "Watch the water. ".repeat(15) + "Then stop."
  lines = dialog_lines(screen.press("?"))
  expect lines.has("x u erase; undo the latest change, and then the one before")
  expect lines.size == 22 and lines.join(" ").ends_with(screen.app.form.hint)
}

test "the help ends with a hint that's typed but not saved, and q only closes it" {
  var screen = Screen.in_empty_pond()
  screen.press("v\t{clear}Look.\x1b")
  expect dialog_lines(screen.press("?")).last() == "Look."
  expect not screen.press("q").contains("╭ Help") and not screen.session.has_quit()
  expect screen.press("=").contains("2.1 Hz") and Fs.files.is_empty()
}
