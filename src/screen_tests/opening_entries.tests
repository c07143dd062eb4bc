// Opening an entry from the class list.
import system { FakeDisk }
import extra/term_ui as ui
import ../app { App }
import ../entry { Entry }
import ../gallery
import ../layout { Spot }
import ../library
import ../menu { Menu }
import ../samples { built_in, entry_for }
import ../scene { Scene }
import ../water
import ./helpers {
  Screen, clear, dialog_lines, entry_lines, first_list, has_walls_left, result_rows, write_by_hand,
}

with Fs, Disk, FileInfo, FileControl = FakeDisk.new()

test "an entry opens as a new attempt, whose pieces are still the student's" {
  set_time_limit(120s)
  var screen = Screen.after_first_lesson()
  screen.wait(500ms)
  cy = screen.open_entry("Cy")
  expect cy.contains("Ripple Pond: Breakwater") and cy.contains("0/8") and has_walls_left(cy, 11)
  expect screen.tank().water == water.Water.still()
  expect has_walls_left(screen.press_at("x", [(20, 0)]), 12)
  expect screen.class_list("Breakwater") == first_list

  ann = screen.open_entry("Ann")
  expect ann.contains("0/8") and has_walls_left(ann, 9) and screen.app.menu.passed.is_empty()
  screen.wait_to_pass()
  expect screen.menu_line("Breakwater") == "Breakwater 2 of 3 passed passed ✓"
  screen.press_at("w", [(34, 19), (34, 21), (35, 20), (33, 20)])
  screen.hand_in("Di")
  expect screen.open_entry("Di").contains("Fenced in")
  expect screen.press_at("x", [(35, 20)]).contains("Gap too narrow")
}

test "an entry opens with its own corks, but for any that would be on a wall" {
  var screen = Screen.from_file()
  screen.open("Breakwater")
  screen.press_at("c", [(5, 5), (6, 5)])
  screen.hand_in("Ann")
  screen.change("Breakwater", "c")
  screen.press_at("w", [(5, 5)])
  screen.save_over()
  screen.open_entry("Ann")
  expect screen.app.workspace.corks.map(cork => cork.spot) == [Spot { x: 6, y: 5 }]
}

test "a pass that's changed and handed in again is replaced by what it is now" {
  set_time_limit(120s)
  var screen = Screen.after_first_lesson()
  screen.open_entry("Ann")
  screen.wait_to_pass()
  screen.press("p")
  screen.press_at("w", [(55, 2)])
  expect dialog_lines(screen.press("v")).has("Your name Ann")
  before = Fs.files["ponds.json"]
  expect screen.press("{clear}ANN\r").contains("would replace a pass")
  expect Fs.files["ponds.json"] == before
  screen.confirm()
  expect screen.class_list("Breakwater") == ["Bo Passed 15", "Cy Not yet 5", "ANN Not yet 8"]
}

test "an entry that no longer fits doesn't open, and the list says why" {
  set_time_limit(120s)
  var screen = Screen.after_first_lesson()
  screen.change("Breakwater")
  screen.save_over("\t\t\t\t{clear}7")
  expect screen.open_entry("Bo")
    .contains("Not opened: it has too many wall tiles (15, with 7 given).")
  expect not screen.press("\x1b[A").contains("Not opened")
  expect has_walls_left(screen.press("\r"), 0) and screen.app.student == "Ann"

  screen.change("Breakwater")
  screen.press_at("s", [(20, 2)])
  screen.save_over("\t\t\t\t{clear}16")
  expect screen.open_entry("Cy").contains("Not opened: its piece at 20,2 is on the teacher's tile.")
  expect has_walls_left(screen.press("\x1b[F\r"), 1) and screen.app.student == "Bo"

  screen.change("Breakwater")
  screen.press_at("y", [(34, 20)])
  screen.save_over()
  expect screen.menu_line("Breakwater") == "Breakwater"
  expect result_rows() == [
    "Breakwater,Cy,Other terms,5",
    "Breakwater,Ann,Other terms,7",
    "Breakwater,Bo,Other terms,15",
  ]
}

test "the entries of a challenge that has just gone are listed, and don't open" {
  var screen = Screen.after_first_lesson()
  _ = library.save("ponds.json", Scene { ..built_in("Breakwater"), challenge: none }, none)
  text = screen.open_entry("Ann")
  expect text.contains("Ann") and text.contains("Not opened: its challenge has gone.")
}

test "so are those of a saved challenge that has left the file" {
  mine = Scene { ..built_in("Breakwater"), name: "Mine" }
  entries: List<Entry> = [entry_for(mine, "Ann", has_passed: true)]
  write_by_hand([], entries)
  var screen = Screen {
    app: App.new(Menu { scenes: gallery.scenes() + [mine] }),
    session: ui.Session.new((80, 24)),
  }

  screen.choose("Mine")
  expect entry_lines(screen.press("c")) == ["Ann Other terms 0"]
  expect screen.press("\r").contains("Not opened: its challenge has gone.")
  expect not screen.press("\x1b").contains("Mine")
}
