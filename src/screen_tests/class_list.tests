// The menu's counts, the class list, and what --results prints.
import system { FakeDisk }
import ../gallery
import ../samples { built_in, entry_for }
import ../scene { Scene }
import ./helpers {
  Screen, clear, entry_lines, first_list, results, saved_entries, saved_ponds, write_by_hand,
}

with Fs, Disk, FileInfo, FileControl = FakeDisk.new()

test "after a restart, the menu counts the first lesson's passes, and c lists them" {
  var screen = Screen.after_first_lesson()
  expect screen.menu_line("Breakwater") == "Breakwater 2 of 3 passed challenge"
  expect screen.menu_line("The harbor") == "The harbor challenge"
  expect screen.class_list("Breakwater") == first_list
  screen.app.menu.passed.add("Breakwater")
  expect screen.class_list("The harbor") == []
  expect screen.menu_line("Breakwater") == "Breakwater 2 of 3 passed passed ✓"
  expect not screen.press("o\x1b[Hc").contains("lass list")
}

test "entries are on other terms while the limit differs, and count again once it's put back" {
  set_time_limit(120s)
  var screen = Screen.after_first_lesson()
  screen.change("Breakwater")
  screen.save_over("\t\t{clear}9")
  expect screen.menu_line("Breakwater").contains("0 of 3 passed")
  expect screen.class_list("Breakwater")
    == ["Cy Other terms 5", "Ann Other terms 7", "Bo Other terms 15"]

  screen.open("Breakwater")
  screen.wait_to_pass()
  screen.hand_in("Di")
  expect screen.menu_line("Breakwater").contains("1 of 4 passed")

  screen.change("Breakwater", "c")
  screen.save_over("\t{clear}A new hint.\t{clear}0.16")
  expect screen.menu_line("Breakwater") == "Breakwater 2 of 4 passed challenge"
  expect screen.class_list("Breakwater") == first_list + ["Di Other terms 0"]
}

test "c brings back a built-in challenge whose eased version has left the file" {
  set_time_limit(120s)
  var screen = Screen.from_file()
  screen.change("Breakwater")
  screen.save_over("\t\t{clear}9")
  screen.open("Breakwater")
  screen.wait_to_pass()
  screen.hand_in("Di")
  write_by_hand([], saved_entries())
  expect screen.class_list("Breakwater") == ["Di Other terms 0"]
  screen.wait(100ms)
  expect screen.app.menu.scenes == gallery.scenes() and screen.app.menu.passed.is_empty()
}

test "a pond that has left the file stays in the menu through a save and a hand-in, until c" {
  var screen = Screen.in_empty_pond()
  screen.press("v{clear}Tub\r")
  _ = Fs.files.swap_remove("ponds.json")
  screen.press("v{clear}Pool\r")
  screen.open("Breakwater")
  screen.hand_in("Ann")
  names = gallery.scenes().map(scene => scene.name)
  expect screen.app.menu.scenes.map(scene => scene.name) == names + ["Tub", "Pool"]
  expect screen.class_list("Breakwater") == ["Ann Not yet 0"]
  expect screen.app.menu.scenes.map(scene => scene.name) == names + ["Pool"]
  screen.choose("The harbor")
  expect screen.press("c").contains("Nobody has handed in yet.")
}

test "c says why if it can't read the file" {
  var screen = Screen.after_first_lesson()
  Fs.files["ponds.json"] = copy "milk".bytes
  screen.choose("Breakwater")
  text = screen.press("c")
  expect text.contains("No class list: the file isn't a list of ponds")
    and text.contains("Open a pond")
}

test "each of forty entries with the widest names can be reached at 80 by 24" {
  set_time_limit(120s)
  names = List.filled_by(40, i => "{"李".repeat(18)}{i + 10}")
  entries = names.map(name => entry_for(Scene { ..built_in("Breakwater"), rhythm: 9 }, name))
  write_by_hand([], entries)
  var screen = Screen.from_file()
  screen.choose("Breakwater")
  var text = screen.press("c")
  for index, name in names {
    expect screen.app.class_list.chosen == index and text.contains("0 of 40 passed")
    expect entry_lines(text).any(line => line.starts_with("{name} Other terms 0"))
    expect text.contains("╭ Class list") and text.contains("escape back")
    text = screen.press("\x1b[B")
  }
}

test "a name with a comma and quotes goes from the form to the CSV" {
  var screen = Screen.after_first_lesson()
  screen.open("The harbor")
  screen.hand_in(`Li, "Jo"`)
  expect results().lines() == [
    "challenge,student,result,pieces",
    "Breakwater,Ann,Passed,7",
    "Breakwater,Bo,Passed,15",
    "Breakwater,Cy,Not yet,5",
    `The harbor,"Li, ""Jo""",Not yet,0`,
  ]
}

test "names that begin like formulas are disarmed in the CSV, and nowhere else" {
  var screen = Screen.from_file()
  names: List<Text> = ["=1+1", "-a, b"]
  screen.open("Empty pond")
  screen.press_at("d", [(10, 20)])
  screen.press_at("y", [(40, 20)])
  for name in names { expect screen.press("v{clear}{name}\r").contains("Saved.") }
  for name in names {
    screen.open(name)
    screen.hand_in("Ann")

    // The menu is now long enough to have a scroll bar.
    expect screen.menu_line(name).trim_suffix("┃") == "{name} 0 of 1 passed challenge"
  }

  expect saved_ponds().map(scene => scene.name) == names
  expect saved_entries().map(entry => entry.challenge) == names
  expect results() == """
    challenge,student,result,pieces
    '=1+1,Ann,Not yet,0
    "'-a, b",Ann,Not yet,0

    """
}
